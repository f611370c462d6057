2 [Na] + Cl[Mg]Cl -> [Mg] + 2 [Na]Cl

Balls: 2 Cl, 1 Mg, 2 Na
Sticks: 2

Start with these, and label the balls:
  [Na] (Na): Na1
  [Na] (Na): Na2
  Cl[Mg]Cl (Cl2Mg): Cl1-Mg1 Mg1-Cl2

Steps for [Mg]:
  1. Pull a stick between Cl1 and Mg1.
  2. Pull a stick between Mg1 and Cl2.

Steps for [Na]Cl:
  3. Add a stick between Na1 and Cl1.

Steps for [Na]Cl:
  4. Add a stick between Na2 and Cl2.

You now have:
  [Mg] (Mg): Mg1
  [Na]Cl (ClNa): Na1-Cl1
  [Na]Cl (ClNa): Na2-Cl2

Moves: 4, the same as the old card.
No card can take fewer moves.
This card is for rebuilding models. It doesn't show how a real reaction goes.
