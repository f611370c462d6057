Lesson 1: Radicals

2 [CH3] + BrBr -> ethane + 2 [Br]

Balls: 2 C, 6 H, 2 Br
Sticks: 7

Start with these, and label the balls:
  [CH3] (CH3): C1-H1 C1-H2 C1-H3
  [CH3] (CH3): C2-H4 C2-H5 C2-H6
  BrBr (Br2): Br1-Br2

Steps for ethane:
  1. Pull a stick between Br1 and Br2.
  2. Add a stick between C1 and C2.

You now have:
  ethane (C2H6): C1-C2 C1-H1 C1-H2 C1-H3 C2-H4 C2-H5 C2-H6
  [Br] (Br): Br1
  [Br] (Br): Br2

Moves: 2, the same as the old card.
No card can take fewer moves.
This card is for rebuilding models. It doesn't show how a real reaction goes.

Lesson 2: Burning gas

C + 2 oxygen -> carbon dioxide + 2 water

Balls: 1 C, 4 H, 4 O
Sticks: 8

Start with these, and label the balls:
  C (CH4): C1-H1 C1-H2 C1-H3 C1-H4
  oxygen (O2): O1=O2
  oxygen (O2): O3=O4

Steps for carbon dioxide:
   1. Pull a stick between C1 and H1.
   2. Pull a stick between C1 and H2.
   3. Pull a stick between C1 and H3.
   4. Pull a stick between C1 and H4.
   5. Pull a stick between O1 and O2.
   6. Pull a stick between O1 and O2.
   7. Add a stick between C1 and O1.
   8. Add a stick between C1 and O1.
   9. Add a stick between C1 and O2.
  10. Add a stick between C1 and O2.

Steps for water:
  11. Pull a stick between O3 and O4.
  12. Pull a stick between O3 and O4.
  13. Add a stick between H1 and O3.
  14. Add a stick between H2 and O3.

Steps for water:
  15. Add a stick between H3 and O4.
  16. Add a stick between H4 and O4.

You now have:
  carbon dioxide (CO2): O1=C1 C1=O2
  water (H2O): O3-H1 O3-H2
  water (H2O): O4-H3 O4-H4

Moves: 16, the same as the old card.
No card can take fewer moves.
This card is for rebuilding models. It doesn't show how a real reaction goes.

Lessons: 2
Moves: 18, against 18 on the old cards.
Smallest box: 2 C, 6 H, 2 Br, 4 O, 8 sticks
