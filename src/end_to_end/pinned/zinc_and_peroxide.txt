Lesson 1: Zinc in acid

[Zn] + 2 hydrogen chloride -> Zinc chloride + hydrogen

Balls: 2 H, 2 Cl, 1 Zn
Sticks: 2, and 1 more for the rebuild

Start with these, and label the balls:
  [Zn] (Zn): Zn1
  hydrogen chloride (HCl): Cl1-H1
  hydrogen chloride (HCl): Cl2-H2

Steps for Zinc chloride:
  1. Pull a stick between Cl1 and H1.
  2. Pull a stick between Cl2 and H2.
  3. Add a stick between Zn1 and Cl1.
  4. Add a stick between Zn1 and Cl2.

Steps for hydrogen:
  5. Add a stick between H1 and H2.

You now have:
  Zinc chloride (Cl2Zn): Cl1-Zn1 Zn1-Cl2
  hydrogen (H2): H1-H2

Moves: 5, the same as the old card.
No card can take fewer moves.
This card is for rebuilding models. It doesn't show how a real reaction goes.

Lesson 2: Bubbles

2 hydrogen peroxide -> 2 water + oxygen

Balls: 4 H, 4 O
Sticks: 6

Start with these, and label the balls:
  hydrogen peroxide (H2O2): O1-O2 O1-H1 O2-H2
  hydrogen peroxide (H2O2): O3-O4 O3-H3 O4-H4

Steps for water:
  1. Pull a stick between O1 and O2.
  2. Pull a stick between O3 and H3.
  3. Add a stick between O1 and H3.

Steps for water:
  4. Pull a stick between O4 and H4.
  5. Add a stick between O2 and H4.

Steps for oxygen:
  6. Add a stick between O3 and O4.

You now have:
  water (H2O): O1-H1 O1-H3
  water (H2O): O2-H2 O2-H4
  oxygen (O2): O3=O4

Moves: 6, the same as the old card.
No card can take fewer moves.
This card is for rebuilding models. It doesn't show how a real reaction goes.

Lessons: 2
Moves: 11, against 11 on the old cards.
Smallest box: 4 H, 2 Cl, 4 O, 1 Zn, 6 sticks
