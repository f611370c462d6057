ethene + water + hydrogen -> water + ethane

Balls: 2 C, 8 H, 1 O
Sticks: 9

Start with these, and label the balls:
  ethene (C2H4): C1=C2 C1-H1 C1-H2 C2-H3 C2-H4
  water (H2O): O1-H5 O1-H6
  hydrogen (H2): H7-H8

Steps for ethane:
  1. Pull a stick between C1 and C2.
  2. Pull a stick between H7 and H8.
  3. Add a stick between C1 and H7.
  4. Add a stick between C2 and H8.

You now have:
  water (H2O): O1-H5 O1-H6
  ethane (C2H6): C1-C2 C1-H1 C1-H2 C1-H7 C2-H3 C2-H4 C2-H8

Moves: 4, the same as the old card.
No card can take fewer moves.
This card is for rebuilding models. It doesn't show how a real reaction goes.
