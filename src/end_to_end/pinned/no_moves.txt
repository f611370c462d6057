ethanol + water -> water + OCC

Balls: 2 C, 8 H, 2 O
Sticks: 10

Start with these, and label the balls:
  ethanol (C2H6O): C1-C2 C1-H1 C1-H2 C1-H3 C2-O1 C2-H4 C2-H5 O1-H6
  water (H2O): O2-H7 O2-H8

There's no stick to move.

You now have:
  water (H2O): O2-H7 O2-H8
  OCC (C2H6O): O1-C2 O1-H6 C2-C1 C2-H4 C2-H5 C1-H1 C1-H2 C1-H3

Moves: 0, the same as the old card.
No card can take fewer moves.
This card is for rebuilding models. It doesn't show how a real reaction goes.
