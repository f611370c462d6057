ethene + hydrogen -> ethane

Balls: 2 C, 6 H
Sticks: 7

Start with these, and label the balls:
  ethene (C2H4): C1=C2 C1-H1 C1-H2 C2-H3 C2-H4
  hydrogen (H2): H5-H6

Steps for ethane:
  1. Pull a stick between C1 and C2.
  2. Pull a stick between H5 and H6.
  3. Add a stick between C1 and H5.
  4. Add a stick between C2 and H6.

You now have:
  ethane (C2H6): C1-C2 C1-H1 C1-H2 C1-H5 C2-H3 C2-H4 C2-H6

Moves: 4, the same as the old card.
No card can take fewer moves.
This card is for rebuilding models. It doesn't show how a real reaction goes.
