acetic acid + ethanol -> ethyl acetate + water

Balls: 4 C, 10 H, 3 O
Sticks: 16

Start with these, and label the balls:
  acetic acid (C2H4O2): C1-C2 C1-H1 C1-H2 C1-H3 C2=O1 C2-O2 O2-H4
  ethanol (C2H6O): C3-C4 C3-H5 C3-H6 C3-H7 C4-O3 C4-H8 C4-H9 O3-H10

Steps for ethyl acetate:
  1. Pull a stick between C2 and O2.
  2. Pull a stick between O3 and H10.
  3. Add a stick between C2 and O3.

Steps for water:
  4. Add a stick between O2 and H10.

You now have:
  ethyl acetate (C4H8O2): C3-C4 C3-H5 C3-H6 C3-H7 C4-O3 C4-H8 C4-H9 O3-C2
    C2=O1 C2-C1 C1-H1 C1-H2 C1-H3
  water (H2O): O2-H4 O2-H10

Moves: 4, which is 8 fewer than the old card's 12.
No card can take fewer moves.
This card is for rebuilding models. It doesn't show how a real reaction goes.
