2 C + oxygen -> 2 CO

Balls: 2 C, 8 H, 2 O
Sticks: 10

Start with these, and label the balls:
  C (CH4): C1-H1 C1-H2 C1-H3 C1-H4
  C (CH4): C2-H5 C2-H6 C2-H7 C2-H8
  oxygen (O2): O1=O2

Steps for CO:
  1. Pull a stick between C1 and H4.
  2. Pull a stick between O1 and O2.
  3. Pull a stick between O1 and O2.
  4. Add a stick between C1 and O1.
  5. Add a stick between H4 and O1.

Steps for CO:
  6. Pull a stick between C2 and H8.
  7. Add a stick between C2 and O2.
  8. Add a stick between H8 and O2.

You now have:
  CO (CH4O): C1-O1 C1-H1 C1-H2 C1-H3 O1-H4
  CO (CH4O): C2-O2 C2-H5 C2-H6 C2-H7 O2-H8

Moves: 8, which is 2 fewer than the old card's 10.
No card can take fewer moves.
This card is for rebuilding models. It doesn't show how a real reaction goes.
