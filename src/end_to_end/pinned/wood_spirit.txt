Lesson 1: Wood spirit

co + 2 hydrogen -> CO

Balls: 1 C, 4 H, 1 O
Sticks: 4, and 1 more for the rebuild

Start with these, and label the balls:
  co (CO): C1=O1
  hydrogen (H2): H1-H2
  hydrogen (H2): H3-H4

Steps for CO:
  1. Pull a stick between C1 and O1.
  2. Pull a stick between H1 and H2.
  3. Pull a stick between H3 and H4.
  4. Add a stick between C1 and H1.
  5. Add a stick between C1 and H2.
  6. Add a stick between C1 and H3.
  7. Add a stick between O1 and H4.

You now have:
  CO (CH4O): C1-O1 C1-H1 C1-H2 C1-H3 O1-H4

Moves: 7, the same as the old card.
No card can take fewer moves.
This card is for rebuilding models. It doesn't show how a real reaction goes.

Lessons: 1
Moves: 7, against 7 on the old cards.
Smallest box: 1 C, 4 H, 1 O, 5 sticks
