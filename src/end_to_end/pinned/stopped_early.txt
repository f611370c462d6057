Lesson 1: Moving a group

1-propanol -> 2-propanol

Balls: 3 C, 8 H, 1 O
Sticks: 11

Start with these, and label the balls:
  1-propanol (C3H8O): C1-C2 C1-H1 C1-H2 C1-H3 C2-C3 C2-H4 C2-H5 C3-O1 C3-H6
    C3-H7 O1-H8

Steps for 2-propanol:
  1. Pull a stick between C2 and H5.
  2. Pull a stick between C3 and O1.
  3. Add a stick between C2 and O1.
  4. Add a stick between C3 and H5.

You now have:
  2-propanol (C3H8O): C1-C2 C1-H1 C1-H2 C1-H3 C2-O1 C2-C3 C2-H4 O1-H8 C3-H6
    C3-H7 C3-H5

Moves: 4, the same as the old card.
The search stopped early, so there may be a shorter card.
This card is for rebuilding models. It doesn't show how a real reaction goes.

Lesson 2: Spot the difference

2-propanol -> OC(C)C

Balls: 3 C, 8 H, 1 O
Sticks: 11

Start with these, and label the balls:
  2-propanol (C3H8O): C1-C2 C1-H1 C1-H2 C1-H3 C2-O1 C2-C3 C2-H4 O1-H5 C3-H6
    C3-H7 C3-H8

There's no stick to move.

You now have:
  OC(C)C (C3H8O): O1-C2 O1-H5 C2-C1 C2-C3 C2-H4 C1-H1 C1-H2 C1-H3 C3-H6
    C3-H7 C3-H8

Moves: 0, the same as the old card.
No card can take fewer moves.
This card is for rebuilding models. It doesn't show how a real reaction goes.

Lesson 3: An ether

2 2-propanol -> diisopropyl ether + water

Balls: 6 C, 16 H, 2 O
Sticks: 22

Start with these, and label the balls:
  2-propanol (C3H8O): C1-C2 C1-H1 C1-H2 C1-H3 C2-O1 C2-C3 C2-H4 O1-H5 C3-H6
    C3-H7 C3-H8
  2-propanol (C3H8O): C4-C5 C4-H9 C4-H10 C4-H11 C5-O2 C5-C6 C5-H12 O2-H13
    C6-H14 C6-H15 C6-H16

Steps for diisopropyl ether:
  1. Pull a stick between O1 and H5.
  2. Pull a stick between C5 and O2.
  3. Add a stick between O1 and C5.

Steps for water:
  4. Add a stick between H5 and O2.

You now have:
  diisopropyl ether (C6H14O): C1-C2 C1-H1 C1-H2 C1-H3 C2-C3 C2-O1 C2-H4
    C3-H6 C3-H7 C3-H8 O1-C5 C5-C4 C5-C6 C5-H12 C4-H9 C4-H10 C4-H11 C6-H14
    C6-H15 C6-H16
  water (H2O): O2-H5 O2-H13

Moves: 4, the same as the old card.
The search stopped early, so there may be a shorter card.
This card is for rebuilding models. It doesn't show how a real reaction goes.

Lessons: 3
Moves: 8, against 8 on the old cards.
Stopped early: 1, 3
Smallest box: 6 C, 16 H, 2 O, 22 sticks
