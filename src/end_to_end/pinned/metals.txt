Lesson 1: Smelting

copper oxide + charcoal -> copper + carbon monoxide

Balls: 1 C, 1 Cu, 1 O
Sticks: 2, and 1 more for the rebuild

Start with these, and label the balls:
  copper oxide (CuO): Cu1=O1
  charcoal (C): C1

Steps for copper:
  1. Pull a stick between Cu1 and O1.
  2. Pull a stick between Cu1 and O1.

Steps for carbon monoxide:
  3. Add a stick between O1 and C1.
  4. Add a stick between O1 and C1.
  5. Add a stick between O1 and C1.

You now have:
  copper (Cu): Cu1
  carbon monoxide (CO): C1#O1

Moves: 5, the same as the old card.
No card can take fewer moves.
This card is for rebuilding models. It doesn't show how a real reaction goes.

Lesson 2: Iron and sulfur

[Fe] + [S] -> iron sulfide

Balls: 1 Fe, 1 S
Sticks: 0, and 2 more for the rebuild

Start with these, and label the balls:
  [Fe] (Fe): Fe1
  [S] (S): S1

Steps for iron sulfide:
  1. Add a stick between Fe1 and S1.
  2. Add a stick between Fe1 and S1.

You now have:
  iron sulfide (FeS): Fe1=S1

Moves: 2, the same as the old card.
No card can take fewer moves.
This card is for rebuilding models. It doesn't show how a real reaction goes.

Lessons: 2
Moves: 7, against 7 on the old cards.
Smallest box: 1 C, 1 Cu, 1 Fe, 1 O, 1 S, 3 sticks
