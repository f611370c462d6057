Lesson 1: Burning

2 carbon monoxide + oxygen -> 2 carbon dioxide

Balls: 2 C, 4 O
Sticks: 8

Start with these, and label the balls:
  carbon monoxide (CO): C1#O1
  carbon monoxide (CO): C2#O2
  oxygen (O2): O3=O4

Steps for carbon dioxide:
  1. Pull a stick between C2 and O2.
  2. Pull a stick between O3 and O4.
  3. Pull a stick between O3 and O4.
  4. Add a stick between C2 and O4.
  5. Add a stick between C2 and O4.

Steps for carbon dioxide:
  6. Pull a stick between C1 and O1.
  7. Add a stick between C1 and O3.
  8. Add a stick between C1 and O3.

You now have:
  carbon dioxide (CO2): O2=C2 C2=O4
  carbon dioxide (CO2): O3=C1 C1=O1

Moves: 8, the same as the old card.
No card can take fewer moves.
This card is for rebuilding models. It doesn't show how a real reaction goes.

Lessons: 1
Moves: 8, against 8 on the old cards.
Smallest box: 2 C, 4 O, 8 sticks
