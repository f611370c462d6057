2 hydrogen peroxide -> 2 water + oxygen

Balls: 4 H, 4 O
Sticks: 6

Start with these, and label the balls:
  hydrogen peroxide (H2O2): O1-O2 O1-H1 O2-H2
  hydrogen peroxide (H2O2): O3-O4 O3-H3 O4-H4

Steps for water:
  1. Pull a stick between O1 and O2.
  2. Pull a stick between O3 and H3.
  3. Add a stick between O1 and H3.

Steps for water:
  4. Pull a stick between O4 and H4.
  5. Add a stick between O2 and H4.

Steps for oxygen:
  6. Add a stick between O3 and O4.

You now have:
  water (H2O): O1-H1 O1-H3
  water (H2O): O2-H2 O2-H4
  oxygen (O2): O3=O4

Moves: 6, the same as the old card.
No card can take fewer moves.
This card is for rebuilding models. It doesn't show how a real reaction goes.
