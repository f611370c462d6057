2 [H] + oxygen -> hydrogen + 2 [O]

Balls: 2 H, 2 O
Sticks: 2, with 1 left over at the end

Start with these, and label the balls:
  [H] (H): H1
  [H] (H): H2
  oxygen (O2): O1=O2

Steps for hydrogen:
  1. Pull a stick between O1 and O2.
  2. Add a stick between H1 and H2.

Steps for [O]:
  3. Pull a stick between O1 and O2.

You now have:
  hydrogen (H2): H1-H2
  [O] (O): O1
  [O] (O): O2

Moves: 3, the same as the old card.
No card can take fewer moves.
This card is for rebuilding models. It doesn't show how a real reaction goes.
