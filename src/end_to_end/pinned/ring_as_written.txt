salicylic acid -> OC1=C(C(=O)O)C=CC=C1

Balls: 7 C, 6 H, 3 O
Sticks: 20

Start with these, and label the balls:
  salicylic acid (C7H6O3): O1-C1 O1-H1 C1=C2 C1-C6 C2-C3 C2-H2 C3=C4 C3-H3
    C4-C5 C4-H4 C5=C6 C5-H5 C6-C7 C7=O2 C7-O3 O3-H6

Steps for OC1=C(C(=O)O)C=CC=C1:
  1. Pull a stick between C2 and H2.
  2. Pull a stick between C6 and C7.
  3. Add a stick between C2 and C7.
  4. Add a stick between C6 and H2.

You now have:
  OC1=C(C(=O)O)C=CC=C1 (C7H6O3): O1-C1 O1-H1 C1=C2 C1-C6 C2-C7 C2-C3 C7=O2
    C7-O3 O3-H6 C3=C4 C3-H3 C4-C5 C4-H4 C5=C6 C5-H5 C6-H2

Moves: 4, which is 6 fewer than the old card's 10.
No card can take fewer moves.
This card is for rebuilding models. It doesn't show how a real reaction goes.
