Lesson 1: Sour milk

glucose -> 2 lactic acid

Balls: 6 C, 12 H, 6 O
Sticks: 24

Start with these, and label the balls:
  glucose (C6H12O6): O1-C1 O1-H1 C1-C2 C1-H2 C1-H3 C2-O2 C2-C6 C2-H4 O2-C3
    C3-O3 C3-C4 C3-H5 O3-H6 C4-O4 C4-C5 C4-H7 O4-H8 C5-O5 C5-C6 C5-H9 O5-H10
    C6-O6 C6-H11 O6-H12

Steps for lactic acid:
   1. Pull a stick between O1 and C1.
   2. Pull a stick between C2 and O2.
   3. Pull a stick between C3 and H5.
   4. Pull a stick between C5 and O5.
   5. Pull a stick between C5 and C6.
   6. Pull a stick between C6 and H11.
   7. Pull a stick between O6 and H12.
   8. Add a stick between O1 and C6.
   9. Add a stick between C1 and H5.
  10. Add a stick between C2 and O5.
  11. Add a stick between C6 and O6.

Steps for lactic acid:
  12. Add a stick between O2 and C3.
  13. Add a stick between C5 and H11.
  14. Add a stick between C5 and H12.

You now have:
  lactic acid (C3H6O3): C1-C2 C1-H2 C1-H3 C1-H5 C2-O5 C2-C6 C2-H4 O5-H10
    C6=O6 C6-O1 O1-H1
  lactic acid (C3H6O3): C5-C4 C5-H9 C5-H11 C5-H12 C4-O4 C4-C3 C4-H7 O4-H8
    C3=O2 C3-O3 O3-H6

Moves: 14, which is 4 fewer than the old card's 18.
No card can take fewer moves.
This card is for rebuilding models. It doesn't show how a real reaction goes.

Lesson 2: Fizzing metal

magnesium + 2 hydrogen chloride -> magnesium chloride + hydrogen

Balls: 2 H, 2 Cl, 1 Mg
Sticks: 2, and 1 more for the rebuild

Start with these, and label the balls:
  magnesium (Mg): Mg1
  hydrogen chloride (HCl): Cl1-H1
  hydrogen chloride (HCl): Cl2-H2

Steps for magnesium chloride:
  1. Pull a stick between Cl1 and H1.
  2. Pull a stick between Cl2 and H2.
  3. Add a stick between Mg1 and Cl1.
  4. Add a stick between Mg1 and Cl2.

Steps for hydrogen:
  5. Add a stick between H1 and H2.

You now have:
  magnesium chloride (Cl2Mg): Cl1-Mg1 Mg1-Cl2
  hydrogen (H2): H1-H2

Moves: 5, the same as the old card.
No card can take fewer moves.
This card is for rebuilding models. It doesn't show how a real reaction goes.

Lessons: 2
Moves: 19, against 23 on the old cards.
Smallest box: 6 C, 12 H, 2 Cl, 1 Mg, 6 O, 24 sticks
