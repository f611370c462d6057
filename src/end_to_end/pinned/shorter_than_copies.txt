2 butane + 2 OCCO -> 2 propane + 2 OCCCO

Balls: 12 C, 32 H, 4 O
Sticks: 44

Start with these, and label the balls:
  butane (C4H10): C1-C2 C1-H1 C1-H2 C1-H3 C2-C3 C2-H4 C2-H5 C3-C4 C3-H6
    C3-H7 C4-H8 C4-H9 C4-H10
  butane (C4H10): C5-C6 C5-H11 C5-H12 C5-H13 C6-C7 C6-H14 C6-H15 C7-C8
    C7-H16 C7-H17 C8-H18 C8-H19 C8-H20
  OCCO (C2H6O2): O1-C9 O1-H21 C9-C10 C9-H22 C9-H23 C10-O2 C10-H24 C10-H25
    O2-H26
  OCCO (C2H6O2): O3-C11 O3-H27 C11-C12 C11-H28 C11-H29 C12-O4 C12-H30
    C12-H31 O4-H32

Steps for propane:
   1. Pull a stick between C2 and C3.
   2. Pull a stick between C7 and C8.
   3. Add a stick between C3 and C8.

Steps for propane:
   4. Pull a stick between C1 and H3.
   5. Add a stick between H3 and C7.

Steps for OCCCO:
   6. Pull a stick between C10 and O2.
   7. Pull a stick between C11 and C12.
   8. Add a stick between C10 and C11.

Steps for OCCCO:
   9. Add a stick between C1 and O2.
  10. Add a stick between C2 and C12.

You now have:
  propane (C3H8): C4-C3 C4-H8 C4-H9 C4-H10 C3-C8 C3-H6 C3-H7 C8-H18 C8-H19
    C8-H20
  propane (C3H8): C7-C6 C7-H16 C7-H17 C7-H3 C6-C5 C6-H14 C6-H15 C5-H11
    C5-H12 C5-H13
  OCCCO (C3H8O2): O3-C11 O3-H27 C11-C10 C11-H28 C11-H29 C10-C9 C10-H24
    C10-H25 C9-O1 C9-H22 C9-H23 O1-H21
  OCCCO (C3H8O2): O4-C12 O4-H32 C12-C2 C12-H30 C12-H31 C2-C1 C2-H4 C2-H5
    C1-O2 C1-H1 C1-H2 O2-H26

Moves: 10, which is 4 fewer than the old card's 14.
No card can take fewer moves.
This card is for rebuilding models. It doesn't show how a real reaction goes.
