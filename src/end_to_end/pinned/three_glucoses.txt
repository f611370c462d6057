3 fructose -> 3 glucose

Balls: 18 C, 36 H, 18 O
Sticks: 72

Start with these, and label the balls:
  fructose (C6H12O6): O1-C1 O1-H1 C1-C2 C1-H2 C1-H3 C2-O2 C2-O3 C2-C6 O2-H4
    O3-C3 C3-C4 C3-C5 C3-H5 C4-O4 C4-H6 C4-H7 O4-H8 C5-O5 C5-C6 C5-H9 O5-H10
    C6-O6 C6-H11 O6-H12
  fructose (C6H12O6): O7-C7 O7-H13 C7-C8 C7-H14 C7-H15 C8-O8 C8-O9 C8-C12
    O8-H16 O9-C9 C9-C10 C9-C11 C9-H17 C10-O10 C10-H18 C10-H19 O10-H20 C11-O11
    C11-C12 C11-H21 O11-H22 C12-O12 C12-H23 O12-H24
  fructose (C6H12O6): O13-C13 O13-H25 C13-C14 C13-H26 C13-H27 C14-O14
    C14-O15 C14-C18 O14-H28 O15-C15 C15-C16 C15-C17 C15-H29 C16-O16 C16-H30
    C16-H31 O16-H32 C17-O17 C17-C18 C17-H33 O17-H34 C18-O18 C18-H35 O18-H36

Steps for glucose:
   1. Pull a stick between C1 and H3.
   2. Pull a stick between C2 and O3.
   3. Add a stick between C1 and O3.
   4. Add a stick between C2 and H3.

Steps for glucose:
   5. Pull a stick between C7 and H15.
   6. Pull a stick between C8 and O9.
   7. Add a stick between C7 and O9.
   8. Add a stick between C8 and H15.

Steps for glucose:
   9. Pull a stick between C13 and H27.
  10. Pull a stick between C14 and O15.
  11. Add a stick between C13 and O15.
  12. Add a stick between C14 and H27.

You now have:
  glucose (C6H12O6): O4-C4 O4-H8 C4-C3 C4-H6 C4-H7 C3-O3 C3-C5 C3-H5 O3-C1
    C1-O1 C1-C2 C1-H2 O1-H1 C2-O2 C2-C6 C2-H3 O2-H4 C6-O6 C6-C5 C6-H11 O6-H12
    C5-O5 C5-H9 O5-H10
  glucose (C6H12O6): O10-C10 O10-H20 C10-C9 C10-H18 C10-H19 C9-O9 C9-C11
    C9-H17 O9-C7 C7-O7 C7-C8 C7-H14 O7-H13 C8-O8 C8-C12 C8-H15 O8-H16 C12-O12
    C12-C11 C12-H23 O12-H24 C11-O11 C11-H21 O11-H22
  glucose (C6H12O6): O16-C16 O16-H32 C16-C15 C16-H30 C16-H31 C15-O15 C15-C17
    C15-H29 O15-C13 C13-O13 C13-C14 C13-H26 O13-H25 C14-O14 C14-C18 C14-H27
    O14-H28 C18-O18 C18-C17 C18-H35 O18-H36 C17-O17 C17-H33 O17-H34

Moves: 12, which is 22 fewer than the old card's 34.
The search stopped early, so there may be a shorter card.
This card is for rebuilding models. It doesn't show how a real reaction goes.
