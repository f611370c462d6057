glucose + 2 fructose -> fructose + glucose + fructose

Balls: 18 C, 36 H, 18 O
Sticks: 72

Start with these, and label the balls:
  glucose (C6H12O6): O1-C1 O1-H1 C1-C2 C1-H2 C1-H3 C2-O2 C2-C6 C2-H4 O2-C3
    C3-O3 C3-C4 C3-H5 O3-H6 C4-O4 C4-C5 C4-H7 O4-H8 C5-O5 C5-C6 C5-H9 O5-H10
    C6-O6 C6-H11 O6-H12
  fructose (C6H12O6): O7-C7 O7-H13 C7-C8 C7-H14 C7-H15 C8-O8 C8-O9 C8-C12
    O8-H16 O9-C9 C9-C10 C9-C11 C9-H17 C10-O10 C10-H18 C10-H19 O10-H20 C11-O11
    C11-C12 C11-H21 O11-H22 C12-O12 C12-H23 O12-H24
  fructose (C6H12O6): O13-C13 O13-H25 C13-C14 C13-H26 C13-H27 C14-O14
    C14-O15 C14-C18 O14-H28 O15-C15 C15-C16 C15-C17 C15-H29 C16-O16 C16-H30
    C16-H31 O16-H32 C17-O17 C17-C18 C17-H33 O17-H34 C18-O18 C18-H35 O18-H36

There's no stick to move.

You now have:
  fructose (C6H12O6): O7-C7 O7-H13 C7-C8 C7-H14 C7-H15 C8-O8 C8-O9 C8-C12
    O8-H16 O9-C9 C9-C10 C9-C11 C9-H17 C10-O10 C10-H18 C10-H19 O10-H20 C11-O11
    C11-C12 C11-H21 O11-H22 C12-O12 C12-H23 O12-H24
  glucose (C6H12O6): O1-C1 O1-H1 C1-C2 C1-H2 C1-H3 C2-O2 C2-C6 C2-H4 O2-C3
    C3-O3 C3-C4 C3-H5 O3-H6 C4-O4 C4-C5 C4-H7 O4-H8 C5-O5 C5-C6 C5-H9 O5-H10
    C6-O6 C6-H11 O6-H12
  fructose (C6H12O6): O13-C13 O13-H25 C13-C14 C13-H26 C13-H27 C14-O14
    C14-O15 C14-C18 O14-H28 O15-C15 C15-C16 C15-C17 C15-H29 C16-O16 C16-H30
    C16-H31 O16-H32 C17-O17 C17-C18 C17-H33 O17-H34 C18-O18 C18-H35 O18-H36

Moves: 0, which is 38 fewer than the old card's 38.
No card can take fewer moves.
This card is for rebuilding models. It doesn't show how a real reaction goes.
