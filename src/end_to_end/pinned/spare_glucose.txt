7 glucose -> 3 sucrose + 3 water + glucose

Balls: 42 C, 84 H, 42 O
Sticks: 168

Start with these, and label the balls:
  glucose (C6H12O6): O1-C1 O1-H1 C1-C2 C1-H2 C1-H3 C2-O2 C2-C6 C2-H4 O2-C3
    C3-O3 C3-C4 C3-H5 O3-H6 C4-O4 C4-C5 C4-H7 O4-H8 C5-O5 C5-C6 C5-H9 O5-H10
    C6-O6 C6-H11 O6-H12
  glucose (C6H12O6): O7-C7 O7-H13 C7-C8 C7-H14 C7-H15 C8-O8 C8-C12 C8-H16
    O8-C9 C9-O9 C9-C10 C9-H17 O9-H18 C10-O10 C10-C11 C10-H19 O10-H20 C11-O11
    C11-C12 C11-H21 O11-H22 C12-O12 C12-H23 O12-H24
  glucose (C6H12O6): O13-C13 O13-H25 C13-C14 C13-H26 C13-H27 C14-O14 C14-C18
    C14-H28 O14-C15 C15-O15 C15-C16 C15-H29 O15-H30 C16-O16 C16-C17 C16-H31
    O16-H32 C17-O17 C17-C18 C17-H33 O17-H34 C18-O18 C18-H35 O18-H36
  glucose (C6H12O6): O19-C19 O19-H37 C19-C20 C19-H38 C19-H39 C20-O20 C20-C24
    C20-H40 O20-C21 C21-O21 C21-C22 C21-H41 O21-H42 C22-O22 C22-C23 C22-H43
    O22-H44 C23-O23 C23-C24 C23-H45 O23-H46 C24-O24 C24-H47 O24-H48
  glucose (C6H12O6): O25-C25 O25-H49 C25-C26 C25-H50 C25-H51 C26-O26 C26-C30
    C26-H52 O26-C27 C27-O27 C27-C28 C27-H53 O27-H54 C28-O28 C28-C29 C28-H55
    O28-H56 C29-O29 C29-C30 C29-H57 O29-H58 C30-O30 C30-H59 O30-H60
  glucose (C6H12O6): O31-C31 O31-H61 C31-C32 C31-H62 C31-H63 C32-O32 C32-C36
    C32-H64 O32-C33 C33-O33 C33-C34 C33-H65 O33-H66 C34-O34 C34-C35 C34-H67
    O34-H68 C35-O35 C35-C36 C35-H69 O35-H70 C36-O36 C36-H71 O36-H72
  glucose (C6H12O6): O37-C37 O37-H73 C37-C38 C37-H74 C37-H75 C38-O38 C38-C42
    C38-H76 O38-C39 C39-O39 C39-C40 C39-H77 O39-H78 C40-O40 C40-C41 C40-H79
    O40-H80 C41-O41 C41-C42 C41-H81 O41-H82 C42-O42 C42-H83 O42-H84

Steps for sucrose:
   1. Pull a stick between C3 and O3.
   2. Pull a stick between C9 and H17.
   3. Pull a stick between O9 and H18.
   4. Pull a stick between C10 and C11.
   5. Add a stick between C3 and O9.
   6. Add a stick between C9 and C11.
   7. Add a stick between C10 and H17.

Steps for sucrose:
   8. Pull a stick between C15 and O15.
   9. Pull a stick between C21 and H41.
  10. Pull a stick between O21 and H42.
  11. Pull a stick between C22 and C23.
  12. Add a stick between C15 and O21.
  13. Add a stick between C21 and C23.
  14. Add a stick between C22 and H41.

Steps for sucrose:
  15. Pull a stick between C27 and O27.
  16. Pull a stick between C33 and H65.
  17. Pull a stick between O33 and H66.
  18. Pull a stick between C34 and C35.
  19. Add a stick between C27 and O33.
  20. Add a stick between C33 and C35.
  21. Add a stick between C34 and H65.

Steps for water:
  22. Add a stick between O3 and H18.

Steps for water:
  23. Add a stick between O15 and H42.

Steps for water:
  24. Add a stick between O27 and H66.

You now have:
  sucrose (C12H22O11): O1-C1 O1-H1 C1-C2 C1-H2 C1-H3 C2-O2 C2-C6 C2-H4 O2-C3
    C3-O9 C3-C4 C3-H5 O9-C9 C9-C10 C9-O8 C9-C11 C10-O10 C10-H19 C10-H17
    O10-H20 O8-C8 C8-C7 C8-C12 C8-H16 C7-O7 C7-H14 C7-H15 O7-H13 C12-O12
    C12-C11 C12-H23 O12-H24 C11-O11 C11-H21 O11-H22 C4-O4 C4-C5 C4-H7 O4-H8
    C5-O5 C5-C6 C5-H9 O5-H10 C6-O6 C6-H11 O6-H12
  sucrose (C12H22O11): O13-C13 O13-H25 C13-C14 C13-H26 C13-H27 C14-O14
    C14-C18 C14-H28 O14-C15 C15-O21 C15-C16 C15-H29 O21-C21 C21-C22 C21-O20
    C21-C23 C22-O22 C22-H43 C22-H41 O22-H44 O20-C20 C20-C19 C20-C24 C20-H40
    C19-O19 C19-H38 C19-H39 O19-H37 C24-O24 C24-C23 C24-H47 O24-H48 C23-O23
    C23-H45 O23-H46 C16-O16 C16-C17 C16-H31 O16-H32 C17-O17 C17-C18 C17-H33
    O17-H34 C18-O18 C18-H35 O18-H36
  sucrose (C12H22O11): O25-C25 O25-H49 C25-C26 C25-H50 C25-H51 C26-O26
    C26-C30 C26-H52 O26-C27 C27-O33 C27-C28 C27-H53 O33-C33 C33-C34 C33-O32
    C33-C35 C34-O34 C34-H67 C34-H65 O34-H68 O32-C32 C32-C31 C32-C36 C32-H64
    C31-O31 C31-H62 C31-H63 O31-H61 C36-O36 C36-C35 C36-H71 O36-H72 C35-O35
    C35-H69 O35-H70 C28-O28 C28-C29 C28-H55 O28-H56 C29-O29 C29-C30 C29-H57
    O29-H58 C30-O30 C30-H59 O30-H60
  water (H2O): O3-H6 O3-H18
  water (H2O): O15-H30 O15-H42
  water (H2O): O27-H54 O27-H66
  glucose (C6H12O6): O37-C37 O37-H73 C37-C38 C37-H74 C37-H75 C38-O38 C38-C42
    C38-H76 O38-C39 C39-O39 C39-C40 C39-H77 O39-H78 C40-O40 C40-C41 C40-H79
    O40-H80 C41-O41 C41-C42 C41-H81 O41-H82 C42-O42 C42-H83 O42-H84

Moves: 24, which is 94 fewer than the old card's 118.
The search stopped early, so there may be a shorter card.
This card is for rebuilding models. It doesn't show how a real reaction goes.
