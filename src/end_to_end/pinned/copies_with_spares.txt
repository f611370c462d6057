8 fructose -> 6 glucose + 2 fructose

Balls: 48 C, 96 H, 48 O
Sticks: 192

Start with these, and label the balls:
  fructose (C6H12O6): O1-C1 O1-H1 C1-C2 C1-H2 C1-H3 C2-O2 C2-O3 C2-C6 O2-H4
    O3-C3 C3-C4 C3-C5 C3-H5 C4-O4 C4-H6 C4-H7 O4-H8 C5-O5 C5-C6 C5-H9 O5-H10
    C6-O6 C6-H11 O6-H12
  fructose (C6H12O6): O7-C7 O7-H13 C7-C8 C7-H14 C7-H15 C8-O8 C8-O9 C8-C12
    O8-H16 O9-C9 C9-C10 C9-C11 C9-H17 C10-O10 C10-H18 C10-H19 O10-H20 C11-O11
    C11-C12 C11-H21 O11-H22 C12-O12 C12-H23 O12-H24
  fructose (C6H12O6): O13-C13 O13-H25 C13-C14 C13-H26 C13-H27 C14-O14
    C14-O15 C14-C18 O14-H28 O15-C15 C15-C16 C15-C17 C15-H29 C16-O16 C16-H30
    C16-H31 O16-H32 C17-O17 C17-C18 C17-H33 O17-H34 C18-O18 C18-H35 O18-H36
  fructose (C6H12O6): O19-C19 O19-H37 C19-C20 C19-H38 C19-H39 C20-O20
    C20-O21 C20-C24 O20-H40 O21-C21 C21-C22 C21-C23 C21-H41 C22-O22 C22-H42
    C22-H43 O22-H44 C23-O23 C23-C24 C23-H45 O23-H46 C24-O24 C24-H47 O24-H48
  fructose (C6H12O6): O25-C25 O25-H49 C25-C26 C25-H50 C25-H51 C26-O26
    C26-O27 C26-C30 O26-H52 O27-C27 C27-C28 C27-C29 C27-H53 C28-O28 C28-H54
    C28-H55 O28-H56 C29-O29 C29-C30 C29-H57 O29-H58 C30-O30 C30-H59 O30-H60
  fructose (C6H12O6): O31-C31 O31-H61 C31-C32 C31-H62 C31-H63 C32-O32
    C32-O33 C32-C36 O32-H64 O33-C33 C33-C34 C33-C35 C33-H65 C34-O34 C34-H66
    C34-H67 O34-H68 C35-O35 C35-C36 C35-H69 O35-H70 C36-O36 C36-H71 O36-H72
  fructose (C6H12O6): O37-C37 O37-H73 C37-C38 C37-H74 C37-H75 C38-O38
    C38-O39 C38-C42 O38-H76 O39-C39 C39-C40 C39-C41 C39-H77 C40-O40 C40-H78
    C40-H79 O40-H80 C41-O41 C41-C42 C41-H81 O41-H82 C42-O42 C42-H83 O42-H84
  fructose (C6H12O6): O43-C43 O43-H85 C43-C44 C43-H86 C43-H87 C44-O44
    C44-O45 C44-C48 O44-H88 O45-C45 C45-C46 C45-C47 C45-H89 C46-O46 C46-H90
    C46-H91 O46-H92 C47-O47 C47-C48 C47-H93 O47-H94 C48-O48 C48-H95 O48-H96

Steps for glucose:
   1. Pull a stick between C1 and H3.
   2. Pull a stick between C2 and O3.
   3. Add a stick between C1 and O3.
   4. Add a stick between C2 and H3.

Steps for glucose:
   5. Pull a stick between C7 and H15.
   6. Pull a stick between C8 and O9.
   7. Add a stick between C7 and O9.
   8. Add a stick between C8 and H15.

Steps for glucose:
   9. Pull a stick between C13 and H27.
  10. Pull a stick between C14 and O15.
  11. Add a stick between C13 and O15.
  12. Add a stick between C14 and H27.

Steps for glucose:
  13. Pull a stick between C25 and H51.
  14. Pull a stick between C26 and O27.
  15. Add a stick between C25 and O27.
  16. Add a stick between C26 and H51.

Steps for glucose:
  17. Pull a stick between C31 and H63.
  18. Pull a stick between C32 and O33.
  19. Add a stick between C31 and O33.
  20. Add a stick between C32 and H63.

Steps for glucose:
  21. Pull a stick between C37 and H75.
  22. Pull a stick between C38 and O39.
  23. Add a stick between C37 and O39.
  24. Add a stick between C38 and H75.

You now have:
  glucose (C6H12O6): O4-C4 O4-H8 C4-C3 C4-H6 C4-H7 C3-O3 C3-C5 C3-H5 O3-C1
    C1-O1 C1-C2 C1-H2 O1-H1 C2-O2 C2-C6 C2-H3 O2-H4 C6-O6 C6-C5 C6-H11 O6-H12
    C5-O5 C5-H9 O5-H10
  glucose (C6H12O6): O10-C10 O10-H20 C10-C9 C10-H18 C10-H19 C9-O9 C9-C11
    C9-H17 O9-C7 C7-O7 C7-C8 C7-H14 O7-H13 C8-O8 C8-C12 C8-H15 O8-H16 C12-O12
    C12-C11 C12-H23 O12-H24 C11-O11 C11-H21 O11-H22
  glucose (C6H12O6): O16-C16 O16-H32 C16-C15 C16-H30 C16-H31 C15-O15 C15-C17
    C15-H29 O15-C13 C13-O13 C13-C14 C13-H26 O13-H25 C14-O14 C14-C18 C14-H27
    O14-H28 C18-O18 C18-C17 C18-H35 O18-H36 C17-O17 C17-H33 O17-H34
  glucose (C6H12O6): O28-C28 O28-H56 C28-C27 C28-H54 C28-H55 C27-O27 C27-C29
    C27-H53 O27-C25 C25-O25 C25-C26 C25-H50 O25-H49 C26-O26 C26-C30 C26-H51
    O26-H52 C30-O30 C30-C29 C30-H59 O30-H60 C29-O29 C29-H57 O29-H58
  glucose (C6H12O6): O34-C34 O34-H68 C34-C33 C34-H66 C34-H67 C33-O33 C33-C35
    C33-H65 O33-C31 C31-O31 C31-C32 C31-H62 O31-H61 C32-O32 C32-C36 C32-H63
    O32-H64 C36-O36 C36-C35 C36-H71 O36-H72 C35-O35 C35-H69 O35-H70
  glucose (C6H12O6): O40-C40 O40-H80 C40-C39 C40-H78 C40-H79 C39-O39 C39-C41
    C39-H77 O39-C37 C37-O37 C37-C38 C37-H74 O37-H73 C38-O38 C38-C42 C38-H75
    O38-H76 C42-O42 C42-C41 C42-H83 O42-H84 C41-O41 C41-H81 O41-H82
  fructose (C6H12O6): O19-C19 O19-H37 C19-C20 C19-H38 C19-H39 C20-O20
    C20-O21 C20-C24 O20-H40 O21-C21 C21-C22 C21-C23 C21-H41 C22-O22 C22-H42
    C22-H43 O22-H44 C23-O23 C23-C24 C23-H45 O23-H46 C24-O24 C24-H47 O24-H48
  fructose (C6H12O6): O43-C43 O43-H85 C43-C44 C43-H86 C43-H87 C44-O44
    C44-O45 C44-C48 O44-H88 O45-C45 C45-C46 C45-C47 C45-H89 C46-O46 C46-H90
    C46-H91 O46-H92 C47-O47 C47-C48 C47-H93 O47-H94 C48-O48 C48-H95 O48-H96

Moves: 24, which is 68 fewer than the old card's 92.
The search stopped early, so there may be a shorter card.
This card is for rebuilding models. It doesn't show how a real reaction goes.
