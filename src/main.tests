import random
import sim
import system { FakeDisk, FakeEnv, FakeLog, FakeStdout }
import ./old_module { OldModel, OldModule }
import ./parts { Mismatch }
import ./plain { Terms }

with Env = FakeEnv.new(), Log = FakeLog.new(), Stdout, Console = FakeStdout.new()
with Fs, Disk, FileInfo, FileControl = FakeDisk.new()

fn rebuild(take arguments: List<Text>) -> u8 {
  Env.arguments = arguments
  main()
}

test "a whole card" {
  expect rebuild(["ethene + hydrogen", "ethane"]) == 0
  expect Stdout.out == """
    ethene + hydrogen -> ethane

    Balls: 2 C, 6 H
    Sticks: 7

    Start with these, and label the balls:
      ethene (C2H4): C1=C2 C1-H1 C1-H2 C2-H3 C2-H4
      hydrogen (H2): H5-H6

    Steps for ethane:
      1. Pull a stick between C1 and C2.
      2. Pull a stick between H5 and H6.
      3. Add a stick between C1 and H5.
      4. Add a stick between C2 and H6.

    You now have:
      ethane (C2H6): C1-C2 C1-H1 C1-H2 C1-H5 C2-H3 C2-H4 C2-H6

    Moves: 4, the same as the old card.
    No card can take fewer moves.
    This card is for rebuilding models. It doesn't show how a real reaction goes.

    """
}

test "each of two waters has its own heading, and the numbers run on" {
  expect rebuild(["methane + 2 oxygen", "carbon dioxide + 2 water"]) == 0
  expect Stdout.out == """
    methane + 2 oxygen -> carbon dioxide + 2 water

    Balls: 1 C, 4 H, 4 O
    Sticks: 8

    Start with these, and label the balls:
      methane (CH4): C1-H1 C1-H2 C1-H3 C1-H4
      oxygen (O2): O1=O2
      oxygen (O2): O3=O4

    Steps for carbon dioxide:
       1. Pull a stick between C1 and H1.
       2. Pull a stick between C1 and H2.
       3. Pull a stick between C1 and H3.
       4. Pull a stick between C1 and H4.
       5. Pull a stick between O1 and O2.
       6. Pull a stick between O1 and O2.
       7. Add a stick between C1 and O1.
       8. Add a stick between C1 and O1.
       9. Add a stick between C1 and O2.
      10. Add a stick between C1 and O2.

    Steps for water:
      11. Pull a stick between O3 and O4.
      12. Pull a stick between O3 and O4.
      13. Add a stick between H1 and O3.
      14. Add a stick between H2 and O3.

    Steps for water:
      15. Add a stick between H3 and O4.
      16. Add a stick between H4 and O4.

    You now have:
      carbon dioxide (CO2): O1=C1 C1=O2
      water (H2O): O3-H1 O3-H2
      water (H2O): O4-H3 O4-H4

    Moves: 16, the same as the old card.
    No card can take fewer moves.
    This card is for rebuilding models. It doesn't show how a real reaction goes.

    """
}

test "a pull goes to the first molecule that it touches" {
  expect rebuild(["acetic acid + ethanol", "ethyl acetate + water"]) == 0
  expect Stdout.out == """
    acetic acid + ethanol -> ethyl acetate + water

    Balls: 4 C, 10 H, 3 O
    Sticks: 16

    Start with these, and label the balls:
      acetic acid (C2H4O2): C1-C2 C1-H1 C1-H2 C1-H3 C2=O1 C2-O2 O2-H4
      ethanol (C2H6O): C3-C4 C3-H5 C3-H6 C3-H7 C4-O3 C4-H8 C4-H9 O3-H10

    Steps for ethyl acetate:
      1. Pull a stick between C2 and O2.
      2. Pull a stick between O3 and H10.
      3. Add a stick between C2 and O3.

    Steps for water:
      4. Add a stick between O2 and H10.

    You now have:
      ethyl acetate (C4H8O2): C3-C4 C3-H5 C3-H6 C3-H7 C4-O3 C4-H8 C4-H9 O3-C2
        C2=O1 C2-C1 C1-H1 C1-H2 C1-H3
      water (H2O): O2-H4 O2-H10

    Moves: 4, which is 8 fewer than the old card's 12.
    No card can take fewer moves.
    This card is for rebuilding models. It doesn't show how a real reaction goes.

    """
}

test "the target's order decides which molecule is first" {
  expect rebuild(["acetic acid + ethanol", "water + ethyl acetate"]) == 0
  expect Stdout.out == """
    acetic acid + ethanol -> water + ethyl acetate

    Balls: 4 C, 10 H, 3 O
    Sticks: 16

    Start with these, and label the balls:
      acetic acid (C2H4O2): C1-C2 C1-H1 C1-H2 C1-H3 C2=O1 C2-O2 O2-H4
      ethanol (C2H6O): C3-C4 C3-H5 C3-H6 C3-H7 C4-O3 C4-H8 C4-H9 O3-H10

    Steps for water:
      1. Pull a stick between C2 and O2.
      2. Pull a stick between O3 and H10.
      3. Add a stick between O2 and H10.

    Steps for ethyl acetate:
      4. Add a stick between C2 and O3.

    You now have:
      water (H2O): O2-H4 O2-H10
      ethyl acetate (C4H8O2): C3-C4 C3-H5 C3-H6 C3-H7 C4-O3 C4-H8 C4-H9 O3-C2
        C2=O1 C2-C1 C1-H1 C1-H2 C1-H3

    Moves: 4, which is 6 fewer than the old card's 10.
    No card can take fewer moves.
    This card is for rebuilding models. It doesn't show how a real reaction goes.

    """
}

test "a molecule with no steps has no heading" {
  expect rebuild(["ethene + water + hydrogen", "water + ethane"]) == 0
  expect Stdout.out == """
    ethene + water + hydrogen -> water + ethane

    Balls: 2 C, 8 H, 1 O
    Sticks: 9

    Start with these, and label the balls:
      ethene (C2H4): C1=C2 C1-H1 C1-H2 C2-H3 C2-H4
      water (H2O): O1-H5 O1-H6
      hydrogen (H2): H7-H8

    Steps for ethane:
      1. Pull a stick between C1 and C2.
      2. Pull a stick between H7 and H8.
      3. Add a stick between C1 and H7.
      4. Add a stick between C2 and H8.

    You now have:
      water (H2O): O1-H5 O1-H6
      ethane (C2H6): C1-C2 C1-H1 C1-H2 C1-H7 C2-H3 C2-H4 C2-H8

    Moves: 4, the same as the old card.
    No card can take fewer moves.
    This card is for rebuilding models. It doesn't show how a real reaction goes.

    """
}

test "a molecule may have only pulls, or only adds" {
  expect rebuild(["2 [Na] + Cl[Mg]Cl", "[Mg] + 2 [Na]Cl"]) == 0
  expect Stdout.out == """
    2 [Na] + Cl[Mg]Cl -> [Mg] + 2 [Na]Cl

    Balls: 2 Cl, 1 Mg, 2 Na
    Sticks: 2

    Start with these, and label the balls:
      [Na] (Na): Na1
      [Na] (Na): Na2
      Cl[Mg]Cl (Cl2Mg): Cl1-Mg1 Mg1-Cl2

    Steps for [Mg]:
      1. Pull a stick between Cl1 and Mg1.
      2. Pull a stick between Mg1 and Cl2.

    Steps for [Na]Cl:
      3. Add a stick between Na1 and Cl1.

    Steps for [Na]Cl:
      4. Add a stick between Na2 and Cl2.

    You now have:
      [Mg] (Mg): Mg1
      [Na]Cl (ClNa): Na1-Cl1
      [Na]Cl (ClNa): Na2-Cl2

    Moves: 4, the same as the old card.
    No card can take fewer moves.
    This card is for rebuilding models. It doesn't show how a real reaction goes.

    """
}

test "a card with no moves has no heading" {
  expect rebuild(["ethanol + water", "water + OCC"]) == 0
  expect Stdout.out == """
    ethanol + water -> water + OCC

    Balls: 2 C, 8 H, 2 O
    Sticks: 10

    Start with these, and label the balls:
      ethanol (C2H6O): C1-C2 C1-H1 C1-H2 C1-H3 C2-O1 C2-H4 C2-H5 O1-H6
      water (H2O): O2-H7 O2-H8

    There's no stick to move.

    You now have:
      water (H2O): O2-H7 O2-H8
      OCC (C2H6O): O1-C2 O1-H6 C2-C1 C2-H4 C2-H5 C1-H1 C1-H2 C1-H3

    Moves: 0, the same as the old card.
    No card can take fewer moves.
    This card is for rebuilding models. It doesn't show how a real reaction goes.

    """
}

test "a card says how many moves it saves" {
  expect rebuild(["C(C)CCO", "OCCCC"]) == 0
  expect Stdout.out.contains("There's no stick to move.\n")
  expect Stdout.out.contains("Moves: 0, which is 6 fewer than the old card's 6.\n")
}

// Each of the three tails takes two pulls and two adds.
test "a fat with three different tails is split and made in the fewest moves" {
  fat = "C(OC(=O)CCCCCCCCCCCCCCC)C(OC(=O)CCCCCCCC=CCCCCCCCC)COC(=O)CCCCCCCC=CCC=CCCCCC + 3 water"
  pieces = "OCC(O)CO + OC(=O)CCCCCCCCCCCCCCC + OC(=O)CCCCCCCC=CCCCCCCCC + OC(=O)CCCCCCCC=CCC=CCCCCC"
  (start, target) = each((pieces, fat), (fat, pieces))
  expect rebuild([start, target]) == 0
  expect Stdout.out.contains("\nMoves: 12,")
    and Stdout.out.contains("No card can take fewer moves.")
}

test "a card says when the search stopped early" {
  expect rebuild(["--effort", "0", "CCCCO", "CC(C)CO"]) == 0
  expect Stdout.out.contains("The search stopped early") and not Stdout.out.contains("No card can")
}

test "a repeated lesson gets copies of the single lesson's card" {
  expect rebuild(["6 glucose", "3 sucrose + 3 water"]) == 0
  expect Stdout.out == """
    6 glucose -> 3 sucrose + 3 water

    Balls: 36 C, 72 H, 36 O
    Sticks: 144

    Start with these, and label the balls:
      glucose (C6H12O6): O1-C1 O1-H1 C1-C2 C1-H2 C1-H3 C2-O2 C2-C6 C2-H4 O2-C3
        C3-O3 C3-C4 C3-H5 O3-H6 C4-O4 C4-C5 C4-H7 O4-H8 C5-O5 C5-C6 C5-H9 O5-H10
        C6-O6 C6-H11 O6-H12
      glucose (C6H12O6): O7-C7 O7-H13 C7-C8 C7-H14 C7-H15 C8-O8 C8-C12 C8-H16
        O8-C9 C9-O9 C9-C10 C9-H17 O9-H18 C10-O10 C10-C11 C10-H19 O10-H20 C11-O11
        C11-C12 C11-H21 O11-H22 C12-O12 C12-H23 O12-H24
      glucose (C6H12O6): O13-C13 O13-H25 C13-C14 C13-H26 C13-H27 C14-O14 C14-C18
        C14-H28 O14-C15 C15-O15 C15-C16 C15-H29 O15-H30 C16-O16 C16-C17 C16-H31
        O16-H32 C17-O17 C17-C18 C17-H33 O17-H34 C18-O18 C18-H35 O18-H36
      glucose (C6H12O6): O19-C19 O19-H37 C19-C20 C19-H38 C19-H39 C20-O20 C20-C24
        C20-H40 O20-C21 C21-O21 C21-C22 C21-H41 O21-H42 C22-O22 C22-C23 C22-H43
        O22-H44 C23-O23 C23-C24 C23-H45 O23-H46 C24-O24 C24-H47 O24-H48
      glucose (C6H12O6): O25-C25 O25-H49 C25-C26 C25-H50 C25-H51 C26-O26 C26-C30
        C26-H52 O26-C27 C27-O27 C27-C28 C27-H53 O27-H54 C28-O28 C28-C29 C28-H55
        O28-H56 C29-O29 C29-C30 C29-H57 O29-H58 C30-O30 C30-H59 O30-H60
      glucose (C6H12O6): O31-C31 O31-H61 C31-C32 C31-H62 C31-H63 C32-O32 C32-C36
        C32-H64 O32-C33 C33-O33 C33-C34 C33-H65 O33-H66 C34-O34 C34-C35 C34-H67
        O34-H68 C35-O35 C35-C36 C35-H69 O35-H70 C36-O36 C36-H71 O36-H72

    Steps for sucrose:
       1. Pull a stick between C3 and O3.
       2. Pull a stick between C9 and H17.
       3. Pull a stick between O9 and H18.
       4. Pull a stick between C10 and C11.
       5. Add a stick between C3 and O9.
       6. Add a stick between C9 and C11.
       7. Add a stick between C10 and H17.

    Steps for sucrose:
       8. Pull a stick between C15 and O15.
       9. Pull a stick between C21 and H41.
      10. Pull a stick between O21 and H42.
      11. Pull a stick between C22 and C23.
      12. Add a stick between C15 and O21.
      13. Add a stick between C21 and C23.
      14. Add a stick between C22 and H41.

    Steps for sucrose:
      15. Pull a stick between C27 and O27.
      16. Pull a stick between C33 and H65.
      17. Pull a stick between O33 and H66.
      18. Pull a stick between C34 and C35.
      19. Add a stick between C27 and O33.
      20. Add a stick between C33 and C35.
      21. Add a stick between C34 and H65.

    Steps for water:
      22. Add a stick between O3 and H18.

    Steps for water:
      23. Add a stick between O15 and H42.

    Steps for water:
      24. Add a stick between O27 and H66.

    You now have:
      sucrose (C12H22O11): O1-C1 O1-H1 C1-C2 C1-H2 C1-H3 C2-O2 C2-C6 C2-H4 O2-C3
        C3-O9 C3-C4 C3-H5 O9-C9 C9-C10 C9-O8 C9-C11 C10-O10 C10-H19 C10-H17
        O10-H20 O8-C8 C8-C7 C8-C12 C8-H16 C7-O7 C7-H14 C7-H15 O7-H13 C12-O12
        C12-C11 C12-H23 O12-H24 C11-O11 C11-H21 O11-H22 C4-O4 C4-C5 C4-H7 O4-H8
        C5-O5 C5-C6 C5-H9 O5-H10 C6-O6 C6-H11 O6-H12
      sucrose (C12H22O11): O13-C13 O13-H25 C13-C14 C13-H26 C13-H27 C14-O14
        C14-C18 C14-H28 O14-C15 C15-O21 C15-C16 C15-H29 O21-C21 C21-C22 C21-O20
        C21-C23 C22-O22 C22-H43 C22-H41 O22-H44 O20-C20 C20-C19 C20-C24 C20-H40
        C19-O19 C19-H38 C19-H39 O19-H37 C24-O24 C24-C23 C24-H47 O24-H48 C23-O23
        C23-H45 O23-H46 C16-O16 C16-C17 C16-H31 O16-H32 C17-O17 C17-C18 C17-H33
        O17-H34 C18-O18 C18-H35 O18-H36
      sucrose (C12H22O11): O25-C25 O25-H49 C25-C26 C25-H50 C25-H51 C26-O26
        C26-C30 C26-H52 O26-C27 C27-O33 C27-C28 C27-H53 O33-C33 C33-C34 C33-O32
        C33-C35 C34-O34 C34-H67 C34-H65 O34-H68 O32-C32 C32-C31 C32-C36 C32-H64
        C31-O31 C31-H62 C31-H63 O31-H61 C36-O36 C36-C35 C36-H71 O36-H72 C35-O35
        C35-H69 O35-H70 C28-O28 C28-C29 C28-H55 O28-H56 C29-O29 C29-C30 C29-H57
        O29-H58 C30-O30 C30-H59 O30-H60
      water (H2O): O3-H6 O3-H18
      water (H2O): O15-H30 O15-H42
      water (H2O): O27-H54 O27-H66

    Moves: 24, which is 84 fewer than the old card's 108.
    The search stopped early, so there may be a shorter card.
    This card is for rebuilding models. It doesn't show how a real reaction goes.

    """
}

test "a lesson for a class of thirty takes thirty times the moves of one" {
  expect rebuild(["60 glucose", "30 sucrose + 30 water"]) == 0
  expect Stdout.out.contains("\nMoves: 240, which is 898 fewer than the old card's 1138.\n")
}

test "a card is copied at a low effort too" {
  expect rebuild(["--effort", "1", "3 fructose", "3 glucose"]) == 0
  expect Stdout.out == """
    3 fructose -> 3 glucose

    Balls: 18 C, 36 H, 18 O
    Sticks: 72

    Start with these, and label the balls:
      fructose (C6H12O6): O1-C1 O1-H1 C1-C2 C1-H2 C1-H3 C2-O2 C2-O3 C2-C6 O2-H4
        O3-C3 C3-C4 C3-C5 C3-H5 C4-O4 C4-H6 C4-H7 O4-H8 C5-O5 C5-C6 C5-H9 O5-H10
        C6-O6 C6-H11 O6-H12
      fructose (C6H12O6): O7-C7 O7-H13 C7-C8 C7-H14 C7-H15 C8-O8 C8-O9 C8-C12
        O8-H16 O9-C9 C9-C10 C9-C11 C9-H17 C10-O10 C10-H18 C10-H19 O10-H20 C11-O11
        C11-C12 C11-H21 O11-H22 C12-O12 C12-H23 O12-H24
      fructose (C6H12O6): O13-C13 O13-H25 C13-C14 C13-H26 C13-H27 C14-O14
        C14-O15 C14-C18 O14-H28 O15-C15 C15-C16 C15-C17 C15-H29 C16-O16 C16-H30
        C16-H31 O16-H32 C17-O17 C17-C18 C17-H33 O17-H34 C18-O18 C18-H35 O18-H36

    Steps for glucose:
       1. Pull a stick between C1 and H3.
       2. Pull a stick between C2 and O3.
       3. Add a stick between C1 and O3.
       4. Add a stick between C2 and H3.

    Steps for glucose:
       5. Pull a stick between C7 and H15.
       6. Pull a stick between C8 and O9.
       7. Add a stick between C7 and O9.
       8. Add a stick between C8 and H15.

    Steps for glucose:
       9. Pull a stick between C13 and H27.
      10. Pull a stick between C14 and O15.
      11. Add a stick between C13 and O15.
      12. Add a stick between C14 and H27.

    You now have:
      glucose (C6H12O6): O4-C4 O4-H8 C4-C3 C4-H6 C4-H7 C3-O3 C3-C5 C3-H5 O3-C1
        C1-O1 C1-C2 C1-H2 O1-H1 C2-O2 C2-C6 C2-H3 O2-H4 C6-O6 C6-C5 C6-H11 O6-H12
        C5-O5 C5-H9 O5-H10
      glucose (C6H12O6): O10-C10 O10-H20 C10-C9 C10-H18 C10-H19 C9-O9 C9-C11
        C9-H17 O9-C7 C7-O7 C7-C8 C7-H14 O7-H13 C8-O8 C8-C12 C8-H15 O8-H16 C12-O12
        C12-C11 C12-H23 O12-H24 C11-O11 C11-H21 O11-H22
      glucose (C6H12O6): O16-C16 O16-H32 C16-C15 C16-H30 C16-H31 C15-O15 C15-C17
        C15-H29 O15-C13 C13-O13 C13-C14 C13-H26 O13-H25 C14-O14 C14-C18 C14-H27
        O14-H28 C18-O18 C18-C17 C18-H35 O18-H36 C17-O17 C17-H33 O17-H34

    Moves: 12, which is 22 fewer than the old card's 34.
    The search stopped early, so there may be a shorter card.
    This card is for rebuilding models. It doesn't show how a real reaction goes.

    """
}

test "a repeated lesson keeps its own card if copies would take more moves" {
  expect rebuild(["2 butane + 2 OCCO", "2 propane + 2 OCCCO"]) == 0
  expect Stdout.out == """
    2 butane + 2 OCCO -> 2 propane + 2 OCCCO

    Balls: 12 C, 32 H, 4 O
    Sticks: 44

    Start with these, and label the balls:
      butane (C4H10): C1-C2 C1-H1 C1-H2 C1-H3 C2-C3 C2-H4 C2-H5 C3-C4 C3-H6
        C3-H7 C4-H8 C4-H9 C4-H10
      butane (C4H10): C5-C6 C5-H11 C5-H12 C5-H13 C6-C7 C6-H14 C6-H15 C7-C8
        C7-H16 C7-H17 C8-H18 C8-H19 C8-H20
      OCCO (C2H6O2): O1-C9 O1-H21 C9-C10 C9-H22 C9-H23 C10-O2 C10-H24 C10-H25
        O2-H26
      OCCO (C2H6O2): O3-C11 O3-H27 C11-C12 C11-H28 C11-H29 C12-O4 C12-H30
        C12-H31 O4-H32

    Steps for propane:
       1. Pull a stick between C2 and C3.
       2. Pull a stick between C7 and C8.
       3. Add a stick between C3 and C8.

    Steps for propane:
       4. Pull a stick between C1 and H3.
       5. Add a stick between H3 and C7.

    Steps for OCCCO:
       6. Pull a stick between C10 and O2.
       7. Pull a stick between C11 and C12.
       8. Add a stick between C10 and C11.

    Steps for OCCCO:
       9. Add a stick between C1 and O2.
      10. Add a stick between C2 and C12.

    You now have:
      propane (C3H8): C4-C3 C4-H8 C4-H9 C4-H10 C3-C8 C3-H6 C3-H7 C8-H18 C8-H19
        C8-H20
      propane (C3H8): C7-C6 C7-H16 C7-H17 C7-H3 C6-C5 C6-H14 C6-H15 C5-H11
        C5-H12 C5-H13
      OCCCO (C3H8O2): O3-C11 O3-H27 C11-C10 C11-H28 C11-H29 C10-C9 C10-H24
        C10-H25 C9-O1 C9-H22 C9-H23 O1-H21
      OCCCO (C3H8O2): O4-C12 O4-H32 C12-C2 C12-H30 C12-H31 C2-C1 C2-H4 C2-H5
        C1-O2 C1-H1 C1-H2 O2-H26

    Moves: 10, which is 4 fewer than the old card's 14.
    No card can take fewer moves.
    This card is for rebuilding models. It doesn't show how a real reaction goes.

    """
}

test "copies that have no moves are called the shortest" {
  expect rebuild(["--effort", "1", "200 fructose", "200 C(O)C1C(O)C(O)C(O)(CO)O1"]) == 0
  expect Stdout.out.contains("\nMoves: 0, which is ")
  expect Stdout.out.contains("No card can take fewer moves.")
}

test "a spare molecule doesn't lengthen the card" {
  expect rebuild(["7 glucose", "3 sucrose + 3 water + glucose"]) == 0
  expect Stdout.out == """
    7 glucose -> 3 sucrose + 3 water + glucose

    Balls: 42 C, 84 H, 42 O
    Sticks: 168

    Start with these, and label the balls:
      glucose (C6H12O6): O1-C1 O1-H1 C1-C2 C1-H2 C1-H3 C2-O2 C2-C6 C2-H4 O2-C3
        C3-O3 C3-C4 C3-H5 O3-H6 C4-O4 C4-C5 C4-H7 O4-H8 C5-O5 C5-C6 C5-H9 O5-H10
        C6-O6 C6-H11 O6-H12
      glucose (C6H12O6): O7-C7 O7-H13 C7-C8 C7-H14 C7-H15 C8-O8 C8-C12 C8-H16
        O8-C9 C9-O9 C9-C10 C9-H17 O9-H18 C10-O10 C10-C11 C10-H19 O10-H20 C11-O11
        C11-C12 C11-H21 O11-H22 C12-O12 C12-H23 O12-H24
      glucose (C6H12O6): O13-C13 O13-H25 C13-C14 C13-H26 C13-H27 C14-O14 C14-C18
        C14-H28 O14-C15 C15-O15 C15-C16 C15-H29 O15-H30 C16-O16 C16-C17 C16-H31
        O16-H32 C17-O17 C17-C18 C17-H33 O17-H34 C18-O18 C18-H35 O18-H36
      glucose (C6H12O6): O19-C19 O19-H37 C19-C20 C19-H38 C19-H39 C20-O20 C20-C24
        C20-H40 O20-C21 C21-O21 C21-C22 C21-H41 O21-H42 C22-O22 C22-C23 C22-H43
        O22-H44 C23-O23 C23-C24 C23-H45 O23-H46 C24-O24 C24-H47 O24-H48
      glucose (C6H12O6): O25-C25 O25-H49 C25-C26 C25-H50 C25-H51 C26-O26 C26-C30
        C26-H52 O26-C27 C27-O27 C27-C28 C27-H53 O27-H54 C28-O28 C28-C29 C28-H55
        O28-H56 C29-O29 C29-C30 C29-H57 O29-H58 C30-O30 C30-H59 O30-H60
      glucose (C6H12O6): O31-C31 O31-H61 C31-C32 C31-H62 C31-H63 C32-O32 C32-C36
        C32-H64 O32-C33 C33-O33 C33-C34 C33-H65 O33-H66 C34-O34 C34-C35 C34-H67
        O34-H68 C35-O35 C35-C36 C35-H69 O35-H70 C36-O36 C36-H71 O36-H72
      glucose (C6H12O6): O37-C37 O37-H73 C37-C38 C37-H74 C37-H75 C38-O38 C38-C42
        C38-H76 O38-C39 C39-O39 C39-C40 C39-H77 O39-H78 C40-O40 C40-C41 C40-H79
        O40-H80 C41-O41 C41-C42 C41-H81 O41-H82 C42-O42 C42-H83 O42-H84

    Steps for sucrose:
       1. Pull a stick between C3 and O3.
       2. Pull a stick between C9 and H17.
       3. Pull a stick between O9 and H18.
       4. Pull a stick between C10 and C11.
       5. Add a stick between C3 and O9.
       6. Add a stick between C9 and C11.
       7. Add a stick between C10 and H17.

    Steps for sucrose:
       8. Pull a stick between C15 and O15.
       9. Pull a stick between C21 and H41.
      10. Pull a stick between O21 and H42.
      11. Pull a stick between C22 and C23.
      12. Add a stick between C15 and O21.
      13. Add a stick between C21 and C23.
      14. Add a stick between C22 and H41.

    Steps for sucrose:
      15. Pull a stick between C27 and O27.
      16. Pull a stick between C33 and H65.
      17. Pull a stick between O33 and H66.
      18. Pull a stick between C34 and C35.
      19. Add a stick between C27 and O33.
      20. Add a stick between C33 and C35.
      21. Add a stick between C34 and H65.

    Steps for water:
      22. Add a stick between O3 and H18.

    Steps for water:
      23. Add a stick between O15 and H42.

    Steps for water:
      24. Add a stick between O27 and H66.

    You now have:
      sucrose (C12H22O11): O1-C1 O1-H1 C1-C2 C1-H2 C1-H3 C2-O2 C2-C6 C2-H4 O2-C3
        C3-O9 C3-C4 C3-H5 O9-C9 C9-C10 C9-O8 C9-C11 C10-O10 C10-H19 C10-H17
        O10-H20 O8-C8 C8-C7 C8-C12 C8-H16 C7-O7 C7-H14 C7-H15 O7-H13 C12-O12
        C12-C11 C12-H23 O12-H24 C11-O11 C11-H21 O11-H22 C4-O4 C4-C5 C4-H7 O4-H8
        C5-O5 C5-C6 C5-H9 O5-H10 C6-O6 C6-H11 O6-H12
      sucrose (C12H22O11): O13-C13 O13-H25 C13-C14 C13-H26 C13-H27 C14-O14
        C14-C18 C14-H28 O14-C15 C15-O21 C15-C16 C15-H29 O21-C21 C21-C22 C21-O20
        C21-C23 C22-O22 C22-H43 C22-H41 O22-H44 O20-C20 C20-C19 C20-C24 C20-H40
        C19-O19 C19-H38 C19-H39 O19-H37 C24-O24 C24-C23 C24-H47 O24-H48 C23-O23
        C23-H45 O23-H46 C16-O16 C16-C17 C16-H31 O16-H32 C17-O17 C17-C18 C17-H33
        O17-H34 C18-O18 C18-H35 O18-H36
      sucrose (C12H22O11): O25-C25 O25-H49 C25-C26 C25-H50 C25-H51 C26-O26
        C26-C30 C26-H52 O26-C27 C27-O33 C27-C28 C27-H53 O33-C33 C33-C34 C33-O32
        C33-C35 C34-O34 C34-H67 C34-H65 O34-H68 O32-C32 C32-C31 C32-C36 C32-H64
        C31-O31 C31-H62 C31-H63 O31-H61 C36-O36 C36-C35 C36-H71 O36-H72 C35-O35
        C35-H69 O35-H70 C28-O28 C28-C29 C28-H55 O28-H56 C29-O29 C29-C30 C29-H57
        O29-H58 C30-O30 C30-H59 O30-H60
      water (H2O): O3-H6 O3-H18
      water (H2O): O15-H30 O15-H42
      water (H2O): O27-H54 O27-H66
      glucose (C6H12O6): O37-C37 O37-H73 C37-C38 C37-H74 C37-H75 C38-O38 C38-C42
        C38-H76 O38-C39 C39-O39 C39-C40 C39-H77 O39-H78 C40-O40 C40-C41 C40-H79
        O40-H80 C41-O41 C41-C42 C41-H81 O41-H82 C42-O42 C42-H83 O42-H84

    Moves: 24, which is 94 fewer than the old card's 118.
    The search stopped early, so there may be a shorter card.
    This card is for rebuilding models. It doesn't show how a real reaction goes.

    """
}

test "a lesson that has only spares takes no moves, at any effort" {
  expect rebuild(["--effort", "0", "glucose + 2 fructose", "fructose + glucose + fructose"]) == 0
  expect Stdout.out == """
    glucose + 2 fructose -> fructose + glucose + fructose

    Balls: 18 C, 36 H, 18 O
    Sticks: 72

    Start with these, and label the balls:
      glucose (C6H12O6): O1-C1 O1-H1 C1-C2 C1-H2 C1-H3 C2-O2 C2-C6 C2-H4 O2-C3
        C3-O3 C3-C4 C3-H5 O3-H6 C4-O4 C4-C5 C4-H7 O4-H8 C5-O5 C5-C6 C5-H9 O5-H10
        C6-O6 C6-H11 O6-H12
      fructose (C6H12O6): O7-C7 O7-H13 C7-C8 C7-H14 C7-H15 C8-O8 C8-O9 C8-C12
        O8-H16 O9-C9 C9-C10 C9-C11 C9-H17 C10-O10 C10-H18 C10-H19 O10-H20 C11-O11
        C11-C12 C11-H21 O11-H22 C12-O12 C12-H23 O12-H24
      fructose (C6H12O6): O13-C13 O13-H25 C13-C14 C13-H26 C13-H27 C14-O14
        C14-O15 C14-C18 O14-H28 O15-C15 C15-C16 C15-C17 C15-H29 C16-O16 C16-H30
        C16-H31 O16-H32 C17-O17 C17-C18 C17-H33 O17-H34 C18-O18 C18-H35 O18-H36

    There's no stick to move.

    You now have:
      fructose (C6H12O6): O7-C7 O7-H13 C7-C8 C7-H14 C7-H15 C8-O8 C8-O9 C8-C12
        O8-H16 O9-C9 C9-C10 C9-C11 C9-H17 C10-O10 C10-H18 C10-H19 O10-H20 C11-O11
        C11-C12 C11-H21 O11-H22 C12-O12 C12-H23 O12-H24
      glucose (C6H12O6): O1-C1 O1-H1 C1-C2 C1-H2 C1-H3 C2-O2 C2-C6 C2-H4 O2-C3
        C3-O3 C3-C4 C3-H5 O3-H6 C4-O4 C4-C5 C4-H7 O4-H8 C5-O5 C5-C6 C5-H9 O5-H10
        C6-O6 C6-H11 O6-H12
      fructose (C6H12O6): O13-C13 O13-H25 C13-C14 C13-H26 C13-H27 C14-O14
        C14-O15 C14-C18 O14-H28 O15-C15 C15-C16 C15-C17 C15-H29 C16-O16 C16-H30
        C16-H31 O16-H32 C17-O17 C17-C18 C17-H33 O17-H34 C18-O18 C18-H35 O18-H36

    Moves: 0, which is 38 fewer than the old card's 38.
    No card can take fewer moves.
    This card is for rebuilding models. It doesn't show how a real reaction goes.

    """
}

test "a whole class's molecules in another order take no moves" {
  expect rebuild(["30 glucose + 31 fructose", "31 fructose + 30 glucose"]) == 0
  expect Stdout.out.contains("\nMoves: 0, which is ")
}

fn printed_moves(start: Terms, target: Terms, effort: Int) -> Int {
  Stdout.out.clear()
  expect rebuild(["--effort", "{effort}", plain.written(start), plain.written(target)]) == 0
  Stdout.out.lines().count(line => line.contains(" a stick between "))
}

test "any lesson that's repeated k times takes at most k times the moves" {
  var rng = random.new(each(0..100))
  (start, target) = plain.random_single_lesson(edit rng)
  times = 2 + rng.below(11)
  effort = rng.below(2)
  expect printed_moves(plain.repeated(start, times), plain.repeated(target, times), effort)
    <= times * printed_moves(start, target, effort)
}

test "spares never add a move to a lesson, and repeating it k times takes at most k times as many" {
  var rng = random.new(each(0..100))
  (from, to) = plain.random_single_lesson(edit rng)
  copies = 1 + rng.below(3)
  (start, target) =
    plain.with_spares(plain.repeated(from, copies), plain.repeated(to, copies), edit rng)
  effort = rng.below(2)
  (ours, theirs) = (plain.without_spares(start, target), plain.without_spares(target, start))
  expect printed_moves(start, target, effort) <= printed_moves(ours, theirs, effort)

  var divisor = 0
  for (count, _) in start + target { divisor = divisor.gcd(count) }
  single = printed_moves(plain.divided(start, divisor), plain.divided(target, divisor), effort)
  times = 2 + rng.below(4)
  expect printed_moves(plain.repeated(start, times), plain.repeated(target, times), effort)
    <= times * divisor * single
}

test "a card says when it needs more sticks" {
  expect rebuild(["2 [Na] + chlorine", "2 [Na]Cl"]) == 0
  expect Stdout.out.contains("Sticks: 1, and 1 more for the rebuild\n")
  expect Stdout.out.contains("  [Na] (Na): Na2\n")
}

test "a card says when sticks are left over" {
  expect rebuild(["nitrogen", "2 [N]"]) == 0
  expect Stdout.out.contains("Sticks: 3, with 3 left over at the end\n")
  expect Stdout.out.contains("N1#N2")
}

test "long lines are wrapped" {
  expect rebuild(["sucrose", "sucrose"]) == 0
  expect Stdout.out.lines().all(line => line.size <= 78)
}

test "different parts are named, and no card is printed" {
  expect rebuild(["methane + oxygen", "carbon dioxide + water"]) == 1 and Stdout.out == ""
  expect Log.lines == [
    "rebuild: the two sides need the same balls, but H is 4 in the start and 2 in the target, "
      + "and O is 2 in the start and 3 in the target",
  ]
}

test "when the parts differ, someone who meant a gas is told how their SMILES was read" {
  expect rebuild(["2 CO + oxygen", "2 carbon dioxide"]) == 1 and Stdout.out == ""
  expect Log.lines == [
    "rebuild: the two sides need the same balls, but H is 8 in the start and 0 in the target. "
      + "CO was read as CH4O. An atom in brackets gets no unwritten hydrogens, as in [C]=O.",
  ]
}

test "the target's SMILES is explained too" {
  expect rebuild(["carbon dioxide", "C + O=O"]) == 1 and Stdout.out == ""
  expect Log.lines[0].contains(". C was read as CH4, and O=O was read as O2. ")
}

// Each has its formula if it's SMILES. Methane, methanol and water are here both ways.
const molecules: List<(Text, Text?)> = [
  ("methane", none),
  ("Methanol", none),
  ("WATER", none),
  ("carbon  monoxide", none),
  ("C", "CH4"),
  ("CO", "CH4O"),
  ("OC", "CH4O"),
  ("NO", "H3NO"),
  ("O", "H2O"),
  ("Cl", "HCl"),
  ("[C]=O", "CO"),
]

test "the message gives each SMILES molecule's formula once, in the order written, and no name's" {
  var rng = random.new(each(0..200)), sides: List<List<Text>> = [[], []], readings = List<Text>()
  for edit terms in sides {
    for _ in 0..1 + rng.below(4) {
      (name, formula) = molecules[rng.below(molecules.size)]
      terms.push("{1 + rng.below(3)} {name}")
      if formula is some(known) { readings.push_unique("{name} was read as {known}") }
    }
  }

  // The target can't have this much nitrogen, so the parts differ.
  expect rebuild([sides[0].join(" + ") + " + 7 nitrogen", sides[1].join(" + ")]) == 1
  (counts, rest) = Log.lines[0].cut_text(". ")
  expect counts.starts_with("rebuild: the two sides need the same balls, but ")
  expect counts.ends_with(" in the target")
  if readings.is_empty() {
    expect rest is none
  } else {
    expect rest
      == readings.join(", and ") + ". An atom in brackets gets no unwritten hydrogens, as in [C]=O."
  }
}

test "a textbook equation that balances as SMILES gets its card, with warnings" {
  expect rebuild(["2 C + oxygen", "2 CO"]) == 0
  expect Log.lines == ["rebuild: C was read as CH4", "rebuild: CO was read as CH4O"]
  expect Stdout.out == """
    2 C + oxygen -> 2 CO

    Balls: 2 C, 8 H, 2 O
    Sticks: 10

    Start with these, and label the balls:
      C (CH4): C1-H1 C1-H2 C1-H3 C1-H4
      C (CH4): C2-H5 C2-H6 C2-H7 C2-H8
      oxygen (O2): O1=O2

    Steps for CO:
      1. Pull a stick between C1 and H4.
      2. Pull a stick between O1 and O2.
      3. Pull a stick between O1 and O2.
      4. Add a stick between C1 and O1.
      5. Add a stick between H4 and O1.

    Steps for CO:
      6. Pull a stick between C2 and H8.
      7. Add a stick between C2 and O2.
      8. Add a stick between H8 and O2.

    You now have:
      CO (CH4O): C1-O1 C1-H1 C1-H2 C1-H3 O1-H4
      CO (CH4O): C2-O2 C2-H5 C2-H6 C2-H7 O2-H8

    Moves: 8, which is 2 fewer than the old card's 10.
    No card can take fewer moves.
    This card is for rebuilding models. It doesn't show how a real reaction goes.

    """
}

// Each has its formula if it's to be warned of.
const lookalikes: List<(Text, Text?)> = [
  ("C", "CH4"),
  ("CO", "CH4O"),
  ("OC", "CH4O"),
  ("Cl", "HCl"),
  ("CCl", "CH3Cl"),
  ("ClC", "CH3Cl"),
  ("COS", "CH4OS"),
  ("NOBr", "H2BrNO"),
  ("P", "H3P"),
  ("CCO", none),
  ("OCO", none),
  ("ClCCl", none),
  ("C=O", none),
  ("C-O", none),
  ("C(O)", none),
  ("C1NO1", none),
  ("ICl", none),
  ("FOCl", none),
  ("[C]", none),
  ("[CH4]", none),
]

// Returns the two sides of a lesson, which have the same molecules, and the warnings that it needs.
fn lesson_of_lookalikes(names: [Text], edit rng: random.Rng) -> (Text, Text, List<Text>) {
  var start = List.filled_by(1 + rng.below(4), _ => lookalikes[rng.below(lookalikes.size)])
  start.push((names[rng.below(names.size)], none))
  var target = copy start

  // One molecule is only written as SMILES in the target.
  start.push(("ammonia", none))
  target.push(("N", "H3N"))
  rng.shuffle(edit target)
  var expected = List<Text>()
  for (text, formula) in start + target {
    if formula is some(known) { expected.push_unique("{text} was read as {known}") }
  }

  (
    start.map(((text, _)) => "2 {text}").join(" + "),
    target.map(((text, _)) => "2{text}").join("+"),
    expected,
  )
}

test "each SMILES that looks like a formula is warned of once, in the order written" {
  var rng = random.new(each(0..100))
  (start, target, expected) = lesson_of_lookalikes(["methane", "WATER"], edit rng)
  expect rebuild(["--effort", "0", start, target]) == 0
  expect Log.lines.map(line => "{line}") == expected.map(warning => "rebuild: {warning}")
}

test "each line of a booklet gets its own warnings, and using a name gets none" {
  var rng = random.new(each(0..100))
  var file = "molecule co: C\n" + water_lesson
  var expected: List<Text> = ["rebuild: line 1: C was read as CH4"]
  for line in 3..=7 {
    if rng.below(2) == 0 {
      (text, formula) = lookalikes[rng.below(lookalikes.size)]
      file.add("molecule unused {line}: {text}\n")
      if formula is some(known) {
        expected.push("rebuild: line {line}: {text} was read as {known}")
      }
    } else {
      (start, target, own) = lesson_of_lookalikes(["methanol", "Co"], edit rng)
      file.add("lesson Any: {start} -> {target}\n")
      for warning in own { expected.push("rebuild: line {line}: {warning}") }
    }
  }

  expect rebuild_booklet(file, ["--effort", "0"]) == 0
  expect Log.lines.map(line => "{line}") == expected
}

test "sides that are refused get no warning" {
  (target, exit_code) = each(("CO", 1), ("CH4", 2), ("99999 C", 2))
  expect rebuild(["C", target]) == exit_code and Log.lines.size == 1
}

test "a booklet that's refused gets no warning, even for its good lines" {
  (line, exit_code) = each(("lesson B: C -> CO", 1), ("box: 1 C", 1), ("nonsense", 2))
  expect rebuild_booklet("molecule gas: CO\nlesson A: C -> C\n{line}") == exit_code
  expect Log.lines.size == 1
}

test "different parts are counted for the whole of a repeated lesson" {
  expect rebuild(["3 hydrogen + 3 oxygen", "3 water"]) == 1
  expect Log.lines[0].ends_with("but O is 6 in the start and 3 in the target")
}

test "different parts are counted with the spares" {
  expect rebuild(["2 water", "water + hydrogen"]) == 1
  expect Log.lines[0].ends_with("but O is 2 in the start and 1 in the target")
}

test "a mistake in a molecule says which side it's on" {
  expect rebuild(["water", "C#O"]) == 2 and Stdout.out == ""
  expect Log.lines == [
    "rebuild: TARGET: \"C#O\" is neither a known name nor usable SMILES: "
      + "the oxygen ball has 2 holes, and would need 3.",
  ]
}

test "a side with too many balls is refused, before the parts check" {
  large =
    each("50000 hydrogen + [H]", "33334 water", "1000000000 water", "99999999999999999999 water")
  (name, start, target) = each(("START", large, "water"), ("TARGET", "water", large))
  expect rebuild([start, target]) == 2 and Stdout.out == ""
  expect Log.lines == ["rebuild: {name}: a side may have 100000 balls at most, hydrogens included"]
  expect OldModule.check_parts never called
}

test "if both sides have too many balls, the start is named" {
  expect rebuild(["1000000000 water", "1000000000 water"]) == 2 and Stdout.out == ""
  expect Log.lines == ["rebuild: START: a side may have 100000 balls at most, hydrogens included"]
}

test "a side may have exactly 100000 balls" {
  expect rebuild(["50000 hydrogen", "water"]) == 1 and Stdout.out == ""
  expect Log.lines[0].contains("H is 100000 in the start")
}

test "someone who types a formula is told why it's refused" {
  expect rebuild([each("H2O", "O2", "CO2", "NaCl"), "water"]) == 2
  expect Log.lines[0].ends_with("A formula such as H2O doesn't give the bonds, so it isn't read.")
}

test "someone who pastes benzene's usual SMILES is told to write its double bonds" {
  expect rebuild(["c1ccccc1", "3 ethyne"]) == 2
  expect Log.lines[0].contains("C1=CC=CC=C1")
}

test "someone who types an unknown name with a capital is shown the names" {
  expect rebuild([each("Propene", "Sodium"), "water"]) == 2
  expect Log.lines[0].contains("or one of: acetaldehyde, ")
}

test "a wrong answer from the old module gives no card" {
  OldModule.match_atoms.answer_next(:ok([1, 0, 2]))
  expect rebuild(["water", "water"]) == 3 and Stdout.out == ""
}

test "a wrong answer from the old module about the single lesson gives no card" {
  OldModule.match_atoms.answer_next(:ok([0, 1, 2, 3, 4, 5]))
  OldModule.match_atoms.answer_next(:ok([1, 0, 2]))
  expect rebuild(["2 water", "2 water"]) == 3 and Stdout.out == ""
}

test "a wrong answer from the old module about the rest gives no card" {
  OldModule.check_parts.answer_next(:ok([]))
  OldModule.check_parts.answer_next(:ok([Mismatch { element: "N", in_start: 2, in_target: 1 }]))
  expect rebuild(["nitrogen + water", "2 [N] + water"]) == 3 and Stdout.out == ""
  expect Log.lines == ["rebuild: the old module's parts check is wrong"]
}

test "sides with the same balls aren't told that they differ, even if the old module says so" {
  OldModule.check_parts.answer_next(:ok([Mismatch { element: "H", in_start: 2, in_target: 1 }]))
  expect rebuild(["water", "water"]) == 3 and Stdout.out == ""
  expect Log.lines == ["rebuild: the old module's parts check is wrong"]
}

test "a card that can't be written is reported" {
  Stdout.write_unbuffered.answer_next(:failed(:full))
  expect rebuild(["water", "water"]) == 3
  expect Log.lines[0].starts_with("rebuild: the card is incomplete: ")
}

fn rebuild_booklet(file: Str, options: [Text] = []) -> u8 {
  Fs.files["kit.txt"] = copy file.bytes
  rebuild(options + ["--booklet", "kit.txt"])
}

test "a whole booklet, with my names and my box" {
  file = """
    # The starter kit
    box: 6 C, 12 H, 6 O, 4 Cl, 1 Mg, 24 sticks

    lesson Sour milk: glucose -> 2 Lactic  Acid
    lesson Fizzing metal: magnesium + 2 hydrogen chloride -> magnesium chloride + hydrogen

    molecule lactic acid: CC(O)C(=O)O
    molecule magnesium: [Mg]
    molecule magnesium chloride: Cl[Mg]Cl

    """
  expect rebuild_booklet(file) == 0
  expect Stdout.out == """
    Lesson 1: Sour milk

    glucose -> 2 lactic acid

    Balls: 6 C, 12 H, 6 O
    Sticks: 24

    Start with these, and label the balls:
      glucose (C6H12O6): O1-C1 O1-H1 C1-C2 C1-H2 C1-H3 C2-O2 C2-C6 C2-H4 O2-C3
        C3-O3 C3-C4 C3-H5 O3-H6 C4-O4 C4-C5 C4-H7 O4-H8 C5-O5 C5-C6 C5-H9 O5-H10
        C6-O6 C6-H11 O6-H12

    Steps for lactic acid:
       1. Pull a stick between O1 and C1.
       2. Pull a stick between C2 and O2.
       3. Pull a stick between C3 and H5.
       4. Pull a stick between C5 and O5.
       5. Pull a stick between C5 and C6.
       6. Pull a stick between C6 and H11.
       7. Pull a stick between O6 and H12.
       8. Add a stick between O1 and C6.
       9. Add a stick between C1 and H5.
      10. Add a stick between C2 and O5.
      11. Add a stick between C6 and O6.

    Steps for lactic acid:
      12. Add a stick between O2 and C3.
      13. Add a stick between C5 and H11.
      14. Add a stick between C5 and H12.

    You now have:
      lactic acid (C3H6O3): C1-C2 C1-H2 C1-H3 C1-H5 C2-O5 C2-C6 C2-H4 O5-H10
        C6=O6 C6-O1 O1-H1
      lactic acid (C3H6O3): C5-C4 C5-H9 C5-H11 C5-H12 C4-O4 C4-C3 C4-H7 O4-H8
        C3=O2 C3-O3 O3-H6

    Moves: 14, which is 4 fewer than the old card's 18.
    No card can take fewer moves.
    This card is for rebuilding models. It doesn't show how a real reaction goes.

    Lesson 2: Fizzing metal

    magnesium + 2 hydrogen chloride -> magnesium chloride + hydrogen

    Balls: 2 H, 2 Cl, 1 Mg
    Sticks: 2, and 1 more for the rebuild

    Start with these, and label the balls:
      magnesium (Mg): Mg1
      hydrogen chloride (HCl): Cl1-H1
      hydrogen chloride (HCl): Cl2-H2

    Steps for magnesium chloride:
      1. Pull a stick between Cl1 and H1.
      2. Pull a stick between Cl2 and H2.
      3. Add a stick between Mg1 and Cl1.
      4. Add a stick between Mg1 and Cl2.

    Steps for hydrogen:
      5. Add a stick between H1 and H2.

    You now have:
      magnesium chloride (Cl2Mg): Cl1-Mg1 Mg1-Cl2
      hydrogen (H2): H1-H2

    Moves: 5, the same as the old card.
    No card can take fewer moves.
    This card is for rebuilding models. It doesn't show how a real reaction goes.

    Lessons: 2
    Moves: 19, against 23 on the old cards.
    Smallest box: 6 C, 12 H, 2 Cl, 1 Mg, 6 O, 24 sticks

    """
}

test "a booklet with my own holes and metals" {
  file = """
    lesson Smelting: copper oxide + charcoal -> copper + carbon monoxide
    lesson Iron and sulfur: [Fe] + [S] -> iron sulfide
    molecule copper oxide: [Cu]=O
    molecule charcoal: [C]
    molecule copper: [Cu]
    molecule carbon monoxide: [C]#[O]
    molecule iron sulfide: [Fe]=S
    holes: O 3, Cu 2, Fe 2, S 2

    """
  expect rebuild_booklet(file) == 0
  expect Stdout.out == """
    Lesson 1: Smelting

    copper oxide + charcoal -> copper + carbon monoxide

    Balls: 1 C, 1 Cu, 1 O
    Sticks: 2, and 1 more for the rebuild

    Start with these, and label the balls:
      copper oxide (CuO): Cu1=O1
      charcoal (C): C1

    Steps for copper:
      1. Pull a stick between Cu1 and O1.
      2. Pull a stick between Cu1 and O1.

    Steps for carbon monoxide:
      3. Add a stick between O1 and C1.
      4. Add a stick between O1 and C1.
      5. Add a stick between O1 and C1.

    You now have:
      copper (Cu): Cu1
      carbon monoxide (CO): C1#O1

    Moves: 5, the same as the old card.
    No card can take fewer moves.
    This card is for rebuilding models. It doesn't show how a real reaction goes.

    Lesson 2: Iron and sulfur

    [Fe] + [S] -> iron sulfide

    Balls: 1 Fe, 1 S
    Sticks: 0, and 2 more for the rebuild

    Start with these, and label the balls:
      [Fe] (Fe): Fe1
      [S] (S): S1

    Steps for iron sulfide:
      1. Add a stick between Fe1 and S1.
      2. Add a stick between Fe1 and S1.

    You now have:
      iron sulfide (FeS): Fe1=S1

    Moves: 2, the same as the old card.
    No card can take fewer moves.
    This card is for rebuilding models. It doesn't show how a real reaction goes.

    Lessons: 2
    Moves: 7, against 7 on the old cards.
    Smallest box: 1 C, 1 Cu, 1 Fe, 1 O, 1 S, 3 sticks

    """
}

test "a booklet lists the lessons that stopped early, at the effort that was given" {
  file = """
    molecule 2-propanol: CC(O)C
    molecule 1-propanol: CCCO
    molecule diisopropyl ether: CC(C)OC(C)C
    lesson Moving a group: 1-propanol -> 2-propanol
    lesson Spot the difference: 2-propanol -> OC(C)C
    lesson An ether: 2 2-propanol -> diisopropyl ether + water

    """
  expect rebuild_booklet(file, ["--effort", "0"]) == 0
  expect Stdout.out == """
    Lesson 1: Moving a group

    1-propanol -> 2-propanol

    Balls: 3 C, 8 H, 1 O
    Sticks: 11

    Start with these, and label the balls:
      1-propanol (C3H8O): C1-C2 C1-H1 C1-H2 C1-H3 C2-C3 C2-H4 C2-H5 C3-O1 C3-H6
        C3-H7 O1-H8

    Steps for 2-propanol:
      1. Pull a stick between C2 and H5.
      2. Pull a stick between C3 and O1.
      3. Add a stick between C2 and O1.
      4. Add a stick between C3 and H5.

    You now have:
      2-propanol (C3H8O): C1-C2 C1-H1 C1-H2 C1-H3 C2-O1 C2-C3 C2-H4 O1-H8 C3-H6
        C3-H7 C3-H5

    Moves: 4, the same as the old card.
    The search stopped early, so there may be a shorter card.
    This card is for rebuilding models. It doesn't show how a real reaction goes.

    Lesson 2: Spot the difference

    2-propanol -> OC(C)C

    Balls: 3 C, 8 H, 1 O
    Sticks: 11

    Start with these, and label the balls:
      2-propanol (C3H8O): C1-C2 C1-H1 C1-H2 C1-H3 C2-O1 C2-C3 C2-H4 O1-H5 C3-H6
        C3-H7 C3-H8

    There's no stick to move.

    You now have:
      OC(C)C (C3H8O): O1-C2 O1-H5 C2-C1 C2-C3 C2-H4 C1-H1 C1-H2 C1-H3 C3-H6
        C3-H7 C3-H8

    Moves: 0, the same as the old card.
    No card can take fewer moves.
    This card is for rebuilding models. It doesn't show how a real reaction goes.

    Lesson 3: An ether

    2 2-propanol -> diisopropyl ether + water

    Balls: 6 C, 16 H, 2 O
    Sticks: 22

    Start with these, and label the balls:
      2-propanol (C3H8O): C1-C2 C1-H1 C1-H2 C1-H3 C2-O1 C2-C3 C2-H4 O1-H5 C3-H6
        C3-H7 C3-H8
      2-propanol (C3H8O): C4-C5 C4-H9 C4-H10 C4-H11 C5-O2 C5-C6 C5-H12 O2-H13
        C6-H14 C6-H15 C6-H16

    Steps for diisopropyl ether:
      1. Pull a stick between O1 and H5.
      2. Pull a stick between C5 and O2.
      3. Add a stick between O1 and C5.

    Steps for water:
      4. Add a stick between H5 and O2.

    You now have:
      diisopropyl ether (C6H14O): C1-C2 C1-H1 C1-H2 C1-H3 C2-C3 C2-O1 C2-H4
        C3-H6 C3-H7 C3-H8 O1-C5 C5-C4 C5-C6 C5-H12 C4-H9 C4-H10 C4-H11 C6-H14
        C6-H15 C6-H16
      water (H2O): O2-H5 O2-H13

    Moves: 4, the same as the old card.
    The search stopped early, so there may be a shorter card.
    This card is for rebuilding models. It doesn't show how a real reaction goes.

    Lessons: 3
    Moves: 8, against 8 on the old cards.
    Stopped early: 1, 3
    Smallest box: 6 C, 16 H, 2 O, 22 sticks

    """
}

test "a booklet's headings have my names" {
  file = """
    box: 4 H, 2 Cl, 4 O, 1 Zn, 6 sticks
    holes: Zn 2
    molecule Zinc chloride: Cl[Zn]Cl
    lesson Zinc in acid: [Zn] + 2 hydrogen chloride -> zinc chloride + hydrogen
    lesson Bubbles: 2 hydrogen peroxide -> 2 water + oxygen

    """
  expect rebuild_booklet(file) == 0
  expect Stdout.out == """
    Lesson 1: Zinc in acid

    [Zn] + 2 hydrogen chloride -> Zinc chloride + hydrogen

    Balls: 2 H, 2 Cl, 1 Zn
    Sticks: 2, and 1 more for the rebuild

    Start with these, and label the balls:
      [Zn] (Zn): Zn1
      hydrogen chloride (HCl): Cl1-H1
      hydrogen chloride (HCl): Cl2-H2

    Steps for Zinc chloride:
      1. Pull a stick between Cl1 and H1.
      2. Pull a stick between Cl2 and H2.
      3. Add a stick between Zn1 and Cl1.
      4. Add a stick between Zn1 and Cl2.

    Steps for hydrogen:
      5. Add a stick between H1 and H2.

    You now have:
      Zinc chloride (Cl2Zn): Cl1-Zn1 Zn1-Cl2
      hydrogen (H2): H1-H2

    Moves: 5, the same as the old card.
    No card can take fewer moves.
    This card is for rebuilding models. It doesn't show how a real reaction goes.

    Lesson 2: Bubbles

    2 hydrogen peroxide -> 2 water + oxygen

    Balls: 4 H, 4 O
    Sticks: 6

    Start with these, and label the balls:
      hydrogen peroxide (H2O2): O1-O2 O1-H1 O2-H2
      hydrogen peroxide (H2O2): O3-O4 O3-H3 O4-H4

    Steps for water:
      1. Pull a stick between O1 and O2.
      2. Pull a stick between O3 and H3.
      3. Add a stick between O1 and H3.

    Steps for water:
      4. Pull a stick between O4 and H4.
      5. Add a stick between O2 and H4.

    Steps for oxygen:
      6. Add a stick between O3 and O4.

    You now have:
      water (H2O): O1-H1 O1-H3
      water (H2O): O2-H2 O2-H4
      oxygen (O2): O3=O4

    Moves: 6, the same as the old card.
    No card can take fewer moves.
    This card is for rebuilding models. It doesn't show how a real reaction goes.

    Lessons: 2
    Moves: 11, against 11 on the old cards.
    Smallest box: 4 H, 2 Cl, 4 O, 1 Zn, 6 sticks

    """
}

test "the box needs the sticks that a rebuild adds" {
  file = """
    box: 2 H, 2 Cl, 1 Zn, 2 sticks
    holes: Zn 2

    lesson Zinc in acid: [Zn] + 2 hydrogen chloride -> Cl[Zn]Cl + hydrogen

    """
  expect rebuild_booklet(file) == 1 and Stdout.out == ""
  expect Log.lines.any(line => line.contains("line 4: needs 3 sticks and the box has 2"))
  expect OldModule.match_atoms never called
}

test "a lesson that doesn't fit lists each shortage" {
  file = """
    box: 2 C, 6 H, 4 O, 12 sticks
    molecule soot: C
    lesson Burning soot: soot + oxygen -> carbon dioxide
    lesson Making ammonia: nitrogen + 3 hydrogen -> 2 ammonia
    lesson Burning ethanol: ethanol + 3 oxygen -> 2 carbon dioxide + 3 water

    """
  expect rebuild_booklet(file) == 1 and Stdout.out == ""
  expect Log.lines.any(
    line => line.contains(
      "line 5: needs 7 O and the box has 4, and needs 14 sticks and the box has 12"
    )
  )
  expect OldModule.match_atoms never called
}

test "a lesson with different balls says how my name was read" {
  file = """
    molecule soot: C
    lesson Burning soot: soot + oxygen -> carbon dioxide

    """
  expect rebuild_booklet(file) == 1 and Stdout.out == ""
  expect Log.lines.any(line => line.contains("soot was read as CH4"))
  expect OldModule.match_atoms never called
}

test "a mistake in the file comes before different balls" {
  file = """
    lesson Burning sulfur: [S] + oxygen -> O=S=O
    lesson Not balanced: methane -> water
    # My sulfur has only two holes.
    holes: S 2

    """
  expect rebuild_booklet(file) == 2 and Stdout.out == ""
  expect Log.lines.any(line => line.contains("line 1:"))
  expect OldModule.match_atoms never called
}

test "a name that reads as SMILES gives no booklet" {
  file = """
    molecule rust: O=[Fe]O[Fe]=O

    molecule CO: [C]=O
    lesson Water: 2 hydrogen + oxygen -> 2 water

    """
  expect rebuild_booklet(file) == 2 and Stdout.out == ""
  expect Log.lines.any(line => line.contains("line 3:"))
  expect OldModule.match_atoms never called
}

// The first molecule needs a stick that only the oxygen can spare.
const short_lesson = "lesson Short: 2 [H] + oxygen -> hydrogen + 2 [O]\n"

fn printed_steps() -> List<Text> {
  Stdout.out.utf8_lossy()
    .lines()
    .filter(line => line.starts_with("Steps") or line.contains(" a stick between "))
    .map(line => "{line.trim()}")
}

test "a card never takes more sticks than the smallest box has" {
  box = each("", "box: 2 H, 2 O, 2 sticks", "box: 2 H, 2 O, 9 sticks")
  expect rebuild_booklet(short_lesson + box) == 0
  expect Stdout.out.ends_with("Smallest box: 2 H, 2 O, 2 sticks\n")
  expect printed_steps() == [
    "Steps for hydrogen:",
    "1. Pull a stick between O1 and O2.",
    "2. Add a stick between H1 and H2.",
    "Steps for [O]:",
    "3. Pull a stick between O1 and O2.",
  ]
}

test "a single card takes a pull early if its own sticks would run out" {
  expect rebuild(["2 [H] + oxygen", "hydrogen + 2 [O]"]) == 0
  expect Stdout.out == """
    2 [H] + oxygen -> hydrogen + 2 [O]

    Balls: 2 H, 2 O
    Sticks: 2, with 1 left over at the end

    Start with these, and label the balls:
      [H] (H): H1
      [H] (H): H2
      oxygen (O2): O1=O2

    Steps for hydrogen:
      1. Pull a stick between O1 and O2.
      2. Add a stick between H1 and H2.

    Steps for [O]:
      3. Pull a stick between O1 and O2.

    You now have:
      hydrogen (H2): H1-H2
      [O] (O): O1
      [O] (O): O2

    Moves: 3, the same as the old card.
    No card can take fewer moves.
    This card is for rebuilding models. It doesn't show how a real reaction goes.

    """
}

test "a booklet's card keeps to its own sticks, even if another lesson has more" {
  file = """
    lesson Radicals: 2 [CH3] + BrBr -> ethane + 2 [Br]
    lesson Burning gas: C + 2 oxygen -> carbon dioxide + 2 water

    """
  expect rebuild_booklet(file) == 0
  expect Log.lines == ["rebuild: line 2: C was read as CH4"]
  expect Stdout.out == """
    Lesson 1: Radicals

    2 [CH3] + BrBr -> ethane + 2 [Br]

    Balls: 2 C, 6 H, 2 Br
    Sticks: 7

    Start with these, and label the balls:
      [CH3] (CH3): C1-H1 C1-H2 C1-H3
      [CH3] (CH3): C2-H4 C2-H5 C2-H6
      BrBr (Br2): Br1-Br2

    Steps for ethane:
      1. Pull a stick between Br1 and Br2.
      2. Add a stick between C1 and C2.

    You now have:
      ethane (C2H6): C1-C2 C1-H1 C1-H2 C1-H3 C2-H4 C2-H5 C2-H6
      [Br] (Br): Br1
      [Br] (Br): Br2

    Moves: 2, the same as the old card.
    No card can take fewer moves.
    This card is for rebuilding models. It doesn't show how a real reaction goes.

    Lesson 2: Burning gas

    C + 2 oxygen -> carbon dioxide + 2 water

    Balls: 1 C, 4 H, 4 O
    Sticks: 8

    Start with these, and label the balls:
      C (CH4): C1-H1 C1-H2 C1-H3 C1-H4
      oxygen (O2): O1=O2
      oxygen (O2): O3=O4

    Steps for carbon dioxide:
       1. Pull a stick between C1 and H1.
       2. Pull a stick between C1 and H2.
       3. Pull a stick between C1 and H3.
       4. Pull a stick between C1 and H4.
       5. Pull a stick between O1 and O2.
       6. Pull a stick between O1 and O2.
       7. Add a stick between C1 and O1.
       8. Add a stick between C1 and O1.
       9. Add a stick between C1 and O2.
      10. Add a stick between C1 and O2.

    Steps for water:
      11. Pull a stick between O3 and O4.
      12. Pull a stick between O3 and O4.
      13. Add a stick between H1 and O3.
      14. Add a stick between H2 and O3.

    Steps for water:
      15. Add a stick between H3 and O4.
      16. Add a stick between H4 and O4.

    You now have:
      carbon dioxide (CO2): O1=C1 C1=O2
      water (H2O): O3-H1 O3-H2
      water (H2O): O4-H3 O4-H4

    Moves: 16, the same as the old card.
    No card can take fewer moves.
    This card is for rebuilding models. It doesn't show how a real reaction goes.

    Lessons: 2
    Moves: 18, against 18 on the old cards.
    Smallest box: 2 C, 6 H, 2 Br, 4 O, 8 sticks

    """
}

test "my name replaces a built-in one, even if it's pasted with a no-break space" {
  file = """
    holes: O 3
    molecule carbon\u{a0}monoxide: [C]#[O]
    lesson Burning: 2 carbon monoxide + oxygen -> 2 carbon dioxide

    """
  expect rebuild_booklet(file) == 0
  expect Stdout.out == """
    Lesson 1: Burning

    2 carbon monoxide + oxygen -> 2 carbon dioxide

    Balls: 2 C, 4 O
    Sticks: 8

    Start with these, and label the balls:
      carbon monoxide (CO): C1#O1
      carbon monoxide (CO): C2#O2
      oxygen (O2): O3=O4

    Steps for carbon dioxide:
      1. Pull a stick between C2 and O2.
      2. Pull a stick between O3 and O4.
      3. Pull a stick between O3 and O4.
      4. Add a stick between C2 and O4.
      5. Add a stick between C2 and O4.

    Steps for carbon dioxide:
      6. Pull a stick between C1 and O1.
      7. Add a stick between C1 and O3.
      8. Add a stick between C1 and O3.

    You now have:
      carbon dioxide (CO2): O2=C2 C2=O4
      carbon dioxide (CO2): O3=C1 C1=O1

    Moves: 8, the same as the old card.
    No card can take fewer moves.
    This card is for rebuilding models. It doesn't show how a real reaction goes.

    Lessons: 1
    Moves: 8, against 8 on the old cards.
    Smallest box: 2 C, 4 O, 8 sticks

    """
}

test "a no-break space doesn't hide that a name reads as SMILES" {
  expect rebuild_booklet("molecule CO\u{a0}: [C]=O\nlesson Same: CO -> CO\n") == 2
  expect Stdout.out == "" and Log.lines == ["rebuild: line 1: the name \"CO\" reads as SMILES"]
}

test "START and TARGET may have pasted spaces" {
  expect rebuild(["2\u{202f}hydrogen\u{a0}peroxide", "2 water\u{2009}+\u{2009}oxygen"]) == 0
  expect Stdout.out == """
    2 hydrogen peroxide -> 2 water + oxygen

    Balls: 4 H, 4 O
    Sticks: 6

    Start with these, and label the balls:
      hydrogen peroxide (H2O2): O1-O2 O1-H1 O2-H2
      hydrogen peroxide (H2O2): O3-O4 O3-H3 O4-H4

    Steps for water:
      1. Pull a stick between O1 and O2.
      2. Pull a stick between O3 and H3.
      3. Add a stick between O1 and H3.

    Steps for water:
      4. Pull a stick between O4 and H4.
      5. Add a stick between O2 and H4.

    Steps for oxygen:
      6. Add a stick between O3 and O4.

    You now have:
      water (H2O): O1-H1 O1-H3
      water (H2O): O2-H2 O2-H4
      oxygen (O2): O3=O4

    Moves: 6, the same as the old card.
    No card can take fewer moves.
    This card is for rebuilding models. It doesn't show how a real reaction goes.

    """
}

// These are all of Unicode's category Zs.
const every_space = " \u{a0}\u{1680}\u{2000}\u{2001}\u{2002}\u{2003}\u{2004}\u{2005}\u{2006}"
  + "\u{2007}\u{2008}\u{2009}\u{200a}\u{202f}\u{205f}\u{3000}"

fn with_any_spaces(text: Str, edit rng: random.Rng) -> Text {
  choices = every_space.char_list()
  var pasted = ""
  for char in text.chars {
    pasted.push_char(if char == ' ' { choices[rng.below(choices.size)] } else { char })
  }

  pasted
}

// Returns all that a user saw of a run, and clears it for the next.
fn seen(exit_code: u8) -> (u8, Text, List<Text>) {
  shown = (exit_code, Stdout.out.utf8_lossy(), Log.lines.map(line => "{line}"))
  Stdout.out.clear()
  Log.lines.clear()
  shown
}

test "any space in START or TARGET gives the card or the message that a plain one does" {
  var rng = random.new(each(0..30))
  (start, exit_code) =
    each((" 2  carbon  monoxide + O=O ", 0), ("2 CO ", 1), ("wood gas", 2), (" ", 2))
  target = " 2 carbon dioxide "
  typed = seen(rebuild([start, target]))
  expect typed.0 == exit_code
  expect seen(rebuild([with_any_spaces(start, edit rng), with_any_spaces(target, edit rng)]))
    == typed
}

test "any space in a file gives the booklet or the messages that a plain one does" {
  var rng = random.new(each(0..30))
  (last_line, exit_code) = each(
    (" lesson  Wood  gas : 2 wood  gas + O=O -> 2 CO ", 0),
    ("lesson Too large: 3 wood gas -> 3 methane", 1),
    ("molecule Wood gas: C", 2),
    ("molecule 2 butane : C", 2),
    ("lesson  : C -> C", 2),
  )
  file = [
    " # My kit",
    "  ",
    " holes : O 3 , Fe 2 ",
    "box: 2 C, 8 H, 2 O, 10 sticks",
    "molecule wood  gas : C ",
    last_line,
  ].join("\n")
  typed = seen(rebuild_booklet(file))
  expect typed.0 == exit_code
  expect seen(rebuild_booklet(with_any_spaces(file, edit rng))) == typed
}

const water_lesson = "lesson Water: water -> water\n"

test "START or TARGET beside --booklet is refused" {
  Fs.files["kit.txt"] = copy water_lesson.bytes
  arguments = each("C --booklet kit.txt", "C C --booklet=kit.txt", "--booklet kit.txt C")
  expect rebuild(arguments.words().map(word => "{word}")) == 2 and Stdout.out == ""
  expect Log.lines[0].starts_with("rebuild: --booklet goes in place of START and TARGET")
}

test "without --booklet, there have to be just two sides" {
  (count, word) = each((0, "few"), (1, "few"), (3, "many"))
  expect rebuild(List.filled(count, "water")) == 2
  expect Log.lines == ["rebuild: too {word} arguments for START TARGET: expected 2 (see --help)"]
}

test "a file that's missing or isn't text gives no booklet" {
  Fs.files["picture"] = [0xff]
  name = each("missing.txt", "picture")
  expect rebuild(["--booklet", name]) == 2 and Stdout.out == ""
  expect Log.lines[0].contains(name)
}

test "a wrong answer from the old module ends a booklet before that lesson" {
  OldModule.match_atoms.answer_next(:ok([0, 1, 2]))
  OldModule.match_atoms.answer_next(:ok([1, 0, 2]))
  expect rebuild_booklet(water_lesson.repeat(3)) == 3
  expect Stdout.out.lines().count(line => line.starts_with("Lesson")) == 1
  expect Log.lines == ["rebuild: line 2: the old module's matching is wrong"]
}

// Panics, as a call does if Python's process is lost, in one operation on sides of one size. It's
// otherwise right about any two sides that have their balls in the same order.
type LostModule { in_parts_check: Bool, ball_count: Size }

LostModule is OldModule {
  fn check_parts(self, start: [Text], _target: [Text]) -> OldModule.check_parts {
    if @in_parts_check and start.size == @ball_count { panic("the process ended") }
    :ok([])
  }

  fn match_atoms(self, start: OldModel, _target: OldModel) -> OldModule.match_atoms {
    if start.elements.size == @ball_count { panic("the process ended") }
    :ok(List.filled_by(start.elements.size, atom => Size(atom)))
  }
}

test "whichever call gets no answer, that's the message, with exit code 3 and no summary" {
  sim.allow_panics(2)
  (start, target) = ("4 nitrogen + 2 water", "8 [N] + 2 water")

  // These are the whole lesson, the single one, its rest, that one's single lesson and the rest.
  ball_count = each(14, 7, 4, 2, 8)
  with OldModule = LostModule { in_parts_check: each(true, false), ball_count } {
    expect seen(rebuild([start, target])) == (3, "", ["rebuild: the old module gave no answer"])

    expect rebuild_booklet("{water_lesson}lesson Lost: {start} -> {target}\n{water_lesson}") == 3
    expect Stdout.out.lines().count(line => line.starts_with("Lesson")) == 1
    expect Log.lines == ["rebuild: line 2: the old module gave no answer"]
  }
}

test "a booklet that can't be written is reported" {
  Stdout.write_unbuffered.answer_next(:failed(:full))
  expect rebuild_booklet(water_lesson) == 3
  expect Log.lines[0].starts_with("rebuild: the booklet is incomplete: ")
}

test "a booklet has the cards that the command prints alone, and a box that only just fits" {
  var rng = random.new(each(0..60)), file = "", pages = List<Text>()
  options: List<Text> = ["--effort", "{rng.below(2)}"]
  for number in 1..=1 + rng.below(3) {
    (from, to) = plain.random_single_lesson(edit rng)
    times = 1 + rng.below(3)
    (start, target) =
      (plain.written(plain.repeated(from, times)), plain.written(plain.repeated(to, times)))
    expect rebuild(options + [start, target]) == 0
    file.add("lesson Any: {start} -> {target}\n")
    pages.push("Lesson {number}: Any\n\n{Stdout.out.utf8_lossy()}\n")
    Stdout.out.clear()
  }

  file.add("holes: H {1 + rng.below(6)}, Na {1 + rng.below(6)}, O {2 + rng.below(5)}, N 3, C 6\n")
  expect rebuild_booklet(file, options) == 0

  printed = Stdout.out.utf8_lossy()
  box = (printed.cut_text("Smallest box: ").1 else panic("no box is given")).trim()
  expect printed.starts_with(pages.join("") + "Lessons: ")
  expect rebuild_booklet("{file}box: {box}", options) == 0
  Stdout.out.clear()
  items = box.split_text(", ").map(item => "{item}")
  for at, item in items {
    (digits, some(part)) = item.cut(' ') else panic("an item has two words")
    count = digits.to_int() else panic("an item begins with its count")
    var fewer = copy items
    fewer[at] = "{count - 1} {part}"
    expect rebuild_booklet("{file}box: {fewer.join(", ")}", options) == 1 and Stdout.out == ""
    expect Log.lines.last()?.ends_with(": needs {item} and the box has {count - 1}") == true
  }
}
