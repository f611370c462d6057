# rebuild

Prints a lesson card that shows which sticks to pull and add to rebuild one set of molecule models
into another. It compares the card's moves with those of the old Python module,
legacy/kit_cards.py, which it also calls to check that both sides have the same balls. It can print a
whole booklet of cards too, for a kit of your own.

Build it with `stet build`, which needs Python 3.11 or later and a C compiler. Keep the folder
tmp/main.foreign beside the program.

    $ tmp/main "acetic acid + ethanol" "ethyl acetate + water"
    acetic acid + ethanol -> ethyl acetate + water

    Balls: 4 C, 10 H, 3 O
    Sticks: 16

    Start with these, and label the balls:
      acetic acid (C2H4O2): C1-C2 C1-H1 C1-H2 C1-H3 C2=O1 C2-O2 O2-H4
      ethanol (C2H6O): C3-C4 C3-H5 C3-H6 C3-H7 C4-O3 C4-H8 C4-H9 O3-H10

    Steps for ethyl acetate:
      1. Pull a stick between C2 and O2.
      2. Pull a stick between O3 and H10.
      3. Add a stick between C2 and O3.

    Steps for water:
      4. Add a stick between O2 and H10.

    You now have:
      ethyl acetate (C4H8O2): C3-C4 C3-H5 C3-H6 C3-H7 C4-O3 C4-H8 C4-H9 O3-C2
        C2=O1 C2-C1 C1-H1 C1-H2 C1-H3
      water (H2O): O2-H4 O2-H10

    Moves: 4, which is 8 fewer than the old card's 12.
    No card can take fewer moves.
    This card is for rebuilding models. It doesn't show how a real reaction goes.

The steps finish one molecule before they start the next. The sticks on the "Sticks:" line, with any
"more for the rebuild", are enough at every step. A molecule that would run out also takes the next
pulls of later molecules, as few as will do.

## Writing the two sides
Put `+` between molecules, and a count before any of them. A molecule is a name from
src/catalog.stet, or is written in SMILES:

    tmp/main "C + 2 O=O" "O=C=O + 2 water"

SMILES may have `-`, `=` and `#` bonds, branches, ring digits, and atoms in brackets such as `[H]`,
`[Na]` or `[CH2]`. Charges, stereo marks and lower-case aromatic atoms are refused. Formulas aren't
read, so `CO` is methanol, and the card shows each molecule's formula for you to check. If the
sides have different balls, the message gives the formula of each molecule that was written in
SMILES. An atom in brackets gets no unwritten hydrogens, so carbon monoxide is `[C]=O`.

SMILES that has only letters, writes no element twice and gets unwritten hydrogens may have been meant
as a formula. Each such text gets one warning on standard error, such as
`rebuild: CO was read as CH4O`, and the card is still printed. So `C`, `CO` and `Cl` are warned of, but
not `CCO`, `C=O`, `ICl`, `[C]` or a name. The rule can't know what you meant. It warns of `CO` even if
you did mean methanol, and says nothing if you write `C=O` for carbon monoxide or `OCO` for carbon
dioxide, though both get hydrogens. Input that's refused gets no warnings.

| Holes | Balls |
|-|-|
| 1 | H, F, Cl, Br, I, Na, K |
| 2 | O, Mg, Ca |
| 4 | C, N |
| 5 | P |
| 6 | S |

A side may have 100000 balls at most, hydrogens included.

Every Unicode space (category Zs), such as a no-break space, is read and printed as a plain space,
here and in a booklet's file.

The exit code is 1 if the sides have different balls, 2 for a mistake in the arguments or a side
that's too large, and 3 if the old module's parts check or matching is wrong, or the card can't be
written. It's also 3 if the old module's process is lost during a call. The last message then says
"the old module gave no answer", after the runtime's own report. Two losses are beyond the program's
reach, since the runtime ends it. One is Python's process as it first starts, with exit code 2. The
other is the runtime's helper process that starts Python, which can give exit code 101.

## A booklet for your own kit
`tmp/main --booklet kit.txt` prints a card for each lesson in a file. `--effort` applies to each.

    # Lines come in any order.
    holes: O 3, Fe 2
    box: 6 C, 12 H, 1 Fe, 6 O, 1 S, 24 sticks
    molecule lactic acid: CC(O)C(=O)O
    lesson Sour milk: glucose -> 2 lactic acid
    lesson Iron and sulfur: [Fe] + [S] -> [Fe]=S

- `holes`, once at most, gives an element 1 to 6 holes in place of the table's. Al, Cu, Fe, Si and Zn
  can be built, in brackets, only if it lists them.
- `box`, once at most, counts your balls and sticks. What's unlisted counts as 0, and each lesson has
  the whole box.
- `molecule` names some SMILES, and may replace a built-in name. A name may begin with a digit, as in
  `3 2-propanol`. It can't be given twice, have `+` or `>`, or read as SMILES or as a count and a
  molecule, like `CO` or `2 butane`.
- `lesson`, at least once, gives a title and two sides. A name or a title runs to the first colon.

Each `lesson` or `molecule` line gets its own warnings, as in `rebuild: line 2: C was read as CH4`.

The booklet ends with a summary, which also lists any lessons whose search stopped early:

    Lessons: 2
    Moves: 16, against 20 on the old cards.
    Smallest box: 6 C, 12 H, 1 Fe, 6 O, 1 S, 24 sticks

The whole file is checked before anything is searched or printed. If it can't be read or has
mistakes, each such line is reported, and the exit code is 2. Otherwise each lesson whose sides have
different balls or that doesn't fit the box is reported, and the exit code is 1. After exit code 3,
the cards before the failure may have been printed.

## The search
It's a branch and bound that skips interchangeable atoms. Most classroom rebuilds, such as burning
sucrose or splitting a fat with water, finish in a fraction of a second with the fewest moves. A
harder one, such as making biodiesel, may stop after a few seconds. It then prints the best card so
far, and says that there may be a shorter one. `--effort` is 100 by default. More searches longer:

    tmp/main --effort 500 "glucose" "2 ethanol + 2 carbon dioxide"

To save memory, no effort searches more than 10000 balls of one element that has two or more holes.
In a booklet, that goes by the table's holes for each element whose usual ball is enough for the
lesson.

If the counts on both sides have a common divisor, the *single lesson* gets a card too, at the same
effort. It has each count divided by the greatest such divisor, k. If k copies of its card take
fewer moves than the card for the whole, the copies are printed. So "60 glucose" to
"30 sucrose + 30 water" takes 30 times 8 moves. Copies of a shortest card needn't be the shortest,
so they say that the search stopped early, unless they have no moves. A molecule with no count has
the count 1.

*Spares* are molecules that both sides have, as many as the side with fewer has. Molecules match if
they have the same atoms in the same order, with the same bonds. So ethanol matches `CCO`, but not
`OCC`. On each side the last ones are the spares, paired in order. The *rest* is the lesson without
them, and it gets a card too, at the same effort. If that's shorter than both the card for the whole
and any copies, the whole lesson is printed with its moves, and the spares are left untouched. So
"61 glucose" to "30 sucrose + 30 water + glucose" also takes 240 moves. A shorter card might use a
spare's balls, so this one says that the search stopped early, unless it has no moves. Each of
these searches has the whole effort, so a hard lesson takes longer with spares.

## What's proved
The proofs begin once each side has been read and laid out as named molecules of balls and sticks.
That those are the molecules you wrote is only tested. The proofs hold whatever Python returns, but
don't say that a run never panics.

The moves of every card, whether it's new, old or made from a smaller lesson's:
- Making them gives exactly the target's bonds, and none pulls a stick that isn't there.
- After every move, each ball has no more sticks than it has holes, by the program's table or the
  booklet's `holes`.
- After every move, no more sticks are in use than the larger of the start and the target has.
- Putting them in order neither adds nor loses a move. The molecules come in the target's order, each
  with its pulls before its adds. A step is under the first molecule that it touches, except that a
  pull may be under an earlier one that ends with all of those sticks in use.
- Once a molecule's steps are done, it has exactly its bonds, and no later step touches its balls.
- The new card has no more moves than the old one. That one is made from Python's own matching, and
  has no move that another undoes. The Python glue is sent every ball and stick of the two sides.

A repeated lesson, or one with spares:
- k is the greatest number that divides every count, and the single lesson has each count divided by
  it. That the card takes at most k times the single lesson's moves is checked on every run.
- A lesson takes no more moves than the rest's own card. That putting the spares back adds no move is
  checked on every run that does so. Finding the spares is only tested.
- Copies or the rest's moves are only printed if they're fewer than those of the card for the whole
  lesson. The card then says that the search stopped early, unless it has no moves. The old card is
  always the whole lesson's.

No side with more than 100000 balls is ever laid out, whatever its counts are.

A card's text, except that indenting and wrapping its title and molecules is only tested:
- It's for the two sides that were asked for, and its steps are the card's moves, numbered in order.
  The first step of each molecule, and no other, has a heading with that molecule's name.
- Each ball's label has its element's symbol, and no two labels are alike.
- It lists exactly the start's bonds, and under "You now have" exactly the target's, between the
  balls that the steps leave them on.
- Its "Sticks:" line gives the start's sticks, and how many more or fewer the target has.
- The two move counts are those of the new card and the old one.
- It only says "No card can take fewer moves" if it has no moves, or its search reported that it
  ran to the end. That such a search finds the shortest card is only tested.

The parts check, for a single card:
- Sides with different balls get no card, and sides with the same balls are never told they differ.
- The message names every element that differs and no other, with its true count on each side. The
  formulas that follow, and copying it to standard error, are only tested.
- If both sides can be read and aren't too large, no call to Python breaks off and its answers are
  right, sides with different balls get that message, and others get a card unless it can't be written.

A booklet, from the holes, the box and the lessons as they were read:
- Nothing is searched or printed unless every lesson has the same balls on both sides and fits the
  box.
- What's proved above of a card's moves, of repeated lessons and of a card's text holds for each
  page that's made. That a good file gets its booklet, with every page printed whole, once and in
  order, is only tested.
- Each card is made from its own lesson's two sides, the effort and Python's answers, and from no other
  lesson.
- At no step does a card need more balls or sticks than the box has, or more holes than your balls.
- The smallest box is enough for every card, and with a ball or a stick fewer it isn't. Writing it
  out is only tested.
- Once the printing has begun, it only fails after a failed write, a wrong answer from Python or a call
  to it that breaks off, and no summary follows. That the exit code is then 3 is only tested.

## What's checked on every run
- Python's parts check gives the right answer, and its matching pairs each ball with one atom of its
  own element and leaves none out. If not, the exit code is 3.
- The search's matching does the same, or the program panics.
- So does the matching for a card of copies or with spares put back, and that card takes exactly k
  times the single lesson's moves or exactly the rest's, or the program panics.

It's proved that no card can be made without these checks, but not that they always pass.

## What's only tested
- That a search which runs to the end finds the shortest card. It's compared with trying every
  matching, on small random and symmetric models. So are each of its two stages, its proposals, its
  limit and the atoms that it skips. Of these, it's only proved that a pair which is ruled out costs
  more than a whole assignment without one.
- That it runs to the end on classroom rebuilds, including fats with any three common tails.
- The order among a molecule's pulls, and among its adds, and that the pulls it takes early are the
  next ones. Both are compared with a plain version.
- That each copy has its own share of the molecules, and is rebuilt as the single lesson is.
- Which molecules are spares, how they're paired and what the rest is. These are compared with a plain
  version.
- That a side is refused for its size just if it's too large, and with the right message.
- That the search stops before its table of costs is too large. Memory was measured by hand: the
  largest sides take 55 to 125 MB at the usual effort, and the largest table 400 MB more.
- Reading the two sides. Random molecules are read back from their SMILES. Each name's bonds are
  compared with a structure that's written by hand in test/textbook.py, so a new name needs one.
- That every Unicode space is read as a plain one, and which SMILES is warned of.
- That the program's table of holes is the one above.
- Reading a booklet's file, and the summary's other lines. That every line with a mistake and every
  refused lesson gets the right message and exit code.
- That a booklet's card is the one that the command prints alone, whatever the holes and the other
  lessons are.
- A booklet lays out one lesson at a time. By hand, 120 lessons of about 100000 balls took 96 MB.
- The card's title, its line for balls, the formulas, the wording of its last line, and
  breaking long lines. So is that a molecule which is shown as one ball has no others. A script
  follows the built program's cards step by step.
- That the old Python module matches by its rule. It's compared with a plain version, through the
  glue, on random models.
- That losing Python's process during a call gives its message and exit code. A script kills the real
  one, and a fake fails at each call in turn.
