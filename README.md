# rebuild

`rebuild` prints lesson cards for classroom kits of ball-and-stick molecules. A card shows which sticks
to pull and add to turn one set of models into another, in as few moves as the program can find. You
can print one card, or a booklet of cards for your own kit.

The program replaces the cards of an old Python module, legacy/kit_cards.py. It still calls that
module, to check that both sides have the same balls and to compare each new card with the old one.

## Building it
You need Stet, Python 3.11 or later and a C compiler. Run this command, and all those below, in the
project's top folder:

    $ stet build

That writes the program to tmp/main. If you move it, keep the folder tmp/main.foreign beside it.

## Printing a card
A lesson has two *sides*. Give the molecules that you start with, and then the target:

    $ tmp/main "acetic acid + ethanol" "ethyl acetate + water"
    acetic acid + ethanol -> ethyl acetate + water

    Balls: 4 C, 10 H, 3 O
    Sticks: 16

    Start with these, and label the balls:
      acetic acid (C2H4O2): C1-C2 C1-H1 C1-H2 C1-H3 C2=O1 C2-O2 O2-H4
      ethanol (C2H6O): C3-C4 C3-H5 C3-H6 C3-H7 C4-O3 C4-H8 C4-H9 O3-H10

    Steps for ethyl acetate:
      1. Pull a stick between C2 and O2.
      2. Pull a stick between O3 and H10.
      3. Add a stick between C2 and O3.

    Steps for water:
      4. Add a stick between O2 and H10.

    You now have:
      ethyl acetate (C4H8O2): C3-C4 C3-H5 C3-H6 C3-H7 C4-O3 C4-H8 C4-H9 O3-C2
        C2=O1 C2-C1 C1-H1 C1-H2 C1-H3
      water (H2O): O2-H4 O2-H10

    Moves: 4, which is 8 fewer than the old card's 12.
    No card can take fewer moves.
    This card is for rebuilding models. It doesn't show how a real reaction goes.

A *move* is pulling or adding one stick, so a double bond takes two moves to break. The two sides must
have the same balls, but their sticks may differ. The "Sticks:" line then says how many more you need
for the rebuild, or how many are left over.

The steps finish one molecule before they start the next, in the order of "You now have". Each step is
under the first molecule that it touches. If a molecule would run out of sticks, it also takes the
next pulls of later molecules, as few as will do.

### Writing the two sides
Put `+` between molecules, and a count before any of them. A molecule is a common name from
src/catalog.stet, or is written in SMILES, a notation that spells out atoms and bonds and leaves most
hydrogens unwritten. Here `O=O` is oxygen and `O=C=O` is carbon dioxide:

    $ tmp/main "methane + 2 O=O" "O=C=O + 2 water"

SMILES may have `-`, `=` and `#` bonds, branches, ring digits, and atoms in brackets such as `[H]`,
`[Na]` or `[CH2]`. An atom in brackets gets no unwritten hydrogens, so carbon monoxide is `[C]=O`.
Charges, stereo marks and lower-case aromatic atoms are refused.

A side may have 100000 balls at most, hydrogens included. Every Unicode space (category Zs), such as a
no-break space, is read and printed as a plain space, here and in a booklet's file. The usual kit has
these balls:

| Holes | Balls |
|-|-|
| 1 | H, F, Cl, Br, I, Na, K |
| 2 | O, Mg, Ca |
| 4 | C, N |
| 5 | P |
| 6 | S |

### Formulas aren't read
`H2O` is refused, and `CO` is read as the SMILES for methanol. The card shows each molecule's formula
for you to check. If the sides have different balls, the message gives the formula of each molecule
that was written in SMILES.

SMILES that has only letters, writes no element twice and gets unwritten hydrogens may have been meant
as a formula. Each such text gets one warning on standard error, such as
`rebuild: CO was read as CH4O`, and the card is still printed. So `C`, `CO` and `Cl` are warned of, but
not `CCO`, `C=O`, `ICl`, `[C]` or a name. The rule can't know what you meant. It warns of `CO` even if
you did mean methanol, and says nothing if you write `C=O` for carbon monoxide or `OCO` for carbon
dioxide, though both get hydrogens. Input that's refused gets no warnings.

## Printing a booklet
Describe your kit and your lessons in a file. Save this one as kit.txt:

    # Lines come in any order.
    holes: O 3, Fe 2
    box: 6 C, 12 H, 1 Fe, 6 O, 1 S, 24 sticks
    molecule lactic acid: CC(O)C(=O)O
    lesson Sour milk: glucose -> 2 lactic acid
    lesson Iron and sulfur: [Fe] + [S] -> [Fe]=S

The booklet has a card for each lesson. It ends with a summary, which gives the smallest box that's
enough for every lesson, and lists any lessons whose search stopped early:

    $ tmp/main --booklet kit.txt > booklet.txt
    $ tail -n 3 booklet.txt
    Lessons: 2
    Moves: 16, against 20 on the old cards.
    Smallest box: 6 C, 12 H, 1 Fe, 6 O, 1 S, 24 sticks

The file has four kinds of line:
- `lesson` gives a title and two sides. There must be at least one.
- `molecule` names some SMILES, and may replace a built-in name. A name may begin with a digit, as in
  `3 2-propanol`. It can't be given twice, have `+` or `>`, or read as SMILES or as a count and a
  molecule, like `CO` or `2 butane`.
- `holes` gives an element 1 to 6 holes in place of the table's, and may come once. Al, Cu, Fe, Si and
  Zn can be built, in brackets, only if it lists them.
- `box` counts your balls and sticks, and may come once. What's unlisted counts as 0, and each lesson
  has the whole box.

A name or a title runs to the first colon. Each `lesson` or `molecule` line gets its own warnings, as
in `rebuild: line 2: C was read as CH4`.

The whole file is checked before anything is searched or printed. Every line that has a mistake is
reported. If there are none, every lesson whose sides have different balls or that doesn't fit the box
is reported.

## How a short card is found
The program searches the ways to match the start's balls with the target's atoms, by a branch and bound
that skips interchangeable atoms. Most classroom rebuilds, such as burning sucrose or splitting a fat
with water, finish in a fraction of a second with the fewest moves. A harder one, such as making
biodiesel, may stop after a few seconds. The program then prints the best card so far, and says that
there may be a shorter one.

`--effort` is 100 by default, and a larger one searches longer. In a booklet it applies to each lesson.

    $ tmp/main --effort 500 "glucose" "2 ethanol + 2 carbon dioxide"

To save memory, no effort searches more than 10000 balls of one element that has two or more holes.

### Repeated lessons
If the counts on both sides have a common divisor, the *single lesson* gets a card too, at the same
effort. It has each count divided by the greatest such divisor, k. A molecule with no count has the
count 1. If k copies of that card take fewer moves than the card for the whole, the copies are printed.
So "60 glucose" to "30 sucrose + 30 water" takes 30 times 8 moves. Copies of a shortest card needn't be
the shortest, so they say that the search stopped early, unless they have no moves.

### Spare molecules
*Spares* are molecules that both sides have, as many as the side with fewer has. Molecules match if
they have the same atoms in the same order, with the same bonds. So ethanol matches `CCO`, but not
`OCC`. On each side the last ones are the spares, paired in order.

The *rest* is the lesson without them, and it gets a card too, at the same effort. If that's shorter
than both the card for the whole and any copies, the whole lesson is printed with its moves, and the
spares are left untouched. So "61 glucose" to "30 sucrose + 30 water + glucose" also takes 240 moves.
A shorter card might use a spare's balls, so this one says that the search stopped early, unless it
has no moves. Each of these searches has the whole effort, so a hard lesson takes longer with spares.

## Exit codes
| Code | Meaning |
|-|-|
| 0 | The card or the booklet was printed. |
| 1 | A lesson's sides have different balls, or it doesn't fit the box. |
| 2 | The arguments or the file have a mistake, the file can't be read, or a side is too large. |
| 3 | The old module gave a wrong answer or none, or the output can't be written. |

After exit code 3, a booklet's earlier cards may have been printed, but it has no summary.

If the old module's process is lost during a call, the last message says "the old module gave no
answer", after the runtime's own report. Two losses are beyond the program's reach, since the runtime
ends it. Losing Python's process as it first starts gives exit code 2, and losing the runtime's helper
process that starts Python can give 101.

## What's proved
`stet prove` proves the statements below for every input, whatever Python returns. They begin once each
side has been read and laid out as named molecules of balls and sticks, and they don't say that a run
never panics.

These hold for the moves of every card, whether it's new, old or made from a smaller lesson's:
- Making them gives exactly the target's bonds, and none pulls a stick that isn't there.
- After every move, each ball has no more sticks than it has holes, by the program's table or the
  booklet's `holes`.
- After every move, no more sticks are in use than the larger of the start and the target has.
- Putting them in order neither adds nor loses a move. The molecules come in the target's order, each
  with its pulls before its adds. A step is under the first molecule that it touches, except that a
  pull may be under an earlier one that ends with all of those sticks in use.
- Once a molecule's steps are done, it has exactly its bonds, and no later step touches its balls.
- The new card has no more moves than the old one. That one is made from Python's own matching, and
  has no move that another undoes. The Python glue is sent every ball and stick of the two sides.

These hold for a card's text, before its title and molecules are indented and wrapped:
- It's for the two sides that were asked for, and its steps are the card's moves, numbered in order.
  The first step of each molecule, and no other, has a heading with that molecule's name.
- Each ball's label has its element's symbol, and no two labels are alike.
- It lists exactly the start's bonds, and under "You now have" exactly the target's, between the
  balls that the steps leave them on.
- Its "Sticks:" line gives the start's sticks, and how many more or fewer the target has.
- The two move counts are those of the new card and the old one.
- It only says "No card can take fewer moves" if it has no moves, or its search reported that it
  ran to the end.

These hold for large and repeated lessons, and those with spares:
- No side with more than 100000 balls is ever laid out, whatever its counts are.
- k is the greatest number that divides every count, and the single lesson has each count divided by it.
- Copies or the rest's moves are only printed if they're fewer than those of the card for the whole
  lesson. The card then says that the search stopped early, unless it has no moves. The old card is
  always the whole lesson's.

These hold when a single card's balls are checked:
- Sides with different balls get no card, and sides with the same balls are never told they differ.
- The message names every element that differs and no other, with its true count on each side.
- If both sides can be read and aren't too large, no call to Python breaks off and its answers are
  right, sides with different balls get that message, and others get a card unless it can't be written.

These hold for a booklet, given the holes, the box and the lessons as they were read:
- Nothing is searched or printed unless every lesson has the same balls on both sides and fits the
  box.
- What's said above of a card's moves and text, of copies and of spares holds for each page that's made.
- Each card is made from its own lesson's two sides, the effort and Python's answers, and from no other
  lesson.
- At no step does a card need more balls or sticks than the box has, or more holes than your balls.
- The smallest box is enough for every card, and with a ball or a stick fewer it isn't.
- Once the printing has begun, it only fails after a failed write, a wrong answer from Python or a call
  to it that breaks off, and no summary follows.

## What's checked on every run
It's proved that no card can be made without these checks, but not that they always pass.
- Python's check of the balls gives the right answer, and its matching pairs each ball with one atom of
  its own element and leaves none out. If not, the program says that the old module is wrong.
- The search's matching pairs the balls in the same way, or the program panics.
- So does the matching for a card of copies or with spares put back, and that card takes exactly k
  times the single lesson's moves or exactly the rest's, or the program panics. It's proved from this
  that no lesson takes more than k times the single lesson's moves, or more than the rest's.

## What's only tested
`stet test --scripts` tests the statements below, which aren't proved.

These are about reading the input:
- Each side is read as the molecules that you wrote. Random molecules are read back from their SMILES.
  Each name's bonds are compared with a structure that's written by hand in test/textbook.py, so a new
  name needs one.
- A side is refused for its size just if it's too large, and with the right message.
- Every Unicode space is read as a plain one, and just the SMILES described above is warned of.
- The program's table of holes is the one above.
- A booklet's file is read as described, and every line with a mistake and every refused lesson gets
  the right message and exit code.

These are about finding a card:
- A search that runs to the end finds the shortest card. It's compared with trying every matching, on
  small random and symmetric models. So are each of its two stages, its proposals, its limit and the
  atoms that it skips.
- The search runs to the end on classroom rebuilds, including fats with any three common tails, and it
  stops before its table of costs is too large.
- Each copy has its own share of the molecules, and is rebuilt as the single lesson is.
- The spares, their pairs and the rest are those that a plain version finds.
- A molecule's pulls and its adds are in a plain version's order, and the pulls that it takes early are
  the next ones.
- The old Python module matches by its rule. It's compared with a plain version, through the glue, on
  random models.

These are about what's printed:
- A card's title, its line for balls, its formulas and the wording of its last line are right, and so
  are its indenting and wrapping. A molecule that's shown as one ball has no others. A script follows
  the built program's cards step by step.
- The message about different balls reaches standard error, with the right formulas after it.
- A good file gets its booklet, with every page printed whole, once and in order. The summary's counts
  are right, and the smallest box is written out as it was found.
- A booklet's card is the one that the command prints alone, whatever the holes and the other lessons
  are.
- A booklet that breaks off, or a run that loses Python's process during a call, ends with the right
  message and exit code. A script kills the real process, and a fake fails at each call in turn.

Memory was only measured by hand. The largest sides take up to 125 MB at the usual effort, and the
largest table of costs takes 400 MB more. A booklet lays out one lesson at a time, so 120 lessons of
about 100000 balls took 96 MB.

## Finding your way in the code
Each file in src/ begins by saying what it's for. main.stet chooses between card_command.stet and
booklet_command.stet, and a lesson then passes through these modules:
1. terms.stet reads each side, and side.stet lays out its balls.
2. lesson.stet chooses the card, with the help of old_module.stet, search.stet, repeats.stet and
   spares.stet.
3. steps.stet puts the moves in order, sheet.stet words the card, and layout.stet writes it out.

A module's tests are beside it, and the slow, plain versions that they share are in src/plain.tests.
The tests of the whole command are in src/end_to_end/, with a file for each subject. The cards and
booklets that they expect are in src/end_to_end/pinned/. The scripts in test/ run the built program.
