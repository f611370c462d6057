# Reviews

## 2027-01-07, at 39ff4fd
No bug found.

### What was tried, on the built program
- About 19000 random lessons in booklets, with random holes, metals, rings, empty holes, counts and
  efforts. A separate script followed each card, and checked its bonds, its holes and its sticks
  against the smallest box. Each unrepeated card that was called the shortest was compared with an
  exhaustive search.
- 600 rebuilds among the built-in names and 100 fats, in both directions. Every search ran to its
  end, and the two directions agreed.
- About 180 large lessons: polymers, large rings, deep branches, sides of 100000 balls and one more,
  and the largest table of costs. None took 3 seconds or 400 MB. A booklet of 20000 lessons took 7
  seconds.
- Odd SMILES, formulas, counts and names, such as `2CO`, `22-propanol`, `P4` and `Äther`. Files with
  CR LF, CR alone, a byte-order mark, bad UTF-8 or nothing at all. A file reached through a link or a
  pipe, a booklet piped into the program, and a full or closed output.

### For the owner to decide
These are all as README.md or NOTES.md describes them, but could hurt a user.

1. **A pupil who takes the sticks that a card lists can run out.** `2 [H] + oxygen` to
   `hydrogen + 2 [O]` says "Sticks: 2, with 1 left over at the end", and step 1 needs a third. Nothing
   on the card warns of it. A booklet's card does the same if another lesson makes the smallest box
   larger. This is the second open question in NOTES.md.
2. **A booklet can leave the ticket's order when the box has sticks to spare.** With that lesson alone
   and `box: 2 H, 2 O, 50 sticks`, "Steps for hydrogen:" begins by pulling O1 from O2. Adding a lesson
   with more sticks, such as `methane -> methane`, moves that pull back under `[O]`. This is the first
   open question.
3. **One spare molecule can make a card much longer, even in a lesson of classroom size.** Each of
   these cards does say that the search stopped early.
   - `7 glucose` to `3 sucrose + 3 water + glucose` takes 32 moves, where 24 will do. With 61 glucose
     it takes 950, where 240 will do.
   - `30 glucose + 31 fructose` to `31 fructose + 30 glucose` takes 480 moves, though the sides are
     the same. `--effort 1000` finds the card with none.

Too slight to count: NOTES.md says that no line is blamed for an element whose item in `holes` is
wrong, but after `holes: O 9, O 1` a lesson with water is reported too. The file is refused either way.

## 2027-01-07, at 721ec1d
No bug found. This review looked where the one above didn't.

### What was tried, on the built program
- 6000 cards with a known way to rebuild them, of up to 210 balls, which is too many for an exhaustive
  search. Each took real molecules, such as cholesterol, ATP, cubane or coronene, moved up to five
  sticks, and wrote both sides in a random order of atoms. Every card could be followed. None that was
  called the shortest was beaten by the known way, the other direction or another order of atoms.
  Four stopped early and said so. The worst, with three coronenes, took 58 moves where 4 will do.
- The README's booklet, cut short at each byte and with 4000 random slips of typing. Each got a
  booklet or a message, and never both or a panic. Names such as `H2O`, `H₂O`, `2H-pyran`,
  `1,3-butadiene` and `2`, titles that look like other lines, odd file names and very long messages.
- The call to Python: with another kit_cards.py in the working folder or on PYTHONPATH, with no
  environment, through a link to the program, and in 16 runs at once. Each got its card.
- A booklet whose file is replaced partway, or that's paused for 70 seconds, interrupted or killed.
  A reader that waits 40 seconds. Large rings and chains at efforts up to 10000, which took 12 seconds
  at most.

### For the owner to decide
1. **A textbook equation can balance as SMILES, and get a card for other molecules.** `2 C + oxygen`
   to `2 CO` rebuilds methane into methanol, with 8 hydrogens and 8 moves. Burning carbon takes no
   hydrogens and 6 moves. `C + water` to `CO + hydrogen` goes the same way. README.md says that
   formulas aren't read, but "CO was read as CH4O" is only printed when the balls differ. Here the
   title and "Steps for CO:" look right, and the teacher has to notice "CO (CH4O)" or the hydrogens.
2. **A no-break space, as in pasted text, can leave a `molecule` line unused with no warning.** No
   rule says whether it counts as a space. Below, `_` stands for one (U+00A0).
   - After `holes: O 3` and `molecule carbon_monoxide: [C]#[O]`, the lesson
     `2 carbon monoxide + oxygen -> 2 carbon dioxide` gets the built-in double bond and 6 moves. With
     a plain space, it gets the teacher's triple bond and 8.
   - `molecule CO_: [C]=O` is accepted, and the lessons' `CO` is still methanol. With a plain space,
     the name is refused. Yet `molecule water_: OO` does replace `water`.
3. **If Python's process is killed during a call, a booklet breaks off with a panic and exit code
   101.** It has no summary. Rule 14 in NOTES.md only foresees a wrong answer or a failed write, with
   exit code 3. It was killed by hand, during `4000 glucose -> 4000 fructose`. No input caused this.

Too far from real use to count: 4000 molecules, each a sulfur with a different six neighbors, take 42
seconds even with `--effort 0`. 100000 of a molecule whose name has 5000 letters take 2.3 GB.
