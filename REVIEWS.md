# Reviews

## 2027-01-07, at 39ff4fd
No bug found.

### What was tried, on the built program
- About 19000 random lessons in booklets, with random holes, metals, rings, empty holes, counts and
  efforts. A separate script followed each card, and checked its bonds, its holes and its sticks
  against the smallest box. Each unrepeated card that was called the shortest was compared with an
  exhaustive search.
- 600 rebuilds among the built-in names and 100 fats, in both directions. Every search ran to its
  end, and the two directions agreed.
- About 180 large lessons: polymers, large rings, deep branches, sides of 100000 balls and one more,
  and the largest table of costs. None took 3 seconds or 400 MB. A booklet of 20000 lessons took 7
  seconds.
- Odd SMILES, formulas, counts and names, such as `2CO`, `22-propanol`, `P4` and `Äther`. Files with
  CR LF, CR alone, a byte-order mark, bad UTF-8 or nothing at all. A file reached through a link or a
  pipe, a booklet piped into the program, and a full or closed output.

### For the owner to decide
These are all as README.md or NOTES.md describes them, but could hurt a user.

1. **A pupil who takes the sticks that a card lists can run out.** `2 [H] + oxygen` to
   `hydrogen + 2 [O]` says "Sticks: 2, with 1 left over at the end", and step 1 needs a third. Nothing
   on the card warns of it. A booklet's card does the same if another lesson makes the smallest box
   larger. This is the second open question in NOTES.md.
2. **A booklet can leave the ticket's order when the box has sticks to spare.** With that lesson alone
   and `box: 2 H, 2 O, 50 sticks`, "Steps for hydrogen:" begins by pulling O1 from O2. Adding a lesson
   with more sticks, such as `methane -> methane`, moves that pull back under `[O]`. This is the first
   open question.
3. **One spare molecule can make a card much longer, even in a lesson of classroom size.** Each of
   these cards does say that the search stopped early.
   - `7 glucose` to `3 sucrose + 3 water + glucose` takes 32 moves, where 24 will do. With 61 glucose
     it takes 950, where 240 will do.
   - `30 glucose + 31 fructose` to `31 fructose + 30 glucose` takes 480 moves, though the sides are
     the same. `--effort 1000` finds the card with none.

Too slight to count: NOTES.md says that no line is blamed for an element whose item in `holes` is
wrong, but after `holes: O 9, O 1` a lesson with water is reported too. The file is refused either way.
