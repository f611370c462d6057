# Notes

## Open questions about the spec
- **May a very large lesson stop early at any effort?** Searching 100000 carbons would take 40 GB,
  which breaks rule 9. So the search doesn't begin if a side has more than 10000 balls of one
  element that has two or more holes. That can only change a card if `--effort` is above 4000.

## Rules that must always hold
1. If I follow a card, I end with exactly the target's bonds, and I'm never told to pull a stick
   that isn't there.
2. Every ball stands for one atom of the target, of its own element, and no atom is left out.
3. No step has me put more sticks in a ball than it has holes.
4. The new card never takes more moves than the old one.
5. If the two sides don't use the same balls, I'm told which differ, and I get no card.
6. A card only says that no shorter one exists if that's so.
7. A card never claims to show how the real reaction happens.
8. If k is the greatest number that divides every count, my lesson never takes more than k times the
   moves of the single lesson, which has each count divided by k. Rules 1 to 7 hold for a card of
   copies too.
9. No count that I can type makes the program run out of memory.

## Other rules that a user would notice
- A molecule is a common name or plain SMILES.
- A move is pulling or adding one stick, so a double bond takes two moves to break.
- A ball has the holes that the table in README.md gives it.
- The parts check covers the balls. A rebuild may leave sticks over or need spare ones, and the card
  says so.
- A benzene ring is built with its double bonds where they're written. So "salicylic acid" to
  `OC1=C(C(=O)O)C=CC=C1` takes 4 moves, and "No card can take fewer moves" is about the rings as
  they're written.
- Every pull comes before any add.
- A model may have empty holes. A molecule that needs more holes than its balls have is refused, so
  carbon monoxide is built with a double bond.
- A card is about which balls are joined. It doesn't tell mirror images, or cis and trans, apart.
- Balls are numbered within their element in the order written. Each molecule's unwritten hydrogens
  come after its written atoms.
- Glucose and fructose are built as rings of six and five atoms. In aspirin and salicylic acid, the
  two ring carbons that carry groups are joined by one stick.
- Names ignore case and extra spaces. SMILES is case-sensitive.
- A molecule that can't be read is called an unknown name if it has a word that can't be atoms, and
  the names are then listed. Otherwise the message says what's wrong with it as SMILES.
- `CO`, `NO` and `C` are good SMILES, for methanol, hydroxylamine and methane. The message about
  different balls gives each SMILES text's formula once, in the order written, the start's first. So
  `CO` and `OC` both get one. If both sides have only names, it gives just the counts.
- The same arguments always give the same card.
- The old card's moves depend on the order that the molecules and their atoms are written in.
- On a card of copies, the first copy has the first share of each term's molecules on each side, the
  second copy the second share, and so on. The old card is still the old module's for the whole.
- With thousands of molecules the search may stop before it has begun, and the card may be the old
  one.
- A side's size is checked once all its molecules are read, and before the parts check. The start is
  read first.
