# Notes

## Rules that must always hold
Every card keeps these, whether it's printed alone or in a booklet, and even if it's made of copies or
leaves spares untouched:

1. If I follow a card, I end with exactly the target's bonds, and I'm never told to pull a stick
   that isn't there.
2. Every ball stands for one atom of the target, of its own element, and no atom is left out.
3. No step has me put more sticks in a ball than it has holes.
4. The sticks on a card's "Sticks:" line, with any "more for the rebuild", are enough at every step.
5. Putting a card's steps in order never changes which moves it has.
6. Once a molecule's steps are done, it has exactly its bonds, and no later step touches its balls.
7. The new card never takes more moves than the old one.
8. If k is the greatest number that divides every count, my lesson never takes more than k times the
   moves of the single lesson, which has each count divided by k.
9. A lesson never takes more moves than it does without its spares.
10. A card only says that no shorter one exists if that's so.
11. A card never claims to show how the real reaction happens.

Every run keeps these:

12. If the two sides don't use the same balls, I'm told which differ, and I get no card.
13. No count that I can type makes the program run out of memory.
14. The search doesn't begin, at any effort, if a side has more than 10000 balls of one element that
    has two or more holes. That goes by the table's holes, unless the table lacks the element or the
    lesson puts more sticks than that in one of its balls. The single lesson and the rest each go by
    their own sides.

Every booklet also keeps these:

15. Every card can be followed to its end with only my box's balls and sticks, and my balls' holes.
16. The smallest box fits every lesson, and with one ball or stick fewer it doesn't.
17. A lesson's card never depends on the other lessons, and wherever the command could print the
    lesson alone, it's that card, whatever my holes and box are.
18. A booklet only breaks off after a failed write, or if the old module gives a wrong answer or none.
    It then has no summary, and the exit code is 3. This doesn't cover killing the program or its
    runtime's helper process (see README.md).

## Other rules that a user would notice
Molecules:
- Names ignore case and extra spaces. SMILES is case-sensitive.
- A model may have empty holes. A molecule that needs more holes than its balls have is refused, so
  carbon monoxide is built with a double bond.
- Glucose and fructose are built as rings of six and five atoms. In aspirin and salicylic acid, the
  two ring carbons that carry groups are joined by one stick.
- A benzene ring is built with its double bonds where they're written. So "salicylic acid" to
  `OC1=C(C(=O)O)C=CC=C1` takes 4 moves, and "No card can take fewer moves" is about the rings as
  they're written.

Cards:
- The same arguments always give the same card.
- A card is about which balls are joined. It doesn't tell mirror images, or cis and trans, apart.
- Balls are numbered within their element in the order written. Each molecule's unwritten hydrogens
  come after its written atoms.
- A molecule's pulls, and then its adds, are each in the order that the start's balls are written in.
  Pulls that it takes early, to free sticks, come between the two.
- A molecule's heading isn't wrapped.
- The old card's moves depend on the order that the molecules and their atoms are written in.
- With thousands of molecules the search may stop before it has begun, and the card may be the old
  one.

Copies and spares:
- On a card of copies, the first copy has the first share of each term's molecules on each side, the
  second copy the second share, and so on.
- Copies are of the card that the single lesson gets, which may leave its own spares untouched. The
  untouched molecules are then the last of each copy.
- The rest keeps its terms as they're written, with smaller counts. Terms that match aren't merged.

Messages:
- A molecule that can't be read is called an unknown name if it has a word that can't be atoms, and
  the built-in names are then listed. Otherwise the message says what's wrong with it as SMILES.
- A side's size is checked once all its molecules are read, and before the parts check. The start is
  read first.
- The message about different balls gives each SMILES text's formula once, in the order written, the
  start's first. So `CO` and `OC` both get one.
- A single card's warnings come once it has been found, just before it's printed. A text that's on both
  sides gets one.
- An exception in the old module counts as no answer. If its process is lost between two calls, a new
  one is started and the run goes on.

A booklet's file:
- The file is UTF-8, and may have a byte-order mark and CR LF. A comment may be indented, but can't
  follow something else on its line.
- `holes`, `box`, `molecule`, `lesson`, `sticks` and the elements' symbols are case-sensitive.
- `holes` and `box` list one item or more, each with a space between its two words. The box may have
  any count from 0 up, and a metal that `holes` doesn't list. With no `box`, every lesson fits.
- Holes never change a molecule's hydrogens, or whether a text is SMILES. So `C#O` and `[Fe]` can't
  be names, even if my balls can't build them.
- SMILES wins over a name in another case. With molecules named `co` and `2 no`, `CO` is methanol and
  `2 NO` is two hydroxylamines.
- A count takes all the digits at the start, so `32-propanol` isn't three of `2-propanol`.

A booklet's messages and pages:
- Messages are in the order of the lines, and a line gets one, for its first mistake. Of two lines
  that clash, the later has the mistake.
- A line isn't blamed for using a name whose SMILES is wrong.
- If an item in `holes` is wrong, the other lines are checked as if each element in it had 6 holes,
  unless a later item for that element is right. So a lesson with water isn't blamed after
  `holes: O 9` or `holes: O 1, O 9`, but it is after `holes: O 9, O 1`.
- A built-in molecule that needs more holes is a mistake on each line that uses it.
- A lesson whose sides have different balls isn't also compared with the box.
- Shortages are in the order of the elements, with the sticks last.
- All the warnings come before the first card. A `molecule` line gets its warning even if no lesson
  uses the name, and a lesson gets none for using it.
- A lesson's heading and the summary's lines aren't wrapped.
