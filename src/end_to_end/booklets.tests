// Booklets that are printed, and those that are refused.
import random
import ../main { rebuild, rebuild_booklet }
import ../old_module { OldModule }
import ../plain
import ./pinned

with main

test "a whole booklet, with my names and my box" {
  expect rebuild_booklet(pinned.kit("starter_kit")) == 0
  expect Stdout.out == pinned.output("starter_kit")
}

test "a booklet with my own holes and metals" {
  expect rebuild_booklet(pinned.kit("metals")) == 0
  expect Stdout.out == pinned.output("metals")
}

test "a booklet lists the lessons that stopped early, at the effort that was given" {
  expect rebuild_booklet(pinned.kit("stopped_early"), ["--effort", "0"]) == 0
  expect Stdout.out == pinned.output("stopped_early")
}

test "a booklet's headings have my names" {
  expect rebuild_booklet(pinned.kit("zinc_and_peroxide")) == 0
  expect Stdout.out == pinned.output("zinc_and_peroxide")
}

test "a booklet has the cards that the command prints alone, and a box that only just fits" {
  var rng = random.new(each(0..60)), file = "", pages = List<Text>()
  options: List<Text> = ["--effort", "{rng.below(2)}"]
  for number in 1..=1 + rng.below(3) {
    (from, to) = plain.random_single_lesson(edit rng)
    times = 1 + rng.below(3)
    (start, target) =
      (plain.written(plain.repeated(from, times)), plain.written(plain.repeated(to, times)))
    expect rebuild(options + [start, target]) == 0
    file.add("lesson Any: {start} -> {target}\n")
    pages.push("Lesson {number}: Any\n\n{Stdout.out.utf8_lossy()}\n")
    Stdout.out.clear()
  }

  file.add("holes: H {1 + rng.below(6)}, Na {1 + rng.below(6)}, O {2 + rng.below(5)}, N 3, C 6\n")
  expect rebuild_booklet(file, options) == 0

  printed = Stdout.out.utf8_lossy()
  box = (printed.cut_text("Smallest box: ").1 else panic("no box is given")).trim()
  expect printed.starts_with(pages.join("") + "Lessons: ")
  expect rebuild_booklet("{file}box: {box}", options) == 0
  Stdout.out.clear()
  items = box.split_text(", ").map(item => "{item}")
  for at, item in items {
    (digits, some(part)) = item.cut(' ') else panic("an item has two words")
    count = digits.to_int() else panic("an item begins with its count")
    var fewer = copy items
    fewer[at] = "{count - 1} {part}"
    expect rebuild_booklet("{file}box: {fewer.join(", ")}", options) == 1 and Stdout.out == ""
    expect Log.lines.last()?.ends_with(": needs {item} and the box has {count - 1}") == true
  }
}

test "the box needs the sticks that a rebuild adds" {
  file = """
    box: 2 H, 2 Cl, 1 Zn, 2 sticks
    holes: Zn 2

    lesson Zinc in acid: [Zn] + 2 hydrogen chloride -> Cl[Zn]Cl + hydrogen

    """
  expect rebuild_booklet(file) == 1 and Stdout.out == ""
  expect Log.lines.any(line => line.contains("line 4: needs 3 sticks and the box has 2"))
  expect OldModule.match_atoms never called
}

test "a lesson that doesn't fit lists each shortage" {
  file = """
    box: 2 C, 6 H, 4 O, 12 sticks
    molecule soot: C
    lesson Burning soot: soot + oxygen -> carbon dioxide
    lesson Making ammonia: nitrogen + 3 hydrogen -> 2 ammonia
    lesson Burning ethanol: ethanol + 3 oxygen -> 2 carbon dioxide + 3 water

    """
  expect rebuild_booklet(file) == 1 and Stdout.out == ""
  expect Log.lines.any(
    line => line.contains(
      "line 5: needs 7 O and the box has 4, and needs 14 sticks and the box has 12"
    )
  )
  expect OldModule.match_atoms never called
}

test "a mistake in the file comes before different balls" {
  file = """
    lesson Burning sulfur: [S] + oxygen -> O=S=O
    lesson Not balanced: methane -> water
    # My sulfur has only two holes.
    holes: S 2

    """
  expect rebuild_booklet(file) == 2 and Stdout.out == ""
  expect Log.lines.any(line => line.contains("line 1:"))
  expect OldModule.match_atoms never called
}

test "a name that reads as SMILES gives no booklet" {
  file = """
    molecule rust: O=[Fe]O[Fe]=O

    molecule CO: [C]=O
    lesson Water: 2 hydrogen + oxygen -> 2 water

    """
  expect rebuild_booklet(file) == 2 and Stdout.out == ""
  expect Log.lines.any(line => line.contains("line 3:"))
  expect OldModule.match_atoms never called
}

test "a wrong item of the holes doesn't excuse its element if a later one is right" {
  expect rebuild_booklet("holes: O 9, O 1\nlesson Same: water -> water\n") == 2 and Stdout.out == ""
  expect Log.lines[1].starts_with("rebuild: line 2: in the start, \"water\" can't be built")
}
