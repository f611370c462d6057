// Reads a booklet's file, and finds every line that has a mistake.
import ./formula_advice
import ./kit { Element, HoleCount, Holes, Model }
import ./names { Names }
import ./side { Side }
import ./smiles
import ./spaces
import ./stock { Stock }
import ./terms { Term, ball_count, max_balls }

pub data Booklet { holes: Holes, box: Stock?, entries: List<Entry>, warnings: List<Text> }

// A lesson as it's written. Its sides are only laid out when they're asked for, so that many
// lessons with large counts don't use up the memory.
pub type Entry {
  pub readonly line: Size,
  pub readonly title: Text,
  start_terms: List<Term>,
  target_terms: List<Term>,
}
  claim ball_count(@start_terms) <= max_balls and ball_count(@target_terms) <= max_balls

pub fn Entry.start(self, holes: Holes) -> Side { Side.of(@start_terms, holes) }

pub fn Entry.target(self, holes: Holes) -> Side { Side.of(@target_terms, holes) }

pub fn Booklet.smallest_box(self) -> Stock {
  // A box fits every lesson just if it has all of this one's parts.
  claim every box: Stock {
    box.covers(result) == every entry in @entries {
      box.fits(entry.start(@holes).model, entry.target(@holes).model)
    }
  }

  stock.smallest_box(
    @entries.map(entry => stock.needed(entry.start(@holes).model, entry.target(@holes).model))
  )
}

pub data BadFile { messages: List<Text> }

table Keyword | label: Str? {
  holes       | none
  box         | none
  molecule    | "name"
  lesson      | "title"
}

// As in "KEYWORD LABEL: VALUE".
type Line { number: Size, keyword: Keyword, label: Str, value: Str }

type Mistake { message: Text }

type Mistakes { by_line: Map<Size, Text> = Map() }

// A line is reported once, for its first mistake.
fn Mistakes.add(edit self, line: Size, message: Str) {
  if not @by_line.has(line) { @by_line[line] = message }
}

pub fn about_line(line: Size, message: Str) -> Text { "line {line}: {message}" }

// Lines come in any order, so each kind is read after those that it depends on.
pub fn parse(text: Str) -> Booklet {
  var mistakes = Mistakes {}
  plain_text = spaces.made_plain(text)
  lines = read_lines(plain_text, edit mistakes)
  holes = read_holes(lines.filter(line => line.keyword == :holes), edit mistakes)
  box = read_box(lines.filter(line => line.keyword == :box), edit mistakes)
  molecules = lines.filter(line => line.keyword == :molecule)
  names = read_names(molecules, holes, edit mistakes)

  lessons = lines.filter(line => line.keyword == :lesson)
  var entries = List<Entry>()
  for line in lessons {
    entries.push(parse_entry(line, holes, names)) catch e { mistakes.add(line.number, e.message) }
  }

  var messages =
    mistakes.by_line.keys().sorted().map(line => about_line(line, mistakes.by_line[line]))
  if lessons.is_empty() { messages.push("the file has no lesson") }
  if not messages.is_empty() { fail BadFile { messages } }
  Booklet { holes, box, entries, warnings: line_warnings(molecules, names, entries) }
}

// They're in the order of the lines.
fn line_warnings(molecules: [Line], names: Names, entries: [Entry]) -> List<Text> {
  var found = List<(Size, Text)>()
  for line in molecules {
    named = names.find(line.label) else panic("each molecule's line has added its name")
    if formula_advice.molecule_warning(line.value, named.model) is some(warning) {
      found.push((line.number, warning))
    }
  }

  for entry in entries {
    for warning in formula_advice.lesson_warnings(entry.start_terms, entry.target_terms) {
      found.push((entry.line, warning))
    }
  }

  found.sort_by_int(((line, _)) => line)
  found.map(((line, warning)) => about_line(line, warning))
}

fn read_lines(text: Str, edit mistakes: Mistakes) -> List<Line> {
  var lines = List<Line>()
  for at, line in text.lines() {
    if line.is_blank() or line.trim().starts_with("#") { continue }
    lines.push(parse_line(at + 1, line.trim())) catch e { mistakes.add(at + 1, e.message) }
  }

  lines
}

fn parse_line(number: Size, text: Str) -> Line {
  (head, value) = text.cut(':')
  keyword = Keyword.from_name(head.words().first() else "") else fail Mistake {
    message: "a line has to begin with one of: {Keyword.all.map(each => each.name).join(", ")}",
  }

  rest = value else fail Mistake { message: "the line has no colon" }
  label = head[keyword.name.size..].trim()
  if keyword.label is some(noun) and label.is_empty() {
    fail Mistake { message: "a {keyword.name} needs a {noun} before the colon" }
  }

  if keyword.label is none and not label.is_empty() {
    fail Mistake { message: "expected a colon right after {keyword.name}" }
  }

  Line { number, keyword, label, value: rest.trim() }
}

fn read_holes(lines: [Line], edit mistakes: Mistakes) -> Holes {
  var holes = Holes(), listed = Set<Element>()
  for at, line in lines {
    if at > 0 { mistakes.add(line.number, "the holes are given twice") }
    for item in line.value.split(',') {
      add_holes(edit holes, edit listed, item.trim()) catch e {
        mistakes.add(line.number, e.message)

        // No other line is blamed for holes that this item may have been meant to give.
        for element in mentioned_in(item) { holes.set(element, kit.max_holes) }
      }
    }
  }

  holes
}

fn add_holes(edit holes: Holes, edit listed: Set<Element>, item: Str) {
  [symbol, digits] = item.words().list() else fail Mistake {
    message: "expected an element and its holes, as in \"O 3\", but found \"{item}\"",
  }

  element = parse_element(symbol)
  count = parse_hole_count(digits)
    else fail Mistake { message: "{symbol} has to have 1 to {kit.max_holes} holes" }
  if not listed.add(element) { fail Mistake { message: "{symbol} is listed twice" } }
  holes.set(element, count)
}

fn parse_hole_count(digits: Str) -> HoleCount? { HoleCount.of(try digits.parse_digits(10)) }

fn parse_element(symbol: Str) -> Element {
  Element.all.first_where(element => element.symbol == symbol)
    else fail Mistake { message: "no ball has the symbol \"{symbol}\"" }
}

fn mentioned_in(item: Str) -> List<Element> {
  words = item.bytes.chunks_by(byte => byte.is_letter())
  Element.all.filter(element => words.any(word => word.equals_no_case_ascii(element.symbol)))
}

fn read_box(lines: [Line], edit mistakes: Mistakes) -> Stock? {
  first = try lines.first()
  for line in lines[1..] { mistakes.add(line.number, "the box is given twice") }
  parse_box(first.value) catch e {
    mistakes.add(first.number, e.message)
    none
  }
}

fn parse_box(text: Str) -> Stock {
  var box = Stock(), listed = Set<Text>()
  for item in text.split(',') {
    [digits, part] = item.words().list() else fail bad_box_item(item)

    // A count that's too large to hold is still more than any lesson needs.
    count = digits.bytes.parse_size_clamped() else fail bad_box_item(item)
    if not listed.add(part) { fail Mistake { message: "{part} is listed twice" } }
    if part == "sticks" { box.sticks = count } else { box.balls.set(parse_element(part), count) }
  }

  box
}

fn bad_box_item(item: Str) -> Mistake {
  Mistake {
    message: "expected a count such as \"6 C\" or \"24 sticks\", but found \"{item.trim()}\"",
  }
}

fn read_names(lines: [Line], holes: Holes, edit mistakes: Mistakes) -> Names {
  var names = Names()
  for line in lines {
    if names.has(line.label) {
      mistakes.add(line.number, "the name \"{line.label}\" is given twice")
      continue
    }

    model = smiles.parse(line.value, holes) catch e {
      mistakes.add(line.number, "\"{line.value}\" isn't usable SMILES: {e.message()}.")
      stand_in()
    }

    names.add(line.label, model)
  }

  for line in lines {
    if name_problem(line.label, names) is some(problem) {
      mistakes.add(line.number, "the name \"{line.label}\" {problem}")
    }
  }

  names
}

// A name whose SMILES is wrong stands for one ball. There'll be no booklet, but the lessons that
// use the name are then only reported for mistakes of their own.
fn stand_in() -> Model {
  Model.of([:carbon], []) catch _ { panic("it has no sticks") }
}

fn name_problem(name: Str, names: Names) -> Str? {
  if name.has('+') or name.has('>') { return "can't have + or >" }
  if smiles.is_smiles(name) { return "reads as SMILES" }
  if terms.is_count_and_molecule(name, names) { return "reads as a count and a molecule" }
  none
}

fn parse_entry(line: Line, holes: Holes, names: Names) -> Entry {
  [start, target] = line.value.split_text("->").list()
    else fail Mistake { message: "expected two sides with -> between them" }

  Entry {
    line: line.number,
    title: line.label,
    start_terms: parse_side("start", start, holes, names),
    target_terms: parse_side("target", target, holes, names),
  }
}

fn parse_side(which: Str, text: Str, holes: Holes, names: Names) -> List<Term> {
  terms.parse(text, holes, names) catch e {
    fail Mistake { message: "in the {which}, {e.message()}" }
  }
}
