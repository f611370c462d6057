// Writes a card out for the classroom.
import unicode/wrapping
import ./sheet { Instruction, Sheet }

const card_width = 78.0

const disclaimer = "This card is for rebuilding models. It doesn't show how a real reaction goes."

pub fn text(sheet: Sheet) -> Text {
  // Each part of the sheet is printed once, under its own heading, and nothing else is.
  spec heading = wrapped(sheet.title, "") + [""] + sheet.parts
  spec start = ["", "Start with these, and label the balls:"] + indented(sheet.start)
  spec steps = numbered(sheet.steps)
  spec finish = ["", "You now have:"] + indented(sheet.finish)
  spec remarks = ["", sheet.comparison, sheet.certainty, disclaimer]
  claim result == (heading + start + steps + finish + remarks).join("\n") + "\n"

  lines = wrapped(sheet.title, "")
    + [""]
    + sheet.parts
    + ["", "Start with these, and label the balls:"]
    + indented(sheet.start)
    + numbered(sheet.steps)
    + ["", "You now have:"]
    + indented(sheet.finish)
    + ["", sheet.comparison, sheet.certainty, disclaimer]
  lines.join("\n") + "\n"
}

pub fn booklet_page(number: Int, title: Str, sheet: Sheet) -> Text {
  claim result
    == "Lesson ".bytes + signed_decimal(number) + ": " + title + "\n\n" + text(sheet) + "\n"

  "Lesson {number}: {title}\n\n{text(sheet)}\n"
}

// Returns each step's line, which follows a blank line and a heading if it begins a molecule.
fn numbered(steps: [Instruction]) -> List<Text> {
  claim if steps.is_empty() {
    result == ["", "There's no stick to move."]
  } else {
    result.size == steps.size
  }

  claim every at, step in steps {
    result[at].ends_with(signed_decimal(at + 1) + ". " + step.text)
      and if step.begins is some(name) {
        result[at].starts_with("\nSteps for ".bytes + name + ":\n  ")
      } else {
        result[at].starts_with("  ")
      }
  }

  if steps.is_empty() { return ["", "There's no stick to move."] }

  var lines = List<Text>()
  number_width = "{steps.size}".size
  for at, step in steps {
    heading = if step.begins is some(name) { "\nSteps for {name}:\n" } else { "" }
    number = "{at + 1}".pad_start(number_width)
    lines.push("{heading}  {number}. {step.text}")
  }

  lines
}

fn indented(entries: [Text]) -> List<Text> { entries.flat_map(entry => wrapped(entry, "  ")) }

// Lines after the first are indented further.
fn wrapped(line: Str, indent: Str) -> List<Text> {
  hanging = "{indent}  "
  var lines = List<Text>()
  for piece in wrapping.at_spaces(
    line,
    card_width - F64(hanging.size),
    part => F64(part.char_count()),
  ) {
    lines.push("{if lines.is_empty() { indent } else { hanging }}{piece}")
  }

  lines
}
