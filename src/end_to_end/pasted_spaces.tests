// Every Unicode space acts as a plain one.
import random
import ../main { rebuild, rebuild_booklet, seen }
import ./pinned

with main

test "my name replaces a built-in one, even if it's pasted with a no-break space" {
  file = """
    holes: O 3
    molecule carbon\u{a0}monoxide: [C]#[O]
    lesson Burning: 2 carbon monoxide + oxygen -> 2 carbon dioxide

    """
  expect rebuild_booklet(file) == 0
  expect Stdout.out == pinned.output("own_carbon_monoxide")
}

test "a no-break space doesn't hide that a name reads as SMILES" {
  expect rebuild_booklet("molecule CO\u{a0}: [C]=O\nlesson Same: CO -> CO\n") == 2
  expect Stdout.out == "" and Log.lines == ["rebuild: line 1: the name \"CO\" reads as SMILES"]
}

test "START and TARGET may have pasted spaces" {
  expect rebuild(["2\u{202f}hydrogen\u{a0}peroxide", "2 water\u{2009}+\u{2009}oxygen"]) == 0
  expect Stdout.out == pinned.output("peroxide_to_water")
}

// These are all of Unicode's category Zs.
const every_space = " \u{a0}\u{1680}\u{2000}\u{2001}\u{2002}\u{2003}\u{2004}\u{2005}\u{2006}"
  + "\u{2007}\u{2008}\u{2009}\u{200a}\u{202f}\u{205f}\u{3000}"

fn with_any_spaces(text: Str, edit rng: random.Rng) -> Text {
  choices = every_space.char_list()
  var pasted = ""
  for char in text.chars {
    pasted.push_char(if char == ' ' { choices[rng.below(choices.size)] } else { char })
  }

  pasted
}

test "any space in START or TARGET gives the card or the message that a plain one does" {
  var rng = random.new(each(0..30))
  (start, exit_code) =
    each((" 2  carbon  monoxide + O=O ", 0), ("2 CO ", 1), ("wood gas", 2), (" ", 2))
  target = " 2 carbon dioxide "
  typed = seen(rebuild([start, target]))
  expect typed.0 == exit_code
  expect seen(rebuild([with_any_spaces(start, edit rng), with_any_spaces(target, edit rng)]))
    == typed
}

test "any space in a file gives the booklet or the messages that a plain one does" {
  var rng = random.new(each(0..30))
  (last_line, exit_code) = each(
    (" lesson  Wood  gas : 2 wood  gas + O=O -> 2 CO ", 0),
    ("lesson Too large: 3 wood gas -> 3 methane", 1),
    ("molecule Wood gas: C", 2),
    ("molecule 2 butane : C", 2),
    ("lesson  : C -> C", 2),
  )
  file = [
    " # My kit",
    "  ",
    " holes : O 3 , Fe 2 ",
    "box: 2 C, 8 H, 2 O, 10 sticks",
    "molecule wood  gas : C ",
    last_line,
  ].join("\n")
  typed = seen(rebuild_booklet(file))
  expect typed.0 == exit_code
  expect seen(rebuild_booklet(with_any_spaces(file, edit rng))) == typed
}
