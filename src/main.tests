// Runs the whole command on a fake machine. The tests here are of its arguments, and those in
// end_to_end/ have a file for each other subject.

with main

pub const water_lesson = "lesson Water: water -> water\n"

pub fn rebuild(take arguments: List<Text>) -> u8 {
  Env.arguments = arguments
  main()
}

pub fn rebuild_booklet(file: Str, options: [Text] = []) -> u8 {
  Fs.files["kit.txt"] = copy file.bytes
  rebuild(options + ["--booklet", "kit.txt"])
}

// Returns all that a user saw of a run, and clears it for the next.
pub fn seen(exit_code: u8) -> (u8, Text, List<Text>) {
  shown = (exit_code, Stdout.out.utf8_lossy(), Log.lines.map(line => "{line}"))
  Stdout.out.clear()
  Log.lines.clear()
  shown
}

test "START or TARGET beside --booklet is refused" {
  Fs.files["kit.txt"] = copy water_lesson.bytes
  arguments = each("C --booklet kit.txt", "C C --booklet=kit.txt", "--booklet kit.txt C")
  expect rebuild(arguments.words().map(word => "{word}")) == 2 and Stdout.out == ""
  expect Log.lines[0].starts_with("rebuild: --booklet goes in place of START and TARGET")
}

test "without --booklet, there have to be just two sides" {
  (count, word) = each((0, "few"), (1, "few"), (3, "many"))
  expect rebuild(List.filled(count, "water")) == 2
  expect Log.lines == ["rebuild: too {word} arguments for START TARGET: expected 2 (see --help)"]
}

test "a file that's missing or isn't text gives no booklet" {
  Fs.files["picture"] = [0xff]
  name = each("missing.txt", "picture")
  expect rebuild(["--booklet", name]) == 2 and Stdout.out == ""
  expect Log.lines[0].contains(name)
}
