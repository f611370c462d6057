// The whole cards and booklets that tests compare the program's output with, byte for byte.

const outputs = embed "pinned/"
const kits = embed "kits/"

pub fn output(name: Str) -> Text { text_of(name, outputs) }

// Returns the file that the booklet of the same name is printed from.
pub fn kit(name: Str) -> Text { text_of(name, kits) }

fn text_of(name: Str, folder: [(Str, [u8])]) -> Text {
  (_, bytes) = folder.first_where(((file, _)) => file == "{name}.txt") else panic("no {name}.txt")
  bytes.utf8() else panic("{name}.txt isn't UTF-8")
}
