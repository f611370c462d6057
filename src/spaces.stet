// Evens out the spaces in what a user wrote.
import unicode

// Pasted text may have no-break spaces and others that look just like a plain one. Each reader
// calls this first, since `trim` and `words` only know ASCII.
pub fn made_plain(text: Str) -> Text {
  unicode.split_where(text, char => unicode.category(char) == :space_separator).join(" ")
}

pub fn single_spaced(text: Str) -> Text { text.words().list().join(" ") }
