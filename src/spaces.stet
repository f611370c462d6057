// Pasted text may have no-break spaces and others that look just like a plain one.
import unicode

// The readers call this first, since `trim` and `words` only know ASCII.
pub fn made_plain(text: Str) -> Text {
  unicode.split_where(text, char => unicode.category(char) == :space_separator).join(" ")
}
