test "each space becomes one plain space, and nothing else changes" {
  expect made_plain("\u{a0}a \u{3000}é\u{202f}") == " a  é "

  others = "\t\r\n\u{85}\u{200b}\u{2028}\u{feff}"
  expect made_plain(others) == others
}
