test "text that fits stays on one line" {
  expect Style.title.wrap("CR-39 (CR-A, CR-T)", 300.0) == ["CR-39 (CR-A, CR-T)"]
}

test "a line is broken after a space, or inside a word that's too long" {
  expect Style.title.wrap("CR-39 (CR-A, CR-T)", 170.0) == ["CR-39 (CR-A, ", "CR-T)"]
  expect Style.title.wrap("WWWWWWW", 60.0) == ["WWW", "WWW", "W"]
}

test "an accent stays with its letter" {
  expect Style.title.wrap("WWe\u{301}", 60.0) == ["WW", "e\u{301}"]
}

test "wrapping loses nothing, and only a single letter can be too wide" (text: Text, style: Style) {
  lines = style.wrap(text, 100.0)
  expect lines.join("") == text
  expect lines.all(line => style.width(line) < 100.001 or unicode.grapheme_count(line) == 1)
}
