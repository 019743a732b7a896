test "both encodings of an accent name the same person" {
  expect parse_name("E\u{301}owyn") == parse_name("\u{c9}owyn")
}

test quoted {
  "Al"           => `"Al"`
  `Al "the Old"` => `"Al ""the Old"""`
}
