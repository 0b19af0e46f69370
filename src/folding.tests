import unicode

test "every character is one token in each of its cases and encodings" {
  var split = List<Char>()
  for code in 0..=0x10ffff {
    char = Char.of(u32(code)) else continue
    text = "{char}"
    spellings = [
      unicode.nfc(text),
      unicode.nfd(text),
      "{unicode.upper_char(char)}",
      "{unicode.lower_char(char)}",
    ]

    if spellings.any(other => other != text and fold_words([text, other]).size > 1) {
      split.push(char)
    }
  }

  expect split.size == 0
}
