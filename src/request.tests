test "a size is one side or two" {
  expect GridSize.read("15") == GridSize { width: 15, height: 15 }
  expect GridSize.read("2x25") == GridSize { width: 2, height: 25 }
  expect GridSize.read(each("", "1", "26", "15x", "x15", "15x26", "-5", "5x5x5")) is none
}

test "a word count is one number or a range" {
  expect WordRange.read("76") == WordRange { fewest: 76, most: 76 }
  expect WordRange.read("72-78") == WordRange { fewest: 72, most: 78 }
  expect WordRange.read(each("", "78-72", "-78", "72-", "1-99999999999999999999")) is none
}

test "a limit on black squares is one whole number, however large" {
  expect BlackLimit.read("0")?.most == 0 and BlackLimit.read("38")?.most == 38
  expect BlackLimit.read("9".repeat(30))?.most == Size.largest()
  expect BlackLimit.read(each("", "-1", "+1", "36-38", "38.0", "1e2", " 38", "many")) is none
}

test "an answer keeps only its letters and digits, in capitals" {
  expect Answer.read("Rock 'n' roll!")?.text() == "ROCKNROLL"
  expect Answer.read("R2-D2")?.length() == 4
  expect Answer.read(each("café", "cafe\u{301}"))?.text() == "CAFÉ"
  expect Answer.read("πρωτεΐνη")?.text() == "ΠΡΩΤΕΪΝΗ"
  expect Answer.read(each("", "?!", "red\u{1b}[31m")) is none
}

test "an answer with a symbol is refused, since it would be another answer without it" {
  expect Answer.read(each("C++ code", "$100 bill", "I ♥ NY", "pizza🍕", "Ⓐ-list")) is none
}

test "a character is dropped just if it's a space, an apostrophe, or punctuation that isn't a sign" {
  set_time_limit(120s)
  ranges = unicode.category_ranges("P") else panic("P is a category")
  punctuation = ranges.chunks(2).map(range => (range[0], range[1]))
  for code in u32(0)..0x11_00_00 {
    c = Char.of(code) else continue
    is_dropped = Answer.read("1{c}2")?.text() == "12"
    is_punctuation =
      code is 0x2bb | 0x2bc or punctuation.any(((first, last)) => first <= code <= last)
    is_sign = is_punctuation and "&%#@§¶‰\u{66a}".contains(unicode.nfkc("{c}"))
    expect (c, is_dropped) == (c, c.is_space() or is_punctuation and not is_sign)
  }
}

test "an answer reads the same whichever apostrophe it's typed with" (before: Text, after: Text) {
  apostrophe = each("\u{2018}", "\u{2019}", "\u{2bb}", "\u{2bc}")
  expect Answer.read(before + apostrophe + after) == Answer.read(before + "'" + after)
}

test "a letter whose capital is two letters takes two squares" {
  (typed, printed) =
    each(("Straße", "STRASSE"), ("\u{fb01}ne print", "FINEPRINT"), ("ŉ", "\u{2bc}N"))
  expect Answer.read(typed)?.text() == printed
}
