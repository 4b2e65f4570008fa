fn chars_with(property: Str) -> List<Char> {
  ranges = unicode.property_ranges(property) else panic("Unicode has that property")
  var chars = List<Char>()
  for range in ranges.chunks(2) {
    for code in range[0]..=range[1] {
      chars.push(Char.of(u32(code)) else panic("it's a character"))
    }
  }

  chars
}

test "no character that Unicode calls invisible changes a name" {
  for mark in chars_with("Default_Ignorable_Code_Point") {
    expect key("{mark}Team {mark} A{mark}\u{30a}re{mark}") == key("Team Åre")
    expect key("{mark}") == ""
  }
}

test "the flags of England and Scotland differ, though only in invisible tags" {
  england = "\u{1f3f4}\u{e0067}\u{e0062}\u{e0065}\u{e006e}\u{e0067}\u{e007f}"
  scotland = "\u{1f3f4}\u{e0067}\u{e0062}\u{e0073}\u{e0063}\u{e0074}\u{e007f}"
  expect key("Men {england}") != key("Men {scotland}")
  expect key("{england} Men\u{e0067}") == key("{england} Men")
}

test "every letter is the same in each of its cases" {
  for letter in chars_with("Cased") {
    name = "{letter}"
    for other in [unicode.upper(name), unicode.lower(name), unicode.lower_simple(name)] {
      expect key(other) == key(name)
    }
  }
}

test "an accent still tells two names apart" {
  expect key(each("Åre", "Äre")) != key("Are")
  expect key(each("Ígor", "Ïgor")) != key("Igor")
  expect key("Żory") != key("Zory")
}
