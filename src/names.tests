fn chars_with(property: Str) -> List<Char> {
  ranges = unicode.property_ranges(property) else panic("Unicode has that property")
  var chars = List<Char>()
  for range in ranges.chunks(2) {
    for code in range[0]..=range[1] {
      if Char.of(u32(code)) is some(c) { chars.push(c) }  // A surrogate isn't a character.
    }
  }

  chars
}

fn invisible_chars() -> List<Char> {
  controls = chars_with("Any").filter(c => unicode.category(c).label == "Cc" and not c.is_space())
  chars_with("Default_Ignorable_Code_Point") + controls + ['\u{fffc}', '\u{2800}']
}

test "no invisible character changes a name" {
  for mark in invisible_chars() {
    expect key("{mark}Team {mark} A{mark}\u{30a}re{mark}") == key("Team Åre")
    expect key("{mark}") == ""
  }
}

const england = "\u{1f3f4}\u{e0067}\u{e0062}\u{e0065}\u{e006e}\u{e0067}\u{e007f}"
const scotland = "\u{1f3f4}\u{e0067}\u{e0062}\u{e0073}\u{e0063}\u{e0074}\u{e007f}"

test "the flags of England and Scotland differ, though only in invisible tags" {
  expect key("Men {england}") != key("Men {scotland}")
  expect key("{england} Men\u{e0067}") == key("{england} Men")
  expect key("{england}\u{e0067}") == key(england)
  expect key("\u{1f3f4}A\u{e0067}") == key("\u{1f3f4}A")
}

test "no invisible character but a tag changes a flag, wherever it's put" {
  for mark in invisible_chars().filter(c => c is not '\u{e0020}'..='\u{e007f}') {
    for (at, _) in unicode.char_indices(england) {
      expect (mark, key("{england[..at]}{mark}{england[at..]}")) == (mark, key(england))
    }
  }
}

test "each full-width form is its ASCII character, and takes an accent like it" {
  for wide in chars_with("Any").filter(c => c is '\u{ff01}'..='\u{ff5e}') {
    for name in ["{wide}", "x{wide}\u{307}y"] { expect key(name) == key(unicode.nfkc(name)) }
  }
}

test "an apostrophe is the same however it's typed, and still counts" {
  expect key("O{each("'", "‘", "’", "＇")}Neil") == key("O'Neil")
  expect key("O{each("", " ", "`", "´", "ʼ", "′", "‚", "\"")}Neil") != key("O'Neil")
}

test "every other character counts, and only its case is ignored" {
  invisible = Set.of(invisible_chars())
  for c in chars_with("Any") {
    if invisible.has(c) or c is '‘' | '’' | 'ı' | 'İ' | '\u{ff01}'..='\u{ff5e}' { continue }
    expect key("1{c}2") == if c.is_space() { "1 2" } else { unicode.name_key("1{c}2") }
  }
}

test "every letter is the same in each of its cases" {
  for letter in chars_with("Cased") {
    name = "{letter}"
    for other in [unicode.upper(name), unicode.lower(name), unicode.lower_simple(name)] {
      expect key(other) == key(name)
    }
  }
}

test "an accent still tells two names apart" {
  expect key(each("Åre", "Äre")) != key("Are")
  expect key(each("Ígor", "Ïgor")) != key("Igor")
  expect key("Żory") != key("Zory")
}
