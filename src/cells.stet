// How the columns, blank rows and names of any of the official's CSV files are read.
import unicode
import ./problems { Problem, Problems }
import ./records { Record }

// As it was written, and the key that it's compared by.
pub type Name { pub readonly written: Str, pub readonly key: Text }
  claim @key == key(@written)

pub spec fn is_cell(text: Str, record: Record, column: Size) -> Bool {
  column < record.cells.size and text == unicode.trim(record.cells[column])
}

pub fn is_blank(record: Record) -> Bool {
  claim result == every cell in record.cells { unicode.trim(cell) == "" }

  record.cells.all(cell => unicode.trim(cell).is_empty())
}

// Returns none if the header has no such column.
pub fn column_named(header: Record, name: Str) -> Size? {
  claim if succeeds {
    match result {
      some(column) => column < header.cells.size and key(header.cells[column]) == name
      none => every cell in header.cells { key(cell) != name }
    }
  }

  names = header.cells.map(cell => key(cell))
  if names.count(other => other == name) > 1 {
    fail Problems {
      all: [Problem { line: header.line, message: "two columns have the same name" }],
    }
  }

  names.find_where(other => other == name)
}

pub fn name_in(cell: Str) -> Name {
  from cell

  written = unicode.trim(cell)
  Name { written, key: key(written) }
}

// Ignores case and spacing, so that a slip in typing doesn't split a team in two.
pub fn key(name: Str) -> Text {
  folded = unicode.name_key(unicode.words(visible_part(name)).join(" "))

  // Turkish pairs i with İ and ı with I, and other languages pair i with I, so all four are one.
  folded.replace("i\u{307}", "i").replace("ı", "i")
}

// Leaves out the marks that come along unseen when text is pasted, or files are joined. The tags
// after a black flag stay, since they make it the flag of England or Scotland.
fn visible_part(name: Str) -> Text {
  var visible = "", is_in_flag = false
  for c in name.chars {
    is_in_flag = c == '\u{1f3f4}' or (is_in_flag and c is '\u{e0020}'..='\u{e007e}')
    if is_in_flag or not unicode.is_default_ignorable(c) { visible.push_char(c) }
  }

  visible
}
