// Which spellings of a team, a stone, a game, a pool or a heading are the same name.
import unicode

// As it was written, and the key that it's compared by.
pub type Name { pub readonly written: Str, pub readonly key: Text }
  claim @key == key(@written)

pub fn name_in(cell: Str) -> Name {
  from cell

  written = unicode.trim(cell)
  Name { written, key: key(written) }
}

// Ignores case, spacing, width and the kind of apostrophe, so that a slip in typing doesn't split a
// team in two.
pub fn key(name: Str) -> Text {
  folded = unicode.name_key(unicode.words(visible_part(name)).join(" "))

  // Turkish pairs i with İ and ı with I, and other languages pair i with I, so all four are one.
  folded.replace("i\u{307}", "i").replace("ı", "i")
}

// Leaves out the marks that come along unseen when text is pasted, or files are joined. The tags
// after a black flag stay, up to the one that ends them, since they make it the flag of England or
// Scotland.
fn visible_part(name: Str) -> Text {
  var visible = "", is_in_flag = false
  for c in name.chars {
    if is_in_flag and c is '\u{e0020}'..='\u{e007e}' {
      visible.push_char(c)
    } else if not is_invisible(c) {
      visible.push_char(plain_form(c))
      is_in_flag = c == '\u{1f3f4}'
    } else if c == '\u{e007f}' {
      is_in_flag = false
    }
  }

  visible
}

fn is_invisible(c: Char) -> Bool {
  match c {
    '\u{0}'..='\u{1f}' | '\u{7f}'..='\u{9f}' => not c.is_space()  // the control characters
    '\u{fffc}' | '\u{2800}' => true  // a pasted object's placeholder, and blank braille
    else => unicode.is_default_ignorable(c)
  }
}

// Unicode's own compatibility forms would go too far, and make ² a 2.
fn plain_form(c: Char) -> Char {
  match c {
    '‘' | '’' => '\''
    '\u{ff01}'..='\u{ff5e}' => Char(u8(Int(c) - 0xfee0))  // the full-width forms of ! to ~
    else => c
  }
}
