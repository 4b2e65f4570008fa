// Each cell is x, apart from one that's a stray quote.
fn line_with_quote(width: Size, column: Size) -> Text {
  List.filled_by(width, at => if at == column { "\"" } else { "x" }).join(",")
}

test "stray quotes never join two lines that could each be a stone" {
  header = "h{",h".repeat(each(4..8))}"
  line_end = each("\n", "\r\n", "\r", "\n\n")
  var lines = List<Text>()
  for width in 3..=8 {
    for column in 0..width { lines.push(line_with_quote(width, column)) }
  }

  for first in lines {
    for second in lines {
      // With no comma between the quotes, it's just how a note of two lines is written.
      if first.ends_with("\"") and second.starts_with("\"") { continue }

      text = "{header}\n{first}{line_end}{second}\n"
      expect (text, read_table(text).broken?.line else 0) == (text, 2)
    }
  }
}

test "a note of two lines with no comma may be in any column" {
  row = line_with_quote(7, each(0..7)).replace("\"", "\"late\nredone\"")
  table = read_table("h,h,h,h,h,h,h\n{row}\n")
  expect table.broken is none and table.records.size == 2
}
