// Each cell is x, apart from one that's a stray quote.
fn line_with_quote(width: Size, column: Size) -> Text {
  List.filled_by(width, at => if at == column { "\"" } else { "x" }).join(",")
}

test "stray quotes never join two lines that could each be a stone" {
  header = "h{",h".repeat(each(4..8))}"
  line_end = each("\n", "\r\n", "\r", "\n\n")
  var lines = List<Text>()
  for width in 3..=8 {
    for column in 0..width { lines.push(line_with_quote(width, column)) }
  }

  for first in lines {
    for second in lines {
      text = "{header}\n{first}{line_end}{second}\n"
      expect (text, read_table(text, :games).broken?.line else 0) == (text, 2)
    }
  }
}

// Every text of this size that's made of the characters that matter to a CSV.
fn texts_of_size(size: Int) -> List<Text> {
  if size <= 0 { return [""] }
  texts_of_size(size - 1).flat_map(start => ["x", ",", "\"", "\n", "\r"].map(end => start + end))
}

test "in any text that's accepted, each line that isn't empty is exactly one record" {
  header = each("", "h,h\n")
  for body in texts_of_size(each(0..=7)) {
    text = header + body
    table = read_table(text, :games)
    if table.broken is not none { continue }

    var by_line = List<Record>()
    for index, line in text.lines() {
      if line == "" { continue }
      rows = csv.rows(line, ',') catch _ { panic("each line is a row by itself") }
      by_line.push(Record { line: index + 1, cells: rows[0] })
    }

    expect (text, table.records) == (text, by_line)
  }
}

test "a line break is refused in any column of any row, on the line where the row starts" {
  cell = "\"late{each("\n", "\r\n", "\r")}redone\""
  row = line_with_quote(7, each(0..7)).replace("\"", cell)
  (above, line) = each(("", 1), ("h,h,h,h,h,h,h\n\n", 3), ("h,h\nx,x\n", 3))
  expect read_table("{above}{row}\n", :games).broken == line_break(:games, line)
}

test "a stray quote is reported on its own line, though a later note's quote closes it" {
  expect read_table("h,h\nx,\"\nx,x\nx,\"late\"\n", :games).broken == line_break(:games, 2)
}

test "other invalid CSV keeps its own message" {
  (row, message) = each(
    ("x,\"\nx,x", "a quote isn't closed"),
    ("x,5\"", "an unquoted cell contains a quote"),
    ("x,x\rx,x", "a CR isn't followed by an LF"),
  )

  expect read_table("h,h\n{row}\n", :games).broken == Problem { file: :games, line: 2, message }
}
