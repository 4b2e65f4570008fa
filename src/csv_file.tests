const format = Format {
  required: ["x", "y"],
  optional: ["z"],
  plural: "points",
  cites_header_line: true,
}

fn problems_in(text: Str) -> List<Text> {
  read(text, format, :games).problems.map(problem => "{problem.line else 0}: {problem.message}")
}

test "a row that isn't blank is either kept or reported" {
  text = "Y,x\n1,2\n , ,\n3\n4,5\n6,7,8\n9\"\n0,0\n"
  expect read(text, format, :games).records.map(record => record.line) == [2, 5]
  expect problems_in(text) == [
    "4: this row has 1 cell, but the header has 2",
    "6: this row has 3 cells, but the header has 2",
    "7: an unquoted cell contains a quote",
  ]
}

test "a header's only problem is that of the first column that's missing or repeated" {
  missing = "2: the first row has to name the columns x,y"
  repeated = "2: two columns have the same name"
  (header, problem) =
    each(("y,y", missing), ("x,z,z", missing), ("x,x", repeated), ("z,x,y,z", repeated))

  expect problems_in("\n{header}\n1\n2\"\n") == [problem]
}

test "a file is said to have no rows only if nothing else is wrong" {
  expect problems_in("x,y\n,\n") == ["0: there are no points"]
  expect problems_in(each("", "x\"", "x\n", "x,y\n1\n", "x,y\n1\"\n")).size == 1
}
