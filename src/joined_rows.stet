// Puts the rows of several stones files one after another, each read by its own file's header.
import ./cells { fit_header, width_problems }
import ./problems { Problem, Problems }
import ./records { Table }
import ./rows { Row, rows_of }

// `problems` are those that kept a file from being read in full, or from having a stone. The rows
// that could be read are still there, so that they can be checked too.
pub data Joined { rows: List<Row>, problems: List<Problem> }

pub fn join(tables: [Table]) -> Joined {
  claim result.problems.is_empty()
    == every file in 0..tables.size { is_complete(tables[file], file) }

  // The files are in the order given, each with all of its own rows and no others.
  claim result.rows.sorted((a, b) => a.file < b.file)
  claim every row in result.rows { row.file < tables.size }
  claim if result.problems.is_empty() {
    every file in 0..tables.size {
      rows_of(tables[file].records, file) returns own
        and result.rows.filter(row => row.file == file) == own
    }
  }

  var rows = List<Row>(), problems = List<Problem>()
  for file, table in tables {
    invariant problems.is_empty() == every done in 0..file { is_complete(tables[done], done) }
    invariant every row in rows { row.file < file }
    invariant if problems.is_empty() {
      every done in 0..file {
        rows_of(tables[done].records, done) returns own
          and rows.filter(row => row.file == done) == own
      }
    }

    own = rows_in(table, file) catch e {
      problems.append(e.all)
      continue
    }

    misfits = width_problems(table.records, :stones(file))
    problems.append(misfits)
    if table.broken is some(problem) {
      problems.push(problem)
    } else if own.is_empty() and misfits.is_empty() {
      problems.push(Problem { file: :stones(file), line: none, message: "there are no stones" })
    }

    rows.append(own)
  }

  Joined { rows, problems }
}

// It's valid CSV to its end, with the header and at least one row, and no row is short or long.
spec fn is_complete(table: Table, file: Size) -> Bool {
  table.broken is none
    and fit_header(table.records)
    and rows_of(table.records, file) returns own
    and own.size > 0
}

// If the header itself is broken, that's the problem, and not its missing columns.
fn rows_in(table: Table, file: Size) -> List<Row> {
  claim if is_complete(table, file) { succeeds }
  claim if succeeds { rows_of(table.records, file) returns own and result == own }
  claim if fails problems { problems.all.size > 0 }

  if table.records.is_empty() and table.broken is some(problem) { fail Problems { all: [problem] } }
  rows_of(table.records, file)
}
