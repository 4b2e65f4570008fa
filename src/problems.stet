// Mistakes in the official's files. A reader finds all that it can, so that one run shows them all.

// What's wrong with the line that's being read.
pub data Mistake { message: Text }

// One of the files on the command line. A stones file has its position among the stones files.
pub type Source = rules | stones(position: Size) | games

// The order in which the files are checked.
fn Source.order(self) -> Int {
  match self {
    :rules => -1
    :stones(position) => position
    :games => Int.max_value()
  }
}

// `line` is none if the problem is with the file as a whole.
pub data Problem { file: Source, line: Size?, message: Text }
pub data Problems { all: List<Problem> }

pub fn whole_file(file: Source, message: Str) -> Problems {
  Problems { all: [Problem { file, line: none, message }] }
}

pub fn by_file_and_line(problems: [Problem]) -> Problems {
  Problems { all: problems.sorted_by(problem => (problem.file.order(), problem.line else 0)) }
}

// As they were given on the command line.
pub data FileNames { rules: Text, stones: List<Text>, games: Text? }

fn FileNames.name_of(self, file: Source) -> Str {
  match file {
    :rules => @rules
    :stones(position) => @stones[position]
    :games => @games else panic("only a file that was given can have a problem")
  }
}

pub fn Problems.describe(self, names: FileNames) -> List<Text> {
  @all.map(problem => problem.describe(names.name_of(problem.file)))
}

fn Problem.describe(self, name: Str) -> Text {
  if @line is some(line) { "{name}:{line}: {@message}" } else { "{name}: {@message}" }
}
