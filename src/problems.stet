// Mistakes in the official's files. A reader finds all that it can, so that one run shows them all.

// What's wrong with the line that's being read.
pub data Mistake { message: Text }

// `line` is none if the problem is with the file as a whole.
pub data Problem { line: Size?, message: Text }
pub data Problems { all: List<Problem> }

pub fn Problem.describe(self, file: Str) -> Text {
  if @line is some(line) { "{file}:{line}: {@message}" } else { "{file}: {@message}" }
}

pub fn Problems.describe(self, file: Str) -> List<Text> {
  @all.map(problem => problem.describe(file))
}

pub fn whole_file(message: Str) -> Problems { Problems { all: [Problem { line: none, message }] } }

// A problem of one of several files. `file` is its position among them.
pub data FileProblem { file: Size, problem: Problem }
pub data FileProblems { all: List<FileProblem> }

pub fn FileProblems.describe(self, names: [Text]) -> List<Text> {
  @all.map(found => found.problem.describe(names[found.file]))
}
