// The tests in this folder run the real main on a simulated machine, which this sets up.
import server/scenarios { CommandResult, write_file }
import ../main
import ../samples { sample_rules_text }

pub const header = "team,stone,pin,a,b\n"

// The sample rules, with these lines in place of their drop table.
pub fn rules_with(drop_table: Str) -> Text { sample_rules_text.cut_text("drop").0 + drop_table }

// Each file is named like its parameter, and the draws are draw1, draw2 and so on.
pub fn with_files(
  rules: Str = sample_rules_text,
  stones: Str = "",
  games: Str = "",
  draws: [Text] = [],
  scene: fn(),
) {
  scenarios.run(main.main, autostart: false, () => {
    write_file("rules", rules)
    write_file("stones", stones)
    write_file("games", games)
    for at, draw in draws { write_file("draw{at + 1}", draw) }

    scene()
  })
}

pub fn refused_with(stderr: Str) -> CommandResult { CommandResult { exit_code: 1, stderr } }

pub fn one_problem(message: Str) -> CommandResult {
  refused_with("{message}\ndraw-shot: no ranking, because of 1 problem\n")
}
