// Helpers for the tests that run the real main, on a simulated machine.
import server/scenarios { CommandResult, run_command }
import ./helpers { easter_dates, example_readings, example_rules }
import ./main

// Only the services from November 2027 to January 2028 have rows.
pub const winter_table = """
  Year,Sunday,Priority,Title,Epistle,Gospel
  B,Ordinary Time 32,2,,Hebrews 9,Mark 12
  B,Ordinary Time 34,2,Christ the King,,John 18
  B,Advent 2,1,,,Mark 1
  C,Advent 2,3,,,Luke 1
  C,Advent 2,2,,,Luke 3
  C,Advent 2,2,,,Luke 4
  C,Advent 4,2,,,Luke 1
  ABC,Christmas 2,2,,,John 1
  C,Epiphany 2,2,,,John 2
  C,Epiphany 4,2,,,Luke 4
  """

// The example's seasons, without its occasions.
pub const example_seasons = example_rules.cut_text("occasion").0

// Runs the command for the quarter that begins with `month`, on a folder with these three files.
pub fn planned(
  month: Str,
  table_text: [u8] = example_readings,
  rules_text: Str = example_rules,
  easters: Str = easter_dates,
) -> CommandResult {
  files: List<(Str, [u8])> = [
    ("chapel/rules.txt", rules_text),
    ("chapel/easter.txt", easters),
    ("chapel/readings.csv", table_text),
  ]

  var outcome: CommandResult? = none
  scenarios.run(main.main, autostart: false, files: files, () => {
    outcome = run_command("chapel {month}")
  })

  outcome else panic("the scene has run")
}

pub fn refusal(exit_code: u8, message: Str) -> CommandResult {
  CommandResult { exit_code, stderr: "chapel-readings: {message}\n" }
}

const golden = embed "golden/"

pub fn golden_file(name: Str) -> Text {
  (_, contents) = golden.first_where(file => file.0 == name) else panic("there's no {name}")
  contents.utf8_lossy()
}

// Expects all of golden/NAME.txt. The table is golden/NAME.csv, unless another is given.
pub fn expect_golden_plan(
  name: Str,
  month: Str,
  rules_text: Str = example_seasons,
  easters: Str = easter_dates,
  table_text: Text? = none,
) {
  outcome = planned(month, table_text else golden_file("{name}.csv"), rules_text, easters)
  expect outcome == CommandResult { stdout: golden_file("{name}.txt") }
}
