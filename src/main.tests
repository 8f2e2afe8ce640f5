// Tests of the command as a whole. Those of one rule are beside the module that applies it.
import server/scenarios { CommandResult, run_command }
import ./command { planned, refusal, winter_table }
import ./made_up
import ./model

test "a mistake in a file is reported, and no plan is printed" with scenarios {
  expect planned("2029-03", winter_table)
    == refusal(1, "easter.txt: this plan needs the date of Easter 2029")
  not_utf8 = [u8(0x96)]
  expect planned("2027-11", not_utf8)
    == refusal(1, "readings.csv: save it again, with UTF-8 as its encoding")
  expect planned("2027-11", not_utf8, "Lent") == refusal(1, `rules.txt, line 1: expected a ":"`)
  scenarios.run(main, autostart: false, () => {
    expect run_command("x 2027-11") == refusal(2, `"x/rules.txt": no such file or folder`)
  })
}

test "a month that isn't on the calendar is refused" with scenarios {
  expect planned(each("", "2027", "2027-13", "1582-12", "9991-01"), winter_table).exit_code == 2
}

test "the example has a plan for every quarter of Year B" with scenarios {
  month = each("2026-12", "2027-03", "2027-06", "2027-09")
  outcome = planned(month)
  expect (outcome.exit_code, outcome.stderr) == (0, "")
  expect not outcome.stdout.contains("have the same priority")
  expect not outcome.stdout.contains("The table has no")
}

test "a made-up chapel's whole plan is what the model prints" (seed: u64) with scenarios {
  chapel = made_up.chapel(seed)
  expected = (CommandResult { stdout: model.printed(chapel) }) catch e { refusal(1, e.message) }

  expect planned(
    "{chapel.month}",
    chapel.readings_file(),
    chapel.rules_file(),
    chapel.easter_file(),
  ) == expected
}
