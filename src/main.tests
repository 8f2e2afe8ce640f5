// These tests run the real main on a simulated machine.
import server/scenarios { run_command }

fn with_tool(scene: fn()) { scenarios.run(main, autostart: false, scene) }

test "the quarter's Sundays are listed" with scenarios {
  with_tool(() => {
    lines = run_command("2027-03").stdout
    expect lines.starts_with("2027-03-07\n2027-03-14 (no service)\n")
    expect lines.ends_with("2027-05-30\n")
  })
}

test "a month that isn't on the calendar is refused" with scenarios {
  with_tool(() => {
    expect run_command(each("", "2027", "2027-13", "1582-12", "9991-01")).exit_code == 2
  })
}
