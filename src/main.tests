// These tests run the real main on a simulated machine.
import server/scenarios { CommandResult, run_command }
import ./command {
  example_seasons, expect_golden_plan, golden_file, planned, refusal, winter_table,
}
import ./command {
  example_seasons, expect_golden_plan, golden_file, planned, refusal, winter_table,
}
import ./helpers { example_readings, example_rules }
import ./made_up
import ./model

test "what is missed is listed by its reason, in the quarter where it would have come"
    with scenarios {
  more = "C,Advent 3,2,,,Luke 3\nC,Christmas 3,2,,,Matthew 2\nC,Epiphany 9,2,,,Luke 7"
  expected = """
    MISSED BECAUSE THE CHAPEL WAS CLOSED
    12 Dec  Advent 3
              Gospel  Luke 3

    LOST TO A SHORT SEASON
            Christmas 3
              Gospel  Matthew 2

    GAVE WAY TO A HIGHER PRIORITY
     5 Dec  Advent 2
              Gospel  Luke 1
     5 Dec  Advent 2
              Gospel  Luke 4

    """

  expect planned("2027-11", "{winter_table}\n{more}").stdout.contains(expected)

  expect planned("2027-11", winter_table).stdout.contains("SHORT SEASON\n        None.\n")
}

test "a missed part is noted where it's missed, and at the service that could take it"
    with scenarios {
  marked = winter_table.replace("Hebrews 9", "Hebrews 9 @Hebrews")
  autumn = """
    B,Ordinary Time 23,2,,,Mark 7
    B,Ordinary Time 25,2,,,Mark 9
    B,Ordinary Time 26,2,,Mark 12 @Mark,
    B,Ordinary Time 27,2,,,Mark 10
    B,Ordinary Time 29,2,,,Mark 10
    B,Ordinary Time 30,2,,Hebrews 7 @Hebrews,
    B,Ordinary Time 31,2,,,Mark 11
    B,Ordinary Time 33,2,,Hebrews 10 @Hebrews,
    """

  noted = """
    MISSED PARTS OF CONTINUING PASSAGES
            Hebrews 7 (closed on 24 Oct)
              Could be read on 7 Nov 2027, before Hebrews 9
            Hebrews 10 (closed on 14 Nov)
              Could be read on 7 Nov 2027, after Hebrews 9
            Mark 12 (closed on 26 Sep)
              Is read on 7 Nov 2027, as appointed

    """

  offered = """
            Gospel   Mark 12
            Could add Hebrews 7, before Hebrews 9
            Could add Hebrews 10, after Hebrews 9

    14 Nov
    """

  expect planned("2027-09", "{marked}\n{autumn}").stdout.ends_with(noted)

  // This plan doesn't have October, but still offers what October missed.
  later = planned("2027-11", "{marked}\n{autumn}").stdout
  expect later.contains(offered)
  expect not later.contains("closed on 24 Oct")
}

test "a mistake in a file is reported, and no plan is printed" with scenarios {
  expect planned("2029-03", winter_table)
    == refusal(1, "easter.txt: this plan needs the date of Easter 2029")
  not_utf8 = [u8(0x96)]
  expect planned("2027-11", not_utf8)
    == refusal(1, "readings.csv: save it again, with UTF-8 as its encoding")
  expect planned("2027-11", not_utf8, "Lent") == refusal(1, `rules.txt, line 1: expected a ":"`)
  scenarios.run(main, autostart: false, () => {
    expect run_command("x 2027-11") == refusal(2, `"x/rules.txt": no such file or folder`)
  })
}

test "a month that isn't on the calendar is refused" with scenarios {
  expect planned("{each("", "2027", "2027-13", "1582-12", "9991-01")}", winter_table).exit_code == 2
}

test "a control character in the table doesn't reach the terminal" with scenarios {
  table_text = winter_table.replace("Christ the King", "\u{1b}[2J")
  expect planned("2027-11", table_text).stdout.contains("(\u{fffd}[2J)")
}

test "the example has a plan for every quarter of Year B" with scenarios {
  month = each("2026-12", "2027-03", "2027-06", "2027-09")
  outcome = planned("{month}")
  expect (outcome.exit_code, outcome.stderr) == (0, "")
  expect not outcome.stdout.contains("have the same priority")
  expect not outcome.stdout.contains("The table has no")
}

test "a quarter that spans Advent lists what both years missed, with every reading" with scenarios {
  more = "B,Ordinary Time 33,2,,Hebrews 10,Mark 13 @Mark\nC,Advent 1,2,,Romans 13,Luke 21 @Luke"
  closed = """
    MISSED BECAUSE THE CHAPEL WAS CLOSED
    14 Nov  Ordinary Time 33
              Epistle  Hebrews 10
              Gospel   Mark 13
    28 Nov  Advent 1
              Epistle  Romans 13
              Gospel   Luke 21

    LOST
    """

  parts = """
    MISSED PARTS OF CONTINUING PASSAGES
            Mark 13 (closed on 14 Nov)
              Could be read on 21 Nov 2027, on its own
            Luke 21 (closed on 28 Nov)
              Could be read on 5 Dec 2027, on its own

    """

  printed = planned("2027-11", "{winter_table}\n{more}").stdout
  expect printed.contains(closed)
  expect printed.ends_with(parts)
}

test "a missed part says whether the chapel was closed, its week was lost or it gave way"
    with scenarios {
  more = """
    C,Advent 3,2,,,Luke 3:7 @Luke
    C,Advent 4,1,,,Luke 1:39 @Luke
    C,Advent 4,3,,,Luke 1:46 @Luke
    C,Christmas 3,2,,,Luke 2:41 @Luke
    """

  expected = """
    MISSED PARTS OF CONTINUING PASSAGES
            Luke 3:7 (closed on 12 Dec)
              Could be read on 19 Dec 2027, before Luke 1:39
            Luke 1:46 (gave way on 19 Dec)
              Could be read on 19 Dec 2027, with Luke 1:39
            Luke 2:41 (Christmas 3 is lost)
              Could be read on 19 Dec 2027, after Luke 1:39

    """

  expect planned("2027-11", "{winter_table}\n{more}").stdout.last_bytes(expected.size) == expected
}

test "an occasion that moves across Advent leaves its own year's row listed as missed"
    with scenarios {
  toys = "occasion Toy Service: Advent; or the previous service"
  printed = planned(
    "2027-11",
    "{winter_table}\nC,Toy Service,1,,,Luke 18 @Luke",
    "{example_rules}{toys}",
  ).stdout
  expect printed.contains("WAS CLOSED\n28 Nov  Toy Service\n          Gospel  Luke 18\n\n")
  expect printed.contains("Luke 18 (closed on 28 Nov)\n          Could be read on 5 Dec 2027")
}

test "a part that two of a Sunday's rows give is listed once, closed or giving way" with scenarios {
  anniversary = "occasion Chapel Anniversary: 3rd Sunday in June"
  expect_golden_plan("two_sets", "2027-06", example_seasons + anniversary)
}

test "a part is listed once for a lost week, and for each Sunday that misses it" with scenarios {
  expect_golden_plan("two_lost_sets", "2027-03")
}

test "of a part's repeats in any row or column, the first keeps its place and wording"
    with scenarios {
  more = """
    B,Remembrance Sunday,1,,Mark 13 @Mark,Mark 14 @Mark
    B,Ordinary Time 33,2,,Mark 14 @Mark,Mark 14 @MARK
    B,Ordinary Time 33,3,,Mark 14 @Passion,Mark 14
    C,Christmas 3,2,,Luke 2 @Luke,Luke 2 @Luke
    C,Christmas 4,2,,,Luke 2 @Luke
    C,Late,2,,,Luke 9 @Luke
    C,Late 1,1,,,Luke 9 @Luke
    """

  // This year Epiphany begins on the same Sunday.
  late = "season Late: Sunday on or after 3 January\nseason Epiphany"
  rules_text = example_rules.replace("season Epiphany", late)
  parts = planned("2027-11", "{winter_table}\n{more}", rules_text).stdout
      .cut_text("CONTINUING PASSAGES\n").1
    else ""
  expect parts.lines().filter(line => line.contains("(")).map(line => line.trim()) == [
    "Mark 14 (closed on 14 Nov)",
    "Mark 13 (closed on 14 Nov)",
    "Mark 14 (closed on 14 Nov)",  // This one is marked as a part of the Passion.
    "Luke 2 (Christmas 3 is lost)",
    "Luke 2 (Christmas 4 is lost)",
    "Luke 9 (Late is lost)",
  ]
}

test "a missing week is given its number, even in a season of one Sunday" with scenarios {
  table_text = example_readings.replace("B,Trinity Sunday", "A,Trinity Sunday")
  expect planned("2027-03", table_text).stdout.contains(
    "23 May  Trinity Sunday 1: no service\n        The table has no Year B row for Trinity Sunday 1.\n\n"
  )
}

test "a made-up chapel's whole plan is what the model prints" (seed: u64) with scenarios {
  chapel = made_up.chapel(seed)
  expected = (CommandResult { stdout: model.printed(chapel) }) catch e { refusal(1, e.message) }

  expect planned(
    "{chapel.month}",
    chapel.readings_file(),
    chapel.rules_file(),
    chapel.easter_file(),
  ) == expected
}

test "a Sunday's line says how its service differs from the usual, and gives any note"
    with scenarios {
  (line, expected) = each(
    ("open: 11 July 2027", "11 Jul  Ordinary Time 15: extra service"),
    ("open: 11 July 2027; Baptism", "11 Jul  Ordinary Time 15: extra service (Baptism)"),
    ("closed: 11 July 2027", "11 Jul  Ordinary Time 15: no service"),
    ("closed: 11 July 2027; Show # day", "11 Jul  Ordinary Time 15: no service (Show)"),
    ("open: 18 July 2027;", "18 Jul  Ordinary Time 16"),
    ("open: 18 July 2027; 3 pm", "18 Jul  Ordinary Time 16: usual service (3 pm)"),
    ("closed: 18 July 2027", "18 Jul  Ordinary Time 16: service cancelled"),
    (
      "closed: 18 July 2027; \u{1b}[2J",
      "18 Jul  Ordinary Time 16: service cancelled (\u{fffd}[2J)",
    ),
  )

  expect planned("2027-06", rules_text: "{line}\n{example_rules}").stdout.lines().has(expected)
}

test "parts with nowhere to go stay, and are marked only under the service" with scenarios {
  lines = "closed: 1 January to 31 December\nopen: 4 July 2027\nextras: 2"
  expect_golden_plan("one_service", "2027-06", example_seasons + lines, easters: "28 March 2027")
}

test "a service's spare parts move, and the last list gives their new dates and words"
    with scenarios {
  (name, month, lines) = each(
    ("two_extras", "2027-06", "extras: 2"),
    ("one_extra", "2027-06", "extras: 1"),
    ("three_extras", "2027-06", "Extras: 3  # the service is an hour"),
    ("extras_next_quarter", "2027-04", "closed: 1 April 2027 to 31 May 2027\nextras: 2"),
    ("shared_line", "2027-06", "extras: 1"),
  )

  anniversary = "occasion Chapel Anniversary: 3rd Sunday in June"
  expect_golden_plan(
    name,
    month,
    "{example_seasons}{lines}\n{anniversary}",
    easters: "28 March 2027",
  )
}

test "the example's plans keep any limit, and agree however the quarters are cut" with scenarios {
  limit = each(1, 2, 3, 8)
  var seen = Map<Text, Text>()
  for month in 1..=9 {
    outcome = planned("2027-0{month}", rules_text: "{example_rules}extras: {limit}")
    expect outcome.exit_code == 0
    for paragraph in outcome.stdout.split_text("\n\n") {
      if not paragraph.trim()[0].is_digit() { continue }
      added = paragraph.lines().filter(line => line.contains("Could add"))
      expect added.count(line => not line.ends_with(" (over the limit)")) <= limit
      expect seen.get_or_insert(paragraph[..6], paragraph) == paragraph
    }
  }

  expect seen.size == 48
}

test "a part stays over the limit if the only room is months away" with scenarios {
  printed = planned("2027-10", rules_text: "{example_rules}extras: 2").stdout
  expect printed.contains("Job 1:1; 2:1-10 (gave way on 3 Oct)\n          Could be read on 17 Oct")
  expect printed.contains("Could add Job 1:1; 2:1-10, before Job 38:1-7 (over the limit)\n")
}

test "a part that loses a tie is offered with the part that won it" with scenarios {
  expect_golden_plan("tied_parts", "2027-06", easters: "28 March 2027")
}

test "a part is read anyway if any column has its reference, just as it's written" with scenarios {
  expect_golden_plan("read_elsewhere", "2027-06", easters: "28 March 2027")
}
