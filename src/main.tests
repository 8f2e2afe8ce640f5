// These tests run the real main on a simulated machine.
import server/scenarios { CommandResult, run_command }
import ./command {
  example_seasons, expect_golden_plan, golden_file, planned, refusal, winter_table,
}
import ./helpers { easter_dates, example_readings, example_rules }
import ./made_up
import ./model

test "a quarter that spans Advent changes year there" with scenarios {
  expected = """
    Chapel readings, November 2027 to January 2028

    YEAR B (from Advent Sunday, 29 November 2026)

     7 Nov  Ordinary Time 32
            Epistle  Hebrews 9
            Gospel   Mark 12

    14 Nov  Ordinary Time 33 / Remembrance Sunday: no service
            The table has no Year B row for Ordinary Time 33.

    21 Nov  Ordinary Time 34 (Christ the King)
            Gospel  John 18

    YEAR C (from Advent Sunday, 28 November 2027)

    28 Nov  Advent 1: no service
            The table has no Year C row for Advent 1.

     5 Dec  Advent 2
            Gospel  Luke 3
            Rows 6 and 7 have the same priority, so the first is used.

    """

  expect planned("2027-11", winter_table).stdout.first_bytes(expected.size) == expected
}

test "an occasion's readings are used only if they have the higher priority" with scenarios {
  autumn = "{winter_table}\nB,Ordinary Time 27,2,,,Mark 10\nB,Ordinary Time 29,2,,,Mark 10\nB,Ordinary Time 31,2,,,Mark 12"
  heading = " 3 Oct  Ordinary Time 27 / Harvest (moved from 26 Sep)\n        Readings for"
  (harvest, expected) = each(
    ("ABC,Harvest,1,,,Luke 12", "Harvest:\n        Gospel  Luke 12\n\n"),
    ("ABC,Harvest,3,,,Luke 12", "Ordinary Time 27:\n        Gospel  Mark 10\n\n"),
    ("AC,Harvest,1,,,Luke 12", "Ordinary Time 27:\n        Gospel  Mark 10\n\n"),
  )

  expect planned("2027-10", "{autumn}\n{harvest}").stdout.contains("{heading} {expected}")
}

test "what is missed is listed by its reason, in the quarter where it would have come"
    with scenarios {
  more = "C,Advent 3,2,,,Luke 3\nC,Christmas 3,2,,,Matthew 2\nC,Epiphany 9,2,,,Luke 7"
  expected = """
    MISSED BECAUSE THE CHAPEL WAS CLOSED
    12 Dec  Advent 3
              Gospel  Luke 3

    LOST TO A SHORT SEASON
            Christmas 3
              Gospel  Matthew 2

    GAVE WAY TO A HIGHER PRIORITY
     5 Dec  Advent 2
              Gospel  Luke 1
     5 Dec  Advent 2
              Gospel  Luke 4

    """

  expect planned("2027-11", "{winter_table}\n{more}").stdout.contains(expected)

  expect planned("2027-11", winter_table).stdout.contains("SHORT SEASON\n        None.\n")
}

test "a missed part is noted where it's missed, and at the service that could take it"
    with scenarios {
  marked = winter_table.replace("Hebrews 9", "Hebrews 9 @Hebrews")
  autumn = """
    B,Ordinary Time 23,2,,,Mark 7
    B,Ordinary Time 25,2,,,Mark 9
    B,Ordinary Time 26,2,,Mark 12 @Mark,
    B,Ordinary Time 27,2,,,Mark 10
    B,Ordinary Time 29,2,,,Mark 10
    B,Ordinary Time 30,2,,Hebrews 7 @Hebrews,
    B,Ordinary Time 31,2,,,Mark 11
    B,Ordinary Time 33,2,,Hebrews 10 @Hebrews,
    """

  noted = """
    MISSED PARTS OF CONTINUING PASSAGES
            Hebrews 7 (closed on 24 Oct)
              Could be read on 7 Nov 2027, before Hebrews 9
            Hebrews 10 (closed on 14 Nov)
              Could be read on 7 Nov 2027, after Hebrews 9
            Mark 12 (closed on 26 Sep)
              Is read on 7 Nov 2027, as appointed

    """

  offered = """
            Gospel   Mark 12
            Could add Hebrews 7, before Hebrews 9
            Could add Hebrews 10, after Hebrews 9

    14 Nov
    """

  expect planned("2027-09", "{marked}\n{autumn}").stdout.ends_with(noted)

  // This plan doesn't have October, but still offers what October missed.
  later = planned("2027-11", "{marked}\n{autumn}").stdout
  expect later.contains(offered)
  expect not later.contains("closed on 24 Oct")
}

test "a service with no readings stops the plan" with scenarios {
  message = "readings.csv: it has no row for Lent 4 in Year B, the service on 2027-03-07"
  expect planned("2027-03", winter_table) == refusal(1, message)
}

test "a service before its season's first week needs an occasion" with scenarios {
  message = "readings.csv: it has no row for an occasion before Christmas 1 in Year C, the service on 2033-12-25"
  rules_text = example_rules.replace("1st, 3rd and 5th", "4th")
  expect planned("2033-12", winter_table, rules_text) == refusal(1, message)
}

test "a mistake in a file is reported, and no plan is printed" with scenarios {
  expect planned("2029-03", winter_table)
    == refusal(1, "easter.txt: this plan needs the date of Easter 2029")
  not_utf8 = [u8(0x96)]
  expect planned("2027-11", not_utf8)
    == refusal(1, "readings.csv: save it again, with UTF-8 as its encoding")
  expect planned("2027-11", not_utf8, "Lent") == refusal(1, `rules.txt, line 1: expected a ":"`)
  scenarios.run(main, autostart: false, () => {
    expect run_command("x 2027-11") == refusal(2, `"x/rules.txt": no such file or folder`)
  })
}

test "seasons that are listed out of order are refused" with scenarios {
  pentecost = "season Pentecost: 7th Sunday after Easter\n"
  trinity = "season Trinity Sunday: 8th Sunday after Easter\n"
  message = "rules.txt, line 11: Trinity Sunday would never have a Sunday, since it has to begin before Pentecost: list the seasons in order"
  rules_text = example_rules.replace(pentecost + trinity, trinity + pentecost)
  expect planned("2027-04", rules_text: rules_text) == refusal(1, message)
}

test "a month that isn't on the calendar is refused" with scenarios {
  expect planned("{each("", "2027", "2027-13", "1582-12", "9991-01")}", winter_table).exit_code == 2
}

test "a control character in the table doesn't reach the terminal" with scenarios {
  table_text = winter_table.replace("Christ the King", "\u{1b}[2J")
  expect planned("2027-11", table_text).stdout.contains("(\u{fffd}[2J)")
}

test "the example has a plan for every quarter of Year B" with scenarios {
  month = each("2026-12", "2027-03", "2027-06", "2027-09")
  outcome = planned("{month}")
  expect (outcome.exit_code, outcome.stderr) == (0, "")
  expect not outcome.stdout.contains("have the same priority")
  expect not outcome.stdout.contains("The table has no")
}

test "a quarter that spans Advent lists what both years missed, with every reading" with scenarios {
  more = "B,Ordinary Time 33,2,,Hebrews 10,Mark 13 @Mark\nC,Advent 1,2,,Romans 13,Luke 21 @Luke"
  closed = """
    MISSED BECAUSE THE CHAPEL WAS CLOSED
    14 Nov  Ordinary Time 33
              Epistle  Hebrews 10
              Gospel   Mark 13
    28 Nov  Advent 1
              Epistle  Romans 13
              Gospel   Luke 21

    LOST
    """

  parts = """
    MISSED PARTS OF CONTINUING PASSAGES
            Mark 13 (closed on 14 Nov)
              Could be read on 21 Nov 2027, on its own
            Luke 21 (closed on 28 Nov)
              Could be read on 5 Dec 2027, on its own

    """

  printed = planned("2027-11", "{winter_table}\n{more}").stdout
  expect printed.contains(closed)
  expect printed.ends_with(parts)
}

test "a missed part says whether the chapel was closed, its week was lost or it gave way"
    with scenarios {
  more = """
    C,Advent 3,2,,,Luke 3:7 @Luke
    C,Advent 4,1,,,Luke 1:39 @Luke
    C,Advent 4,3,,,Luke 1:46 @Luke
    C,Christmas 3,2,,,Luke 2:41 @Luke
    """

  expected = """
    MISSED PARTS OF CONTINUING PASSAGES
            Luke 3:7 (closed on 12 Dec)
              Could be read on 19 Dec 2027, before Luke 1:39
            Luke 1:46 (gave way on 19 Dec)
              Could be read on 19 Dec 2027, with Luke 1:39
            Luke 2:41 (Christmas 3 is lost)
              Could be read on 19 Dec 2027, after Luke 1:39

    """

  expect planned("2027-11", "{winter_table}\n{more}").stdout.last_bytes(expected.size) == expected
}

test "of two occasions on one Sunday, the higher priority is read and the other gives way"
    with scenarios {
  (winner, loser) = each(("Covenant Service", "Gift Day"), ("Gift Day", "Covenant Service"))
  printed = planned(
    "2027-11",
    "{winter_table}\nABC,{loser},2,,,John 15\nABC,{winner},1,,,Luke 21",
    "{example_rules}occasion Gift Day: 2 January 2028",
  ).stdout
  heading = " 2 Jan  Christmas 2 / Covenant Service / Gift Day"
  expect printed.contains("{heading}\n        Readings for {winner}:\n        Gospel  Luke 21\n\n")
  expect printed.contains(" 2 Jan  {loser}\n          Gospel  John 15\n\nMISSED PARTS")
}

test "an occasion that moves across Advent leaves its own year's row listed as missed"
    with scenarios {
  toys = "occasion Toy Service: Advent; or the previous service"
  printed = planned(
    "2027-11",
    "{winter_table}\nC,Toy Service,1,,,Luke 18 @Luke",
    "{example_rules}{toys}",
  ).stdout
  expect printed.contains("WAS CLOSED\n28 Nov  Toy Service\n          Gospel  Luke 18\n\n")
  expect printed.contains("Luke 18 (closed on 28 Nov)\n          Could be read on 5 Dec 2027")
}

test "a part that two of a Sunday's rows give is listed once, closed or giving way" with scenarios {
  anniversary = "occasion Chapel Anniversary: 3rd Sunday in June"
  expect_golden_plan("two_sets", "2027-06", example_seasons + anniversary)
}

test "a part is listed once for a lost week, and for each Sunday that misses it" with scenarios {
  expect_golden_plan("two_lost_sets", "2027-03")
}

test "of a part's repeats in any row or column, the first keeps its place and wording"
    with scenarios {
  more = """
    B,Remembrance Sunday,1,,Mark 13 @Mark,Mark 14 @Mark
    B,Ordinary Time 33,2,,Mark 14 @Mark,Mark 14 @MARK
    B,Ordinary Time 33,3,,Mark 14 @Passion,Mark 14
    C,Christmas 3,2,,Luke 2 @Luke,Luke 2 @Luke
    C,Christmas 4,2,,,Luke 2 @Luke
    C,Late,2,,,Luke 9 @Luke
    C,Late 1,1,,,Luke 9 @Luke
    """

  // This year Epiphany begins on the same Sunday.
  late = "season Late: Sunday on or after 3 January\nseason Epiphany"
  rules_text = example_rules.replace("season Epiphany", late)
  parts = planned("2027-11", "{winter_table}\n{more}", rules_text).stdout
      .cut_text("CONTINUING PASSAGES\n").1
    else ""
  expect parts.lines().filter(line => line.contains("(")).map(line => line.trim()) == [
    "Mark 14 (closed on 14 Nov)",
    "Mark 13 (closed on 14 Nov)",
    "Mark 14 (closed on 14 Nov)",  // This one is marked as a part of the Passion.
    "Luke 2 (Christmas 3 is lost)",
    "Luke 2 (Christmas 4 is lost)",
    "Luke 9 (Late is lost)",
  ]
}

test "a Sunday whose week was mistyped says that it has no row" with scenarios {
  expect_golden_plan("mistyped_week", "2027-01")
}

test "neither an occasion's row nor another year's stands in for a week's" with scenarios {
  occasions = """
    occasion Harvest: last Sunday in September; or the next service
    occasion Remembrance Sunday: Sunday nearest 11 November
    """

  expect_golden_plan("missing_weeks", "2027-09", example_seasons + occasions)
}

test "a Sunday before its season's first week isn't said to lack a row" with scenarios {
  expect_golden_plan("christmas_day", "2033-10", easters: "{easter_dates}2033-04-17")
}

test "a missing week is given its number, even in a season of one Sunday" with scenarios {
  table_text = example_readings.replace("B,Trinity Sunday", "A,Trinity Sunday")
  expect planned("2027-03", table_text).stdout.contains(
    "23 May  Trinity Sunday 1: no service\n        The table has no Year B row for Trinity Sunday 1.\n\n"
  )
}

test "a service with no row at all is refused, and not just noted" with scenarios {
  message = "readings.csv: it has no row for Ordinary Time 16 in Year B, the service on 2027-07-18"
  expect planned("2027-06", golden_file("missing_service.csv"), example_seasons)
    == refusal(1, message)
}

test "a season that only some years have room for is planned" with scenarios {
  new_year = "season New Year: Sunday on or after 1 January\nseason Epiphany"
  expect_golden_plan("new_year", "2027-01", example_seasons.replace("season Epiphany", new_year))
}

test "a made-up chapel's whole plan is what the model prints" (seed: u64) with scenarios {
  chapel = made_up.chapel(seed)
  expected = (CommandResult { stdout: model.printed(chapel) }) catch e { refusal(1, e.message) }

  expect planned(
    "{chapel.month}",
    chapel.readings_file(),
    chapel.rules_file(),
    chapel.easter_file(),
  ) == expected
}

test "a Sunday's line says how its service differs from the usual, and gives any note"
    with scenarios {
  (line, expected) = each(
    ("open: 11 July 2027", "11 Jul  Ordinary Time 15: extra service"),
    ("open: 11 July 2027; Baptism", "11 Jul  Ordinary Time 15: extra service (Baptism)"),
    ("closed: 11 July 2027", "11 Jul  Ordinary Time 15: no service"),
    ("closed: 11 July 2027; Show # day", "11 Jul  Ordinary Time 15: no service (Show)"),
    ("open: 18 July 2027;", "18 Jul  Ordinary Time 16"),
    ("open: 18 July 2027; 3 pm", "18 Jul  Ordinary Time 16: usual service (3 pm)"),
    ("closed: 18 July 2027", "18 Jul  Ordinary Time 16: service cancelled"),
    (
      "closed: 18 July 2027; \u{1b}[2J",
      "18 Jul  Ordinary Time 16: service cancelled (\u{fffd}[2J)",
    ),
  )

  expect planned("2027-06", rules_text: "{line}\n{example_rules}").stdout.lines().has(expected)
}

test "extra services take offers, and a cancelled one is missed as closed" with scenarios {
  lines = """
    open: Easter
    closed: 2 May 2027; Circuit service at Holt
    open: 2027-04-25;
    """

  expect_golden_plan("open_easter", "2027-03", example_seasons + lines, easters: "28 March 2027")
}

test "each kind of line gives way to a stronger one, in the quarter and beyond it" with scenarios {
  lines = """
    open: 15 August 2027; In the village hall; 3 pm
    closed: 2027-08-10 to 22 August 2027; Roof repairs
    open: 4th Sunday in August; Songs of praise
    open: Sunday nearest 27 July; Open air
    closed: 18 July to 31 August; Summer break
    open: 13 June 2027; Baptism
    closed: 13 June 2027
    closed: 5 September 2027
    """

  expect_golden_plan("four_kinds", "2027-06", example_seasons + lines, easters: "28 March 2027")
}

test "an occasion can open the chapel, and another moves to an extra service" with scenarios {
  lines = """
    open: remembrance sunday
    closed: 3 October 2027; Circuit service
    open: 10 October 2027
    occasion Harvest: last Sunday in September; or the next service
    occasion Remembrance Sunday: Sunday nearest 11 November
    """

  expect_golden_plan("open_occasion", "2027-09", example_seasons + lines)
}

test "in a long closure, one occasion moves eight weeks and another stays" with scenarios {
  lines = """
    occasion Chapel Anniversary: 3rd Sunday in September; or the next service
    occasion Harvest: last Sunday in September; or the next service
    closed: 19 September 2027 to 20 November 2027; Rewiring
    """

  expect_golden_plan("long_closure", "2027-09", example_seasons + lines)
}

test "a closure for every winter runs over New Year to 29 February" with scenarios {
  lines = """
    occasion Covenant Service: 1st Sunday in January
    open: Covenant Service
    closed: 22 December to 29 February; Winter
    """

  expect_golden_plan("closed_winter", "2031-12", example_seasons + lines, easters: "28 March 2032")
}

test "an extra service needs a row" with scenarios {
  table_text = golden_file("open_easter.csv").replace("B,Easter 1,", "A,Easter 1,")
  message = "readings.csv: it has no row for Easter 1 in Year B, the service on 2027-03-28"
  expect planned("2027-03", table_text, "{example_seasons}open: Easter") == refusal(1, message)
}

test "a span with no Sunday, and a year with no service, are refused at their lines"
    with scenarios {
  always_closed = """
    closed: 1 January 2027 to 31 December 2207
    closed: 1 November 2026 to 31 December 2026
    closed: 7 March 2027
    """

  (lines, problem) = each(
    ("open: Easter\nclosed: 3 May 2027 to 8 May 2027", "this span has no Sunday"),
    (always_closed, "the church year from Advent Sunday, 29 November 2026, has no service at all"),
  )

  expect planned("2027-03", golden_file("open_easter.csv"), example_seasons + lines)
    == refusal(1, "rules.txt, line 16: {problem}")
}

test "parts with nowhere to go stay, and are marked only under the service" with scenarios {
  lines = "closed: 1 January to 31 December\nopen: 4 July 2027\nextras: 2"
  expect_golden_plan("one_service", "2027-06", example_seasons + lines, easters: "28 March 2027")
}

test "a limit of 0, and a second limit, are refused at their lines" with scenarios {
  (lines, problem) = each(
    ("extras: 0", "line 15: expected a whole number from 1 to 99"),
    ("extras: 2\nextras: 3", "line 16: the limit on extras is already given"),
  )

  expect planned("2027-06", rules_text: example_seasons + lines)
    == refusal(1, "rules.txt, {problem}")
}

test "a service's spare parts move, and the last list gives their new dates and words"
    with scenarios {
  (name, month, lines) = each(
    ("two_extras", "2027-06", "extras: 2"),
    ("one_extra", "2027-06", "extras: 1"),
    ("three_extras", "2027-06", "Extras: 3  # the service is an hour"),
    ("extras_next_quarter", "2027-04", "closed: 1 April 2027 to 31 May 2027\nextras: 2"),
    ("shared_line", "2027-06", "extras: 1"),
  )

  anniversary = "occasion Chapel Anniversary: 3rd Sunday in June"
  expect_golden_plan(
    name,
    month,
    "{example_seasons}{lines}\n{anniversary}",
    easters: "28 March 2027",
  )
}

test "the example's plans keep any limit, and agree however the quarters are cut" with scenarios {
  limit = each(1, 2, 3, 8)
  var seen = Map<Text, Text>()
  for month in 1..=9 {
    outcome = planned("2027-0{month}", rules_text: "{example_rules}extras: {limit}")
    expect outcome.exit_code == 0
    for paragraph in outcome.stdout.split_text("\n\n") {
      if not paragraph.trim()[0].is_digit() { continue }
      added = paragraph.lines().filter(line => line.contains("Could add"))
      expect added.count(line => not line.ends_with(" (over the limit)")) <= limit
      expect seen.get_or_insert(paragraph[..6], paragraph) == paragraph
    }
  }

  expect seen.size == 48
}

test "a reading that follows a mark is refused at its row" with scenarios {
  cell = "2 Samuel 5:1-5, 9-10 @Samuel"
  table_text = example_readings.replace(cell, "{cell} or Ezekiel 2:1-5")
  message = "readings.csv, row 38: the mark goes last in its cell, but \"{cell} or Ezekiel 2:1-5\" has more after it"
  expect planned("2027-07", table_text) == refusal(1, message)
}

test "a quarter that Harvest moves out of says where it went" with scenarios {
  expect planned("2027-07").stdout
    .contains("26 Sep  Ordinary Time 26: no service\n        Harvest is moved to 3 Oct.\n\n")
}

test "a Sunday names each occasion that leaves it once, in the order of the rules" with scenarios {
  lines = """
    occasion Harvest: last Sunday in September; or the next service
    occasion Gift Day: 4th Sunday in September; or the previous service
    occasion Harvest: 26 September 2027; or the next service
    occasion Toy Service: Advent; or the previous service
    occasion Bible Sunday: 4th Sunday in October
    """

  expect_golden_plan("moved_occasions", "2027-09", example_seasons + lines)
}

test "a part stays over the limit if the only room is months away" with scenarios {
  printed = planned("2027-10", rules_text: "{example_rules}extras: 2").stdout
  expect printed.contains("Job 1:1; 2:1-10 (gave way on 3 Oct)\n          Could be read on 17 Oct")
  expect printed.contains("Could add Job 1:1; 2:1-10, before Job 38:1-7 (over the limit)\n")
}

test "a part that loses a tie is offered with the part that won it" with scenarios {
  expect_golden_plan("tied_parts", "2027-06", easters: "28 March 2027")
}

test "a part is read anyway if any column has its reference, just as it's written" with scenarios {
  expect_golden_plan("read_elsewhere", "2027-06", easters: "28 March 2027")
}

test "a dated line adds to an occasion's usual one" with scenarios {
  lines = """
    occasion Harvest: last Sunday in September; or the next service
    occasion Harvest: 19 September 2027
    """

  expect_golden_plan("two_harvests", "2027-08", example_seasons + lines, easters: "28 March 2027")
}

test "Advent is one Sunday, a weekday closes nothing, and a date after a semicolon is a note"
    with scenarios {
  lines = "open: Advent\nclosed: 16 October\nclosed: 7 November 2027; 21 November 2027"
  expect_golden_plan(
    "narrow_lines",
    "2027-10",
    example_seasons + lines,
    easters: "28 March 2027\n16 April 2028",
  )
}

test "a plan that reaches Advent needs the next year's Easter" with scenarios {
  expect planned("2027-10", golden_file("narrow_lines.csv"), easters: "28 March 2027")
    == refusal(1, "easter.txt: this plan needs the date of Easter 2028")
}

test "a reading that is joined to a mark by and/or is refused at its row" with scenarios {
  cell = "Mark 4:35-41 @Mark and/or Psalm 107"
  table_text = golden_file("tied_parts.csv").replace("Luke 3:1-9", cell)
  message = "readings.csv, row 4: the mark goes last in its cell, but \"{cell}\" has more after it"
  expect planned("2027-06", table_text) == refusal(1, message)
}
