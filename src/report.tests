import server/scenarios
import ./command { planned, winter_table }
import ./helpers { example_readings, example_rules }

test "a Sunday's line says how its service differs from the usual, and gives any note"
    with scenarios {
  (line, expected) = each(
    ("open: 11 July 2027", "11 Jul  Ordinary Time 15: extra service"),
    ("open: 11 July 2027; Baptism", "11 Jul  Ordinary Time 15: extra service (Baptism)"),
    ("closed: 11 July 2027", "11 Jul  Ordinary Time 15: no service"),
    ("closed: 11 July 2027; Show # day", "11 Jul  Ordinary Time 15: no service (Show)"),
    ("open: 18 July 2027;", "18 Jul  Ordinary Time 16"),
    ("open: 18 July 2027; 3 pm", "18 Jul  Ordinary Time 16: usual service (3 pm)"),
    ("closed: 18 July 2027", "18 Jul  Ordinary Time 16: service cancelled"),
    (
      "closed: 18 July 2027; \u{1b}[2J",
      "18 Jul  Ordinary Time 16: service cancelled (\u{fffd}[2J)",
    ),
  )

  expect planned("2027-06", rules_text: "{line}\n{example_rules}").stdout.lines().has(expected)
}

test "a missing week is given its number, even in a season of one Sunday" with scenarios {
  table_text = example_readings.replace("B,Trinity Sunday", "A,Trinity Sunday")
  expect planned("2027-03", table_text).stdout.contains(
    "23 May  Trinity Sunday 1: no service\n        The table has no Year B row for Trinity Sunday 1.\n\n"
  )
}

test "a quarter that spans Advent lists what both years missed, with every reading" with scenarios {
  more = "B,Ordinary Time 33,2,,Hebrews 10,Mark 13 @Mark\nC,Advent 1,2,,Romans 13,Luke 21 @Luke"
  closed = """
    MISSED BECAUSE THE CHAPEL WAS CLOSED
    14 Nov  Ordinary Time 33
              Epistle  Hebrews 10
              Gospel   Mark 13
    28 Nov  Advent 1
              Epistle  Romans 13
              Gospel   Luke 21

    LOST
    """

  parts = """
    MISSED PARTS OF CONTINUING PASSAGES
            Mark 13 (closed on 14 Nov)
              Could be read on 21 Nov 2027, on its own
            Luke 21 (closed on 28 Nov)
              Could be read on 5 Dec 2027, on its own

    """

  printed = planned("2027-11", "{winter_table}\n{more}").stdout
  expect printed.contains(closed)
  expect printed.ends_with(parts)
}

test "a missed part says whether the chapel was closed, its week was lost or it gave way"
    with scenarios {
  more = """
    C,Advent 3,2,,,Luke 3:7 @Luke
    C,Advent 4,1,,,Luke 1:39 @Luke
    C,Advent 4,3,,,Luke 1:46 @Luke
    C,Christmas 3,2,,,Luke 2:41 @Luke
    """

  expected = """
    MISSED PARTS OF CONTINUING PASSAGES
            Luke 3:7 (closed on 12 Dec)
              Could be read on 19 Dec 2027, before Luke 1:39
            Luke 1:46 (gave way on 19 Dec)
              Could be read on 19 Dec 2027, with Luke 1:39
            Luke 2:41 (Christmas 3 is lost)
              Could be read on 19 Dec 2027, after Luke 1:39

    """

  expect planned("2027-11", "{winter_table}\n{more}").stdout.last_bytes(expected.size) == expected
}

test "a control character in the table doesn't reach the terminal" with scenarios {
  table_text = winter_table.replace("Christ the King", "\u{1b}[2J")
  expect planned("2027-11", table_text).stdout.contains("(\u{fffd}[2J)")
}
