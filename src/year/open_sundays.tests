import server/scenarios
import ../church_year { lay_out }
import ../command { example_seasons, expect_golden_plan, golden_file, planned, refusal }
import ../easter
import ../helpers { easter_dates, example_rules, sunday }
import ../made_up { easters_around }
import ./example_year { day_on, laid_out, occasions_on }

test "a line for one date overrules the usual Sundays, and the last such line decides" {
  expect day_on("2027-07-11", "open: 11 July 2027").has_service
  expect not day_on("2027-07-18", "closed: 18 July 2027").has_service
  expect day_on("2027-07-18", "closed: 11 July 2027").has_service
  reopened = day_on("2027-07-18", "closed: 18 July 2027; Circuit service\nOpen : 2027-07-18")
  expect reopened.has_service and reopened.note is none
}

test "the stronger of two lines decides, or the later if they are of one kind" {
  kinds = ["18 July 2027", "18 July 2027 to 18 July 2027", "18 July", "18 July to 18 July"]
  (first, second) = (each(0..kinds.size), each(0..kinds.size))
  day = day_on("2027-07-18", "closed: {kinds[first]}; First\nopen: {kinds[second]}; Second")
  expect day.has_service == (second <= first)
  expect day.note == if second <= first { "Second" } else { "First" }
}

test "a line that names an occasion on one date is still weaker than a span of dates" {
  lines = "closed: 1 May 2027 to 31 May 2027\noccasion Gift Day: 2 May 2027\nopen: Gift Day"
  expect not day_on("2027-05-02", lines).has_service
}

// The Sundays that a line covers, in the church year that begins in `year`.
fn covered(year: Int, words: Str, more_rules: Str = "") -> List<Text> {
  her_rules = rules.parse("open: {words}; Covered\n{example_rules}{more_rules}")
  days = lay_out(her_rules, easters_around(year), year).days
  days.filter(day => day.note is not none).map(day => "{calendar.date_of(day.sunday)}")
}

test "a span includes both its ends, and no more" {
  expect covered(2026, each("2 May 2027 to 9 May 2027", "2 May to 9 May"))
    == ["2027-05-02", "2027-05-09"]
  expect covered(2026, each("3 May 2027 to 15 May 2027", "3 May to 15 May", "9 May to 9 May"))
    == ["2027-05-09"]
  expect covered(2027, "2 May 2027 to 9 May 2027") == []
  expect covered(2027, "2 May to 9 May") == ["2028-05-07"]
}

test "a yearly span can run over New Year, and can name 29 February" {
  expect covered(2026, "27 December to 3 January") == ["2026-12-27", "2027-01-03"]
  expect covered(2026, "28 December to 2 January") == []
  expect covered(2031, each("23 February to 29 February", "29 February to 1 March"))
    == ["2032-02-29"]
  expect covered(2025, "23 February to 29 February") == []
  expect covered(2025, "29 February to 1 March") == ["2026-03-01"]
  expect covered(2026, "23 February to 29 February") == ["2027-02-28"]
  expect covered(2026, "29 February to 1 March") == []
}

test "a line covers the Sunday that its words would give an occasion" {
  expect covered(2026, "Easter") == ["2027-03-28"]
  expect covered(2026, "Advent") == ["2026-11-29"]
  expect covered(2026, "Sunday nearest 11 November") == ["2027-11-14"]
  expect covered(2026, "40th Sunday after Easter") == ["2027-01-10"]
  expect covered(2026, "25 December") == []
  expect covered(2033, "25 December") == ["2033-12-25"]
}

test "a line that names an occasion covers each Sunday that it's due on, before any move" {
  expect covered(2026, "HARVEST") == ["2027-09-26"]
  gifts = "occasion Gift Day: 2 May 2027\noccasion gift  day: Sunday after Easter"
  expect covered(2026, "Gift Day", gifts) == ["2027-04-04", "2027-05-02"]
  expect occasions_on("2027-10-17", "closed: Harvest\nclosed: 3 October") == ["Harvest"]
  expect not day_on("2027-10-03", "open: Harvest\nclosed: 1 October to 31 October").has_service
}

test "an occasion's name is tried before any other meaning of the words" {
  name = each("Back to Church", "25 December", "1 May to 31 May", "last Sunday in May")
  expect covered(2026, name, "occasion {name}: 11 July 2027") == ["2027-07-11"]
}

// Closes each Sunday from Advent 2026 to Advent 2027 in turn, from line 20.
fn closed_all_year() -> Text {
  first = sunday("2026-11-29")
  List.filled_by(52, week => "closed: {calendar.date_of(first + week)}\n").join("")
}

test "a year with no service is refused, at the line that decides its first usual Sunday" {
  expect laid_out(2026, closed_all_year()) fails Mistake {
    source: :rules,
    line: 20,
    message: "the church year from Advent Sunday, 29 November 2026, has no service at all",
  }

  expect laid_out(2026, "{closed_all_year()}closed: 29 November 2026") fails Mistake {
    line: 72,
    ..,
  }

  thirds = rules.parse(example_rules.replace("1st, 3rd and 5th", "3rd") + closed_all_year())
  expect lay_out(thirds, easter.parse(easter_dates), 2026) fails Mistake { line: 23, .. }
}

test "one service is enough for a year, and its neighbours don't need it to have any" {
  only = each("29 November 2026", "14 March 2027", "21 November 2027")
  expect laid_out(2026, "{closed_all_year()}open: {only}") succeeds
  expect laid_out(each(2025, 2027), closed_all_year()) succeeds
}

test "extra services take offers, and a cancelled one is missed as closed" with scenarios {
  lines = """
    open: Easter
    closed: 2 May 2027; Circuit service at Holt
    open: 2027-04-25;
    """

  expect_golden_plan("open_easter", "2027-03", example_seasons + lines, easters: "28 March 2027")
}

test "each kind of line gives way to a stronger one, in the quarter and beyond it" with scenarios {
  lines = """
    open: 15 August 2027; In the village hall; 3 pm
    closed: 2027-08-10 to 22 August 2027; Roof repairs
    open: 4th Sunday in August; Songs of praise
    open: Sunday nearest 27 July; Open air
    closed: 18 July to 31 August; Summer break
    open: 13 June 2027; Baptism
    closed: 13 June 2027
    closed: 5 September 2027
    """

  expect_golden_plan("four_kinds", "2027-06", example_seasons + lines, easters: "28 March 2027")
}

test "a closure for every winter runs over New Year to 29 February" with scenarios {
  lines = """
    occasion Covenant Service: 1st Sunday in January
    open: Covenant Service
    closed: 22 December to 29 February; Winter
    """

  expect_golden_plan("closed_winter", "2031-12", example_seasons + lines, easters: "28 March 2032")
}

test "Advent is one Sunday, a weekday closes nothing, and a date after a semicolon is a note"
    with scenarios {
  lines = "open: Advent\nclosed: 16 October\nclosed: 7 November 2027; 21 November 2027"
  expect_golden_plan(
    "narrow_lines",
    "2027-10",
    example_seasons + lines,
    easters: "28 March 2027\n16 April 2028",
  )
}

test "a span with no Sunday, and a year with no service, are refused at their lines"
    with scenarios {
  always_closed = """
    closed: 1 January 2027 to 31 December 2207
    closed: 1 November 2026 to 31 December 2026
    closed: 7 March 2027
    """

  (lines, problem) = each(
    ("open: Easter\nclosed: 3 May 2027 to 8 May 2027", "this span has no Sunday"),
    (always_closed, "the church year from Advent Sunday, 29 November 2026, has no service at all"),
  )

  expect planned("2027-03", golden_file("open_easter.csv"), example_seasons + lines)
    == refusal(1, "rules.txt, line 16: {problem}")
}
