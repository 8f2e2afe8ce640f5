import server/scenarios
import ./command { example_seasons, planned, refusal }

const start = "cycle: Advent 2025 begins Year A\nseason Advent: 4th Sunday before 25 December\n"

fn complaint(text: Str) -> Text {
  _ = parse(text) catch e { return "{e}" }
  "accepted"
}

// What's wrong with a line that follows two good ones.
fn third(line: Str) -> Text {
  complaint("{start}{line}").trim_prefix("rules.txt, line 3: ")
}

expect parse(start).cycle == Cycle { advent: 2025, letter: :a }
expect parse(start).meets == [1, 3, 5]
expect parse("{start}Meets: Second and 4th").meets == [2, 4]

test "a season is numbered from its start, unless it says otherwise" {
  rules =
    parse("{start}season Ordinary Time : 9th Sunday after Easter; week 34 is Sunday before Advent")
  [advent, ordinary] = rules.seasons else panic("there are two seasons")
  expect advent.numbering == Numbering { week: 1, anchor: advent.starts }
  expect ordinary.name == "Ordinary Time"
  expect ordinary.numbering == Numbering { week: 34, anchor: anchor.parse("Sunday before Advent") }
}

test "a line that can't be followed is refused" {
  expect third("Lent") == `expected a ":"`
  expect third("saeson Lent: Easter").starts_with(`expected "cycle:"`)
  expect third("cycle: Advent 2026 begins Year B") == "the cycle is already given"
  expect third(each("meets:", "meets: 6th", "meets: 1st, x")).starts_with("expected Sundays of")
  expect third("meets: 1st\nmeets: 3rd").ends_with("line 4: the chapel's Sundays are already given")
  expect third("season: Easter") == `expected a name before the ":"`
  expect third("season Easter 2: Easter") == "a name can't end with a number"
  expect third("season ADVENT: Easter") == "there is already a season called ADVENT"
  expect third("season Lent: Ash Wednesday").ends_with(`not "Ash Wednesday"`)
  expect third("season Lent: Easter; {each("", "week 0 is Easter")}").starts_with(`after the ";"`)
}

test "a season's weeks are numbered up to 53" {
  expect third("season Lent: Easter; week 53 is Easter") == "accepted"
  expect third("season Lent: Easter; week 54 is Easter").starts_with(`after the ";"`)
}

test "the cycle and Advent have to be given" {
  expect complaint("") == `rules.txt: it needs a line such as "cycle: Advent 2025 begins Year A"`
  expect complaint("cycle: Advent 2025 begins Year A").contains("season Advent:")
  expect complaint("cycle: Advent 2025 begins Year D").contains("line 1: expected words such as")
  expect complaint("season Lent: Easter") == "rules.txt, line 1: the first season must be Advent"
  expect complaint("season Advent: Advent").contains("must be measured from a date")
}

test "an occasion may have several lines, but not a season's name" {
  rules = parse("{start}occasion Gift Day: 2 May 2027\noccasion gift day: 7 May 2028")
  expect rules.occasions.map(each => each.name) == ["Gift Day", "Gift Day"]
  expect third("occasion Advent: Easter") == "there is already a season called Advent"
  expect third("occasion Lent: Easter\nseason Lent: Easter").ends_with("an occasion called Lent")
}

test "a line that opens or closes the chapel is refused at its own place" {
  expect third("closed: 19 July 2027\nopen: Easter") == "19 July 2027 isn't a Sunday"
  expect third("open: Lent\nseason Lent: 6th Sunday before Easter")
    == `expected a date, a span, an occasion's name or a Sunday such as "last Sunday in May", not "Lent"`
  expect third("open Easter: Easter").starts_with(`expected "cycle:", "meets:", "open:", "closed:"`)
}

test "the limit on extras is a whole number from 1 to 99, and is given once at most" {
  expect parse(start).extras_limit is none
  expect parse("extras:1\n{start}").extras_limit == 1
  expect parse("{start}Extras : 99  # a long service").extras_limit == 99
  value = each("", "0", "100", "-1", "+3", "2.5", "three", "3 4", "3; a note", "9".repeat(30))
  expect third("extras: {value}") == "expected a whole number from 1 to 99"
  expect third("extras: 3\nextras: 3").ends_with("line 4: the limit on extras is already given")
  expect third("extras Lent: 3").starts_with(`expected "cycle:"`)
}

test "a limit of 0, and a second limit, are refused at their lines" with scenarios {
  (lines, problem) = each(
    ("extras: 0", "line 15: expected a whole number from 1 to 99"),
    ("extras: 2\nextras: 3", "line 16: the limit on extras is already given"),
  )

  expect planned("2027-06", rules_text: example_seasons + lines)
    == refusal(1, "rules.txt, {problem}")
}
