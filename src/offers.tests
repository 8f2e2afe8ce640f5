import random
import server/scenarios
import ./command { example_seasons, expect_golden_plan, planned, winter_table }
import ./easter
import ./helpers { example_rules }
import ./made_up
import ./rules
import ./year_b { YearB }

// Describes the offers for 2026 to 2027. Each row is a Sunday, a priority and a reading.
fn first_offers(rows: [Str], rules_text: Str = example_rules) -> List<Text> {
  b = YearB(rules_text, "Epistle", rows.map(row => "B,{row}"))
  find(b.sets, b.year, b.misses)
    .map(offer => "{offer.part.reference}: {calendar.date_of(offer.sunday)} {offer.fit}")
}

// Epiphany 1 to 4 are 10, 17, 24 and 31 January, and the chapel meets on the 17th and the 31st.
test "a part goes ahead of the next that is read, or else follows the last" {
  expect first_offers([
    "Epiphany 1,2,one @Paul",
    "Epiphany 2,2,two @Paul",
    "Epiphany 3,2,three @PAUL",
    "Epiphany 4,2,four @paul",
    "Epiphany 6,2,six @Paul",
    "Epiphany 5,2,five @Paul",
  ])
    == [
      `one: 2027-01-17 ahead_of("two")`,
      `three: 2027-01-31 ahead_of("four")`,
      `five: 2027-01-31 following("four")`,
      `six: 2027-01-31 following("four")`,
    ]
}

test "a part lost from the start of a season goes to its first Sunday" {
  expect first_offers(["Ordinary Time 8,2,one @Paul", "Ordinary Time 9,2,two @Paul"])
    == [`one: 2027-05-30 ahead_of("two")`]
}

test "a service that keeps an occasion doesn't continue the passage" {
  expect first_offers([
    "Ordinary Time 26,2,one @Paul",
    "Ordinary Time 27,2,two @Paul",
    "Ordinary Time 29,2,three @Paul",
    "Harvest,1,sower",
  ]) == [`one: 2027-10-17 ahead_of("three")`, `two: 2027-10-17 ahead_of("three")`]
}

test "a part that is outranked by another of its passage goes beside it" {
  expect first_offers(["Ordinary Time 27,2,one @Paul", "Harvest,1,two @Paul"])
    == [`one: 2027-10-03 beside("two")`]
}

test "a passage that no service has goes to the next service" {
  expect first_offers([
    "Epiphany 1,2,one @Paul",
    "Epiphany 2,2,two @James",
    "Ordinary Time 35,2,end @John",
  ]) == ["one: 2027-01-17 alone", "end: 2027-11-21 alone"]
}

test "a part that is read anyway isn't offered twice, and an unmarked reading isn't offered" {
  expect first_offers([
    "Epiphany 8,2,one @Paul",
    "Ordinary Time 9,2,one @Paul",
    "Epiphany 1,2,plain",
  ]) == ["one: 2027-05-30 already_read"]
}

// Proper 1 would be 7 February, but the season below it has begun a week before.
test "a part from a season that is squeezed out goes ahead of the season that overtook it" {
  seasons = """
    cycle: Advent 2025 begins Year A
    season Advent: 4th Sunday before 25 December
    season Proper: Sunday on or after 3 February
    season Before Lent: 8th Sunday before Easter
    """

  rows = ["Proper 1,2,one @Paul", "Before Lent 1,2,two @Paul", "Before Lent 2,2,three @Paul"]
  expect first_offers(rows, seasons) == [`one: 2027-01-31 ahead_of("two")`]
}

// Lectionaries give the last weeks of Epiphany again after Trinity. Here week 8 is on 16 May.
test "a lost part that the table repeats on a closed Sunday keeps that Sunday's place" {
  seasons = """
    cycle: Advent 2025 begins Year A
    season Advent: 4th Sunday before 25 December
    season Epiphany: Sunday after 6 January
    season Lent: 6th Sunday before Easter
    season Summer: 7th Sunday after Easter; week 8 is 7th Sunday after Easter
    """

  winter = ["Epiphany 8,2,eight @Mark", "Epiphany 9,2,nine @Mark"]
  summer = ["Summer 8,2,eight @Mark", "Summer 9,2,nine @Mark", "Summer 10,2,ten @Mark"]
  expect first_offers(winter[..] + summer, seasons) == [
    "eight: 2027-05-16 already_read",
    `nine: 2027-05-30 ahead_of("ten")`,
    `nine: 2027-05-30 ahead_of("ten")`,
  ]
}

fn number_of(part: Reading) -> Int { part.reference.to_int() else panic("parts are numbered") }

test "a passage that two seasons share is heard in the order of its verses" (seed: u64) {
  var rng = random.new(seed)
  her_rules = rules.parse(made_up.rules_with_any_sundays(edit rng))
  var text = "Year,Sunday,Priority,Gospel\n"
  for week in 1..=7 + rng.below(4) { text.add("ABC,Epiphany {week},1,{week} @Mark\n") }
  for week in 5 + rng.below(4)..=34 { text.add("ABC,Ordinary Time {week},1,{week} @Mark\n") }
  sets = readings.parse(her_rules, text)
  advent_year = 2000 + rng.below(100)
  for easter_day in easter.possible_in(advent_year + 1) {
    easters = easter.parse("{calendar.date_of(easter_day)}")
    year = church_year.lay_out(her_rules, easters, advent_year)
    services = services_of(sets, year).filter(service => not service.readings.is_empty())
    for offer in find(sets, year, missed.find(sets, year)) {
      number = number_of(offer.part)
      host = services.first_where(service => number_of(service.readings[0]) >= number)
        else services[services.size - 1]
      theirs = number_of(host.readings[0])
      fit: Fit = if number < theirs {
        :ahead_of("{theirs}")
      } else if number > theirs {
        :following("{theirs}")
      } else {
        :already_read
      }

      expect (offer.sunday, offer.fit) == (host.sunday, fit)
    }
  }
}

test "a missed part is noted where it's missed, and at the service that could take it"
    with scenarios {
  marked = winter_table.replace("Hebrews 9", "Hebrews 9 @Hebrews")
  autumn = """
    B,Ordinary Time 23,2,,,Mark 7
    B,Ordinary Time 25,2,,,Mark 9
    B,Ordinary Time 26,2,,Mark 12 @Mark,
    B,Ordinary Time 27,2,,,Mark 10
    B,Ordinary Time 29,2,,,Mark 10
    B,Ordinary Time 30,2,,Hebrews 7 @Hebrews,
    B,Ordinary Time 31,2,,,Mark 11
    B,Ordinary Time 33,2,,Hebrews 10 @Hebrews,
    """

  noted = """
    MISSED PARTS OF CONTINUING PASSAGES
            Hebrews 7 (closed on 24 Oct)
              Could be read on 7 Nov 2027, before Hebrews 9
            Hebrews 10 (closed on 14 Nov)
              Could be read on 7 Nov 2027, after Hebrews 9
            Mark 12 (closed on 26 Sep)
              Is read on 7 Nov 2027, as appointed

    """

  offered = """
            Gospel   Mark 12
            Could add Hebrews 7, before Hebrews 9
            Could add Hebrews 10, after Hebrews 9

    14 Nov
    """

  expect planned("2027-09", "{marked}\n{autumn}").stdout.ends_with(noted)

  // This plan doesn't have October, but still offers what October missed.
  later = planned("2027-11", "{marked}\n{autumn}").stdout
  expect later.contains(offered)
  expect not later.contains("closed on 24 Oct")
}

test "a part that loses a tie is offered with the part that won it" with scenarios {
  expect_golden_plan("tied_parts", "2027-06", easters: "28 March 2027")
}

test "a part is read anyway if any column has its reference, just as it's written" with scenarios {
  expect_golden_plan("read_elsewhere", "2027-06", easters: "28 March 2027")
}

test "a part that two of a Sunday's rows give is listed once, closed or giving way" with scenarios {
  anniversary = "occasion Chapel Anniversary: 3rd Sunday in June"
  expect_golden_plan("two_sets", "2027-06", example_seasons + anniversary)
}

test "a part is listed once for a lost week, and for each Sunday that misses it" with scenarios {
  expect_golden_plan("two_lost_sets", "2027-03")
}

test "of a part's repeats in any row or column, the first keeps its place and wording"
    with scenarios {
  more = """
    B,Remembrance Sunday,1,,Mark 13 @Mark,Mark 14 @Mark
    B,Ordinary Time 33,2,,Mark 14 @Mark,Mark 14 @MARK
    B,Ordinary Time 33,3,,Mark 14 @Passion,Mark 14
    C,Christmas 3,2,,Luke 2 @Luke,Luke 2 @Luke
    C,Christmas 4,2,,,Luke 2 @Luke
    C,Late,2,,,Luke 9 @Luke
    C,Late 1,1,,,Luke 9 @Luke
    """

  // This year Epiphany begins on the same Sunday.
  late = "season Late: Sunday on or after 3 January\nseason Epiphany"
  rules_text = example_rules.replace("season Epiphany", late)
  parts = planned("2027-11", "{winter_table}\n{more}", rules_text).stdout
      .cut_text("CONTINUING PASSAGES\n").1
    else ""
  expect parts.lines().filter(line => line.contains("(")).map(line => line.trim()) == [
    "Mark 14 (closed on 14 Nov)",
    "Mark 13 (closed on 14 Nov)",
    "Mark 14 (closed on 14 Nov)",  // This one is marked as a part of the Passion.
    "Luke 2 (Christmas 3 is lost)",
    "Luke 2 (Christmas 4 is lost)",
    "Luke 9 (Late is lost)",
  ]
}
