import random
import ./easter
import ./helpers { example_rules }
import ./made_up
import ./rules
import ./year_b { YearB }

// Describes the offers for 2026 to 2027. Each row is a Sunday, a priority and a reading.
fn first_offers(rows: [Str], rules_text: Str = example_rules) -> List<Text> {
  b = YearB(rules_text, "Epistle", rows.map(row => "B,{row}"))
  find(b.sets, b.year, b.misses)
    .map(offer => "{offer.part.reference}: {calendar.date_of(offer.sunday)} {offer.fit}")
}

// Epiphany 1 to 4 are 10, 17, 24 and 31 January, and the chapel meets on the 17th and the 31st.
test "a part goes ahead of the next that is read, or else follows the last" {
  expect first_offers([
    "Epiphany 1,2,one @Paul",
    "Epiphany 2,2,two @Paul",
    "Epiphany 3,2,three @PAUL",
    "Epiphany 4,2,four @paul",
    "Epiphany 6,2,six @Paul",
    "Epiphany 5,2,five @Paul",
  ])
    == [
      `one: 2027-01-17 ahead_of("two")`,
      `three: 2027-01-31 ahead_of("four")`,
      `five: 2027-01-31 following("four")`,
      `six: 2027-01-31 following("four")`,
    ]
}

test "a part lost from the start of a season goes to its first Sunday" {
  expect first_offers(["Ordinary Time 8,2,one @Paul", "Ordinary Time 9,2,two @Paul"])
    == [`one: 2027-05-30 ahead_of("two")`]
}

test "a service that keeps an occasion doesn't continue the passage" {
  expect first_offers([
    "Ordinary Time 26,2,one @Paul",
    "Ordinary Time 27,2,two @Paul",
    "Ordinary Time 29,2,three @Paul",
    "Harvest,1,sower",
  ]) == [`one: 2027-10-17 ahead_of("three")`, `two: 2027-10-17 ahead_of("three")`]
}

test "a part that is outranked by another of its passage goes beside it" {
  expect first_offers(["Ordinary Time 27,2,one @Paul", "Harvest,1,two @Paul"])
    == [`one: 2027-10-03 beside("two")`]
}

test "a passage that no service has goes to the next service" {
  expect first_offers([
    "Epiphany 1,2,one @Paul",
    "Epiphany 2,2,two @James",
    "Ordinary Time 35,2,end @John",
  ]) == ["one: 2027-01-17 alone", "end: 2027-11-21 alone"]
}

test "a part that is read anyway isn't offered twice, and an unmarked reading isn't offered" {
  expect first_offers([
    "Epiphany 8,2,one @Paul",
    "Ordinary Time 9,2,one @Paul",
    "Epiphany 1,2,plain",
  ]) == ["one: 2027-05-30 already_read"]
}

// Proper 1 would be 7 February, but the season below it has begun a week before.
test "a part from a season that is squeezed out goes ahead of the season that overtook it" {
  seasons = """
    cycle: Advent 2025 begins Year A
    season Advent: 4th Sunday before 25 December
    season Proper: Sunday on or after 3 February
    season Before Lent: 8th Sunday before Easter
    """

  rows = ["Proper 1,2,one @Paul", "Before Lent 1,2,two @Paul", "Before Lent 2,2,three @Paul"]
  expect first_offers(rows, seasons) == [`one: 2027-01-31 ahead_of("two")`]
}

// Lectionaries give the last weeks of Epiphany again after Trinity. Here week 8 is on 16 May.
test "a lost part that the table repeats on a closed Sunday keeps that Sunday's place" {
  seasons = """
    cycle: Advent 2025 begins Year A
    season Advent: 4th Sunday before 25 December
    season Epiphany: Sunday after 6 January
    season Lent: 6th Sunday before Easter
    season Summer: 7th Sunday after Easter; week 8 is 7th Sunday after Easter
    """

  winter = ["Epiphany 8,2,eight @Mark", "Epiphany 9,2,nine @Mark"]
  summer = ["Summer 8,2,eight @Mark", "Summer 9,2,nine @Mark", "Summer 10,2,ten @Mark"]
  expect first_offers(winter[..] + summer, seasons) == [
    "eight: 2027-05-16 already_read",
    `nine: 2027-05-30 ahead_of("ten")`,
    `nine: 2027-05-30 ahead_of("ten")`,
  ]
}

fn number_of(part: Reading) -> Int { part.reference.to_int() else panic("parts are numbered") }

test "a passage that two seasons share is heard in the order of its verses" (seed: u64) {
  var rng = random.new(seed)
  her_rules = rules.parse(made_up.rules_with_any_sundays(edit rng))
  var text = "Year,Sunday,Priority,Gospel\n"
  for week in 1..=7 + rng.below(4) { text.add("ABC,Epiphany {week},1,{week} @Mark\n") }
  for week in 5 + rng.below(4)..=34 { text.add("ABC,Ordinary Time {week},1,{week} @Mark\n") }
  sets = readings.parse(her_rules, text)
  advent_year = 2000 + rng.below(100)
  for easter_day in easter.possible_in(advent_year + 1) {
    easters = easter.parse("{calendar.date_of(easter_day)}")
    year = church_year.lay_out(her_rules, easters, advent_year)
    services = services_of(sets, year).filter(service => not service.readings.is_empty())
    for offer in find(sets, year, missed.find(sets, year)) {
      number = number_of(offer.part)
      host = services.first_where(service => number_of(service.readings[0]) >= number)
        else services[services.size - 1]
      theirs = number_of(host.readings[0])
      fit: Fit = if number < theirs {
        :ahead_of("{theirs}")
      } else if number > theirs {
        :following("{theirs}")
      } else {
        :already_read
      }

      expect (offer.sunday, offer.fit) == (host.sunday, fit)
    }
  }
}
