import random { Rng }
import time { YearMonth }
import ./almanac
import ./made_up
import ./rules

// Each week's references are its number, and Ordinary Time repeats Epiphany from week `first`. Two
// passages may share a week's reference, and some are so short that no service reads them.
fn numbered_table(edit rng: Rng, first: Int) -> Text {
  var text = "Year,Sunday,Priority,Epistle,Gospel\nABC,Christmas Day,1,,Other\n"
  for week in almanac.all_weeks() { text.add("ABC,{week},2,,Other\n") }
  passages = 1 + rng.below(6)
  for week in 1..=34 {
    marks = "{week} @{rng.below(passages)},{week} @{rng.below(passages)}"
    rest = "{week},{if rng.chance(0.3) { 1 } else { 3 }},{marks}\n"
    if week <= 9 { text.add("ABC,Epiphany {rest}") }
    if week >= first { text.add("ABC,Ordinary Time {rest}") }
  }

  text
}

// Returns the numbers on each passage's lines under this Sunday, as they are printed.
fn printed_numbers(sets: [ReadingSet], segment: Segment, entry: Entry) -> Map<Text, List<Int>> {
  var numbers = Map<Text, List<Int>>()
  for line in entry_lines(sets, segment, entry) {
    for offer in entry.offers.filter(each => could_add_line(each) == line) {
      number = offer.part.reference.to_int() else panic("parts are numbered")
      numbers.get_or_insert(offer.passage(), []).push(number)
    }
  }

  expect numbers.values().sum(each => each.size) == entry.offers.size
  numbers
}

test "a service prints each passage's lines in the order of its verses" (seed: u64) {
  var rng = random.new(seed)
  her_rules = rules.parse(made_up.rules_with_any_sundays(edit rng))
  first = 5 + rng.below(4)
  sets = readings.parse(her_rules, numbered_table(edit rng, first))
  month = YearMonth { year: 2000 + rng.below(100), month: 1 + rng.below(6) }
  for segment in plan.make(her_rules, made_up.easters_around(month.year), sets, month).segments {
    for entry in segment.entries {
      for _, numbers in printed_numbers(sets, segment, entry) { expect numbers == numbers.sorted() }
    }
  }
}

test "under any limit, a year's plans offer each passage in the order of its verses" (seed: u64) {
  var rng = random.new(seed)
  her_rules = rules.parse("{made_up.rules_with_any_sundays(edit rng)}extras: {1 + rng.below(3)}")
  sets = readings.parse(her_rules, numbered_table(edit rng, 10))
  year = 2000 + rng.below(100)
  var heard = Map<Text, List<Int>>()
  for month in [1, 4, 7, 10] {
    segment = plan.make(her_rules, made_up.easters_around(year), sets, YearMonth {
      year,
      month,
    }).segments[0]

    for entry in segment.entries {
      for passage, numbers in printed_numbers(sets, segment, entry) {
        heard.get_or_insert(passage, []).extend(numbers)
      }
    }
  }

  for _, numbers in heard { expect numbers == numbers.sorted() }
}
