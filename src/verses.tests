// Helpers for the tests that judge the order of the printed lines by their verses, with no model.
import random { Rng }
import ./almanac { all_weeks }
import ./plan { Entry, Segment }
import ./readings { ReadingSet }
import ./report { could_add_line, entry_lines }

// Each week's references are its number, and Ordinary Time repeats Epiphany from week `first`. Two
// passages may share a week's reference, and some are so short that no service reads them.
pub fn numbered_table(edit rng: Rng, first: Int) -> Text {
  var text = "Year,Sunday,Priority,Epistle,Gospel\nABC,Christmas Day,1,,Other\n"
  for week in all_weeks() { text.add("ABC,{week},2,,Other\n") }
  passages = 1 + rng.below(6)
  for week in 1..=34 {
    marks = "{week} @{rng.below(passages)},{week} @{rng.below(passages)}"
    rest = "{week},{if rng.chance(0.3) { 1 } else { 3 }},{marks}\n"
    if week <= 9 { text.add("ABC,Epiphany {rest}") }
    if week >= first { text.add("ABC,Ordinary Time {rest}") }
  }

  text
}

// Returns the numbers on each passage's lines under this Sunday, as they are printed.
pub fn printed_numbers(sets: [ReadingSet], segment: Segment, entry: Entry) -> Map<Text, List<Int>> {
  var numbers = Map<Text, List<Int>>()
  for line in entry_lines(sets, segment, entry) {
    for offer in entry.offers.filter(each => could_add_line(each) == line) {
      number = offer.part.reference.to_int() else panic("parts are numbered")
      numbers.get_or_insert(offer.passage(), []).push(number)
    }
  }

  expect numbers.values().sum(each => each.size) == entry.offers.size
  numbers
}
