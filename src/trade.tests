import random
import time { YearMonth }
import server/scenarios
import ./command { example_seasons, expect_golden_plan }
import ./helpers { example_readings, example_rules }
import ./made_up
import ./plan
import ./readings
import ./rules
import ./verses { numbered_table, printed_numbers }
import ./year_b { one_service, shared }

test "lines of one week take their dates in the order that they were first placed" {
  expect shared("extras: 1", ["Ordinary Time 13,3,b @Paul,a @Paul"])
    == ["2027-06-20 b, on its own", "2027-07-04 a, on its own"]
}

test "parts that shared a line trade as one, and go by their earliest week" {
  expect shared("{one_service}open: 18 July 2027\nextras: 1", [
    "Ordinary Time 10,3,twice @Paul,",
    "Ordinary Time 12,3,once @Paul,",
    "Ordinary Time 13,3,twice @Paul,",
    "Ordinary Time 14,2,read,",
    "Ordinary Time 14,3,last @Paul,",
  ])
    == [
      "2027-07-04 twice, on its own",
      "2027-07-04 once, on its own (over)",
      "2027-07-04 twice, on its own",
      "2027-07-18 last, on its own",
    ]
}

// "a" moves to the room on 1 August and "b" has nowhere to go, and then they trade.
test "a line that is marked may have moved" {
  expect shared("{one_service}open: 18 July 2027\nopen: 1 August 2027\nextras: 1", [
    "Ordinary Time 12,3,a @Paul,",
    "Ordinary Time 13,3,one @Acts,",
    "Ordinary Time 15,3,two @Acts,b @Paul",
  ])
    == [
      "2027-07-18 a, on its own (over)",
      "2027-07-04 one, on its own",
      "2027-07-18 two, on its own",
      "2027-08-01 b, on its own",
    ]
}

test "a passage's lines trade dates before any is marked" with scenarios {
  lines = """
    closed: 1 January to 31 December
    open: 2 May 2027
    open: 4 July 2027
    open: 29 August 2027
    extras: 1
    """

  expect_golden_plan("traded_dates", "2027-06", example_seasons + lines)
}

test "a limit leaves the example's passages in order" with scenarios {
  (name, month, line) = each(
    ("example_three_extras", "2027-09", "extras: 3"),
    ("example_two_extras", "2027-10", "extras: 2"),
  )

  expect_golden_plan(name, month, example_rules + line, table_text: example_readings)
}

test "under any limit, a year's plans offer each passage in the order of its verses" (seed: u64) {
  var rng = random.new(seed)
  her_rules = rules.parse("{made_up.rules_with_any_sundays(edit rng)}extras: {1 + rng.below(3)}")
  sets = readings.parse(her_rules, numbered_table(edit rng, 10))
  year = 2000 + rng.below(100)
  var heard = Map<Text, List<Int>>()
  for month in [1, 4, 7, 10] {
    segment = plan.make(her_rules, made_up.easters_around(year), sets, YearMonth {
      year,
      month,
    }).segments[0]

    for entry in segment.entries {
      for passage, numbers in printed_numbers(sets, segment, entry) {
        heard.get_or_insert(passage, []).extend(numbers)
      }
    }
  }

  for _, numbers in heard { expect numbers == numbers.sorted() }
}
