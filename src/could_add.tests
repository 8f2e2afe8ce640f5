import random
import time { YearMonth }
import server/scenarios
import ./command { example_seasons, expect_golden_plan, planned, winter_table }
import ./helpers { example_readings, example_rules }
import ./made_up
import ./plan
import ./readings
import ./rules
import ./verses { numbered_table, printed_numbers }

// Each run is written as its lines, with a word for each.
fn merged_words(runs: [Str]) -> Text {
  keys = runs.map(run => run.words().map(words => LineKey { sunday: 0, words }))
  merged(keys).map(key => key.words).join(" ")
}

test "runs that share no line are just joined" {
  expect merged_words([]) == ""
  expect merged_words(["b a", "d c"]) == "b a d c"
}

test "what leads up to a shared line is brought forward, run by run" {
  expect merged_words(["a shared b", "c d shared e", "f shared"]) == "a c d f shared b e"
}

test "runs that contradict one another still have each line once" {
  expect merged_words(["a b", "b a"]) == "b a"
  expect merged_words(["a b", "b c", "c a"]) == "b c a"
}

test "a very long run can be brought forward" {
  run = List.filled_by(100_000, at => "{at}").join(" ")
  expect merged_words(["shared", "{run} shared"]) == "{run} shared"
}

test "a service prints each passage's lines in the order of its verses" (seed: u64) {
  var rng = random.new(seed)
  her_rules = rules.parse(made_up.rules_with_any_sundays(edit rng))
  first = 5 + rng.below(4)
  sets = readings.parse(her_rules, numbered_table(edit rng, first))
  month = YearMonth { year: 2000 + rng.below(100), month: 1 + rng.below(6) }
  for segment in plan.make(her_rules, made_up.easters_around(month.year), sets, month).segments {
    for entry in segment.entries {
      for _, numbers in printed_numbers(sets, segment, entry) { expect numbers == numbers.sorted() }
    }
  }
}

test "a service's lines are grouped by passage, and one that two weeks lost is offered once"
    with scenarios {
  expected = """
            Gospel         Mark 2:23-3:6
            Could add 2 Corinthians 1:18-22, before 2 Corinthians 4:5-12
            Could add 2 Corinthians 3:1-6, before 2 Corinthians 4:5-12
            Could add Mark 1:29-39, before Mark 2:23-3:6
            Could add Mark 1:40-45, before Mark 2:23-3:6
            Could add Mark 2:1-12, before Mark 2:23-3:6
            Could add Mark 2:13-22, before Mark 2:23-3:6

    MISSED
    """

  expect planned("2027-03").stdout.contains(expected)
}

test "under a service, a lost part comes where the Sunday that it goes by does" with scenarios {
  row = "B,Epiphany 9,3,,,,2 Corinthians 4:5-12 @2 Corinthians,Mark 2:23-3:6 @Mark"
  monthly = example_rules.replace("1st, 3rd and 5th", "3rd")
  expect_golden_plan(
    "example_third_sundays",
    "2027-04",
    monthly,
    table_text: example_readings + row,
  )
}

test "a line that two passages share follows the earlier lines of both" with scenarios {
  more = """
    C,Advent 1,2,,Luke 21 @Passion,
    C,Advent 2,4,,Luke 22 @Passion,Luke 22 @Luke
    """

  expect planned("2027-11", "{winter_table}\n{more}").stdout
    .contains("Could add Luke 21, on its own\n        Could add Luke 22, on its own\n\n")
}

test "a line in the middle of two passages has the lines of both on either side" with scenarios {
  closure = "closed: 20 June 2027"
  expect_golden_plan(
    "shared_middle",
    "2027-06",
    example_seasons + closure,
    easters: "28 March 2027",
  )
}

test "lines that two passages share in opposite orders are each printed once" with scenarios {
  more = """
    C,Advent 1,2,,Luke 21 @Luke,Luke 22 @Passion
    C,Advent 2,4,,Luke 22 @Luke,Luke 21 @Passion
    """

  added = planned("2027-11", "{winter_table}\n{more}").stdout
    .lines()
    .filter(line => line.contains("Could add"))
    .map(line => "{line.trim()}")
  expect added == ["Could add Luke 22, on its own", "Could add Luke 21, on its own"]
}
