import random
import server/scenarios
import ../almanac
import ../church_year { lay_out }
import ../command { golden_file, planned, refusal }
import ../helpers { example_rules }
import ../input { Mistake }
import ../made_up { easters_around }
import ./example_year { laid_out, occasions_on }

test "an occasion that is far from Easter is kept in another church year, which needs that Easter" {
  late = "occasion Late: 40th Sunday after Easter"
  expect occasions_on("2027-01-10", late) == ["Late"]
  expect laid_out(2033, late) fails Mistake {
    source: :easter,
    message: "this plan needs the date of Easter 2033",
    ..,
  }

  expect laid_out(2033, "occasion Mothering Sunday: 3rd Sunday before Easter") succeeds
}

// What stops 2026 to 2027 from being laid out, if only its own Easter is listed.
fn with_one_easter(more_rules: Str) -> Text {
  her_rules = rules.parse("{example_rules}{more_rules}")
  _ = lay_out(her_rules, easter.parse("28 March 2027"), 2026) catch e { return e.message }
  "nothing"
}

// The eight weeks run from 4 October 2026, and to 16 January 2028. Easter could be as late as
// 19 April 2026, and as early as 26 March 2028.
test "a line needs another Easter just if it could fall within eight weeks of the year" {
  start = each("open: ", "closed: ", "closed: Feast\noccasion Feast: ")
  expect with_one_easter("{start}Easter") == "nothing"
  expect with_one_easter("{start}23rd Sunday after Easter") == "nothing"
  expect with_one_easter("{start}24th Sunday after Easter").ends_with("Easter 2026")
  expect with_one_easter("{start}9th Sunday before Easter") == "nothing"
  expect with_one_easter("{start}10th Sunday before Easter").ends_with("Easter 2028")
}

test "a closure that could move an occasion into the year needs that occasion's Easter" {
  late = "occasion Late: 28th Sunday after Easter; or the next service\n"
  expect with_one_easter(late) == "nothing"
  closure = "closed: 1 October to 28 November"
  expect with_one_easter(late + closure).ends_with("Easter 2026")
  expect occasions_on("2026-11-29", late + closure) == ["Late"]
}

fn far_from_easter(edit rng: random.Rng) -> Text {
  if rng.chance(0.5) {
    "{15 + rng.below(38)}th Sunday after Easter"
  } else {
    "{1 + rng.below(32)}th Sunday before Easter"
  }
}

test "an Easter that a year doesn't ask for wouldn't have changed it" (seed: u64) {
  var rng = random.new(seed)
  year = 2000 + rng.below(100)
  var text = made_up.rules_with_any_sundays(edit rng)
  text.add("occasion Feast: {far_from_easter(edit rng)}{made_up.any_move(edit rng)}\n")
  for words in [far_from_easter(edit rng), "Feast", "1 October to 15 December"] {
    if rng.chance(0.5) {
      text.add("{if rng.chance(0.5) { "open" } else { "closed" }}: {words}\n")
    }
  }

  her_rules = rules.parse(text)
  left_out = year + 2 * rng.below(2)
  listed = [year - 1, year, year + 1, year + 2, year + 3].filter(near => near != left_out)
  fewer = easter.parse(listed.map(near => "{almanac.easter_day(near)}").join("\n"))
  whole = lay_out(her_rules, fewer, year) catch e {
    expect e.message == "this plan needs the date of Easter {left_out}"
    return
  }

  expect whole == lay_out(her_rules, easters_around(year), year)
}

test "a plan that reaches Advent needs the next year's Easter" with scenarios {
  expect planned("2027-10", golden_file("narrow_lines.csv"), easters: "28 March 2027")
    == refusal(1, "easter.txt: this plan needs the date of Easter 2028")
}
