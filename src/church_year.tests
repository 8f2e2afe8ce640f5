import random
import ./almanac
import ./helpers { easter_dates, example_rules, sunday }
import ./made_up { easters_around }
import ./year/frame { advent, year_of }
import ./year/example_year { day_on, laid_out, occasions_on }

test "the year changes on Advent Sunday" {
  example = rules.parse(example_rules)
  expect year_of(example, sunday("2027-11-21")) == 2026
  expect year_of(example, sunday("2027-11-28")) == 2027
  expect (laid_out(2026).letter, laid_out(2027).letter) == (Letter.b, Letter.c)
}

test "the year of the cycle comes from the steward's own line" {
  (known, letter) = each(
    ("2025 begins Year B", Letter.c),
    ("2025 begins Year C", Letter.a),
    ("2026 begins Year A", Letter.a),
    ("2030 begins Year A", Letter.c),
  )

  her_rules = rules.parse("{example_rules}".replace("2025 begins Year A", known))
  expect lay_out(her_rules, easter.parse(easter_dates), 2026).letter == letter
}

test "rules that don't make a year are refused" {
  expect laid_out(2026, "season Early: 30th Sunday before Easter") fails Mistake {
    source: :rules,
    line: 20,
    ..,
  }

  expect laid_out(2028) fails Mistake { source: :easter, .. }
  start = each("1st Sunday in October", "2nd Sunday after 25 December")
  odd = rules.parse("cycle: Advent 2025 begins Year A\nseason Advent: {start}")
  expect advent(odd, 2026) fails Mistake { line: 2, .. }
}

test "an occasion on a closed Sunday moves only if its rule says so" {
  expect occasions_on("2027-09-26") == []
  expect day_on("2027-10-03").occasions
    == [Observance { name: "Harvest", due: sunday("2027-09-26"), kept: sunday("2027-10-03") }]
  expect occasions_on("2027-11-14") == ["Remembrance Sunday"]
}

// The dates on which Year B keeps harvest, if the chapel meets on these Sundays.
fn harvests(meets: Str) -> List<Text> {
  her_rules = rules.parse("{example_rules}".replace("1st, 3rd and 5th", meets))
  lay_out(her_rules, easter.parse(easter_dates), 2026).days
    .filter(day => day.occasions.any(observance => observance.name == "Harvest"))
    .map(day => "{calendar.date_of(day.sunday)}")
}

test "an occasion moves to the Sundays that the rules say the chapel meets on" {
  expect harvests("2nd and 4th") == ["2027-09-26"]
  expect harvests("2nd") == ["2027-10-10"]

  // The harvest of 2026 has no fifth Sunday until Advent, which is nine weeks later.
  expect harvests("5th") == ["2027-10-31"]
}

test "an occasion on a date counts only when that's a Sunday" {
  expect occasions_on("2033-12-25") == ["Christmas Day"]
  expect occasions_on("2027-12-26") == []
  expect occasions_on("2027-05-02", "occasion Gift Day: 2 May 2027") == ["Gift Day"]
  expect occasions_on("2028-05-07", "occasion Gift Day: 2 May 2027") == []
  expect occasions_on("2027-05-02", "occasion Far Off: 26 December 9999; or the next service") == []
}

test "an occasion can move into another church year" {
  toys = "occasion Toy Service: Advent; or the previous service"
  expect occasions_on("2027-11-21", toys) == ["Toy Service"]
  expect occasions_on("2027-11-28", toys) == []
}

test "an occasion is found when it's measured from a date in a distant calendar year" {
  // This counts from Christmas 2025.
  expect occasions_on("2026-12-20", "occasion Far: 52nd Sunday after 25 December") == ["Far"]

  // This counts back from 2028 to 3 January 2027, and Advent is a week after the service.
  fifths = "{example_rules}"
    .replace("1st, 3rd and 5th", "5th")
    .replace("4th Sunday before 25 December", "1st Sunday in December")
  far = rules.parse("{fifths}occasion Far: 52nd Sunday before 1 January; or the previous service")
  moved = Observance { name: "Far", due: sunday("2027-01-03"), kept: sunday("2026-11-29") }
  expect lay_out(far, easter.parse(easter_dates), 2025).days.any(day => day.occasions.has(moved))
}

test "an occasion that is far from Easter is kept in another church year, which needs that Easter" {
  late = "occasion Late: 40th Sunday after Easter"
  expect occasions_on("2027-01-10", late) == ["Late"]
  expect laid_out(2033, late) fails Mistake {
    source: :easter,
    message: "this plan needs the date of Easter 2033",
    ..,
  }

  expect laid_out(2033, "occasion Mothering Sunday: 3rd Sunday before Easter") succeeds
}

// It's due on 24 November 2030, a fourth Sunday, and the next service is on Advent Sunday.
test "an occasion that is measured from Easter can move across Advent" {
  late = rules.parse("{example_rules}occasion Late: 31st Sunday after Easter; or the next service")
  expect lay_out(late, easters_around(2030), 2030).days[0].occasions
    == [Observance { name: "Late", due: sunday("2030-11-24"), kept: sunday("2030-12-01") }]
  expect lay_out(late, easters_around(2029), 2029) succeeds
}

test "an occasion that is measured from Easter falls as if its dates were written out" (seed: u64) {
  var rng = random.new(seed)
  year = 2000 + rng.below(100)
  chapel = made_up.rules_with_any_sundays(edit rng)
  move = made_up.any_move(edit rng)
  weeks = 1 + rng.below(52)
  (word, days) = if rng.chance(0.5) { ("after", 7 * weeks) } else { ("before", -7 * weeks) }
  measured = rules.parse("{chapel}occasion Feast: {weeks}th Sunday {word} Easter{move}")
  lines = List.filled_by(5, index => {
    date = almanac.easter_day(year - 1 + index).plus_days(days) else panic("it's in range")
    "occasion Feast: {date}{move}\n"
  })

  written_out = rules.parse(chapel + lines.join(""))
  easters = easters_around(year)
  expect lay_out(measured, easters, year) == lay_out(written_out, easters, year)
}

test "an occasion stops at an extra service, and passes a cancelled one" {
  expect occasions_on("2027-09-26", "open: 26 September 2027") == ["Harvest"]
  expect occasions_on("2027-10-03", "closed: 3 October 2027") == []
  expect occasions_on("2027-10-17", "closed: 3 October 2027") == ["Harvest"]
}

test "the years on both sides of Advent go by the same services" {
  toys = "occasion Toy Service: 21 November 2027; or the next service\nclosed: 21 November 2027\n"
  expect day_on("2027-11-21", toys).departures.map(each => each.kept) == [sunday("2027-12-05")]
  expect occasions_on("2027-12-05", toys) == ["Toy Service"]
  expect occasions_on("2027-11-28", "{toys}open: 28 November 2027") == ["Toy Service"]
}

test "an occasion passes a closed span only if a service is within eight weeks" {
  expect occasions_on("2027-11-21", "closed: 19 September 2027 to 20 November 2027") == ["Harvest"]
  longer = "closed: 19 September 2027 to 21 November 2027\nopen: 28 November 2027"
  expect occasions_on("2027-09-26", longer) == ["Harvest"]
  expect occasions_on("2027-11-28", longer) == []
}

// What stops 2026 to 2027 from being laid out, if only its own Easter is listed.
fn with_one_easter(more_rules: Str) -> Text {
  her_rules = rules.parse("{example_rules}{more_rules}")
  _ = lay_out(her_rules, easter.parse("28 March 2027"), 2026) catch e { return e.message }
  "nothing"
}

// The eight weeks run from 4 October 2026, and to 16 January 2028. Easter could be as late as
// 19 April 2026, and as early as 26 March 2028.
test "a line needs another Easter just if it could fall within eight weeks of the year" {
  start = each("open: ", "closed: ", "closed: Feast\noccasion Feast: ")
  expect with_one_easter("{start}Easter") == "nothing"
  expect with_one_easter("{start}23rd Sunday after Easter") == "nothing"
  expect with_one_easter("{start}24th Sunday after Easter").ends_with("Easter 2026")
  expect with_one_easter("{start}9th Sunday before Easter") == "nothing"
  expect with_one_easter("{start}10th Sunday before Easter").ends_with("Easter 2028")
}

test "a closure that could move an occasion into the year needs that occasion's Easter" {
  late = "occasion Late: 28th Sunday after Easter; or the next service\n"
  expect with_one_easter(late) == "nothing"
  closure = "closed: 1 October to 28 November"
  expect with_one_easter(late + closure).ends_with("Easter 2026")
  expect occasions_on("2026-11-29", late + closure) == ["Late"]
}

fn far_from_easter(edit rng: random.Rng) -> Text {
  if rng.chance(0.5) {
    "{15 + rng.below(38)}th Sunday after Easter"
  } else {
    "{1 + rng.below(32)}th Sunday before Easter"
  }
}

test "an Easter that a year doesn't ask for wouldn't have changed it" (seed: u64) {
  var rng = random.new(seed)
  year = 2000 + rng.below(100)
  var text = made_up.rules_with_any_sundays(edit rng)
  text.add("occasion Feast: {far_from_easter(edit rng)}{made_up.any_move(edit rng)}\n")
  for words in [far_from_easter(edit rng), "Feast", "1 October to 15 December"] {
    if rng.chance(0.5) {
      text.add("{if rng.chance(0.5) { "open" } else { "closed" }}: {words}\n")
    }
  }

  her_rules = rules.parse(text)
  left_out = year + 2 * rng.below(2)
  listed = [year - 1, year, year + 1, year + 2, year + 3].filter(near => near != left_out)
  fewer = easter.parse(listed.map(near => "{almanac.easter_day(near)}").join("\n"))
  whole = lay_out(her_rules, fewer, year) catch e {
    expect e.message == "this plan needs the date of Easter {left_out}"
    return
  }

  expect whole == lay_out(her_rules, easters_around(year), year)
}
