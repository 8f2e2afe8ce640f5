import random
import server/scenarios
import ../almanac
import ../church_year { lay_out }
import ../command { example_seasons, expect_golden_plan, planned }
import ../easter
import ../helpers { easter_dates, example_rules, sunday }
import ../made_up { easters_around }
import ./example_year { day_on, occasions_on }

test "an occasion on a date counts only when that's a Sunday" {
  expect occasions_on("2033-12-25") == ["Christmas Day"]
  expect occasions_on("2027-12-26") == []
  expect occasions_on("2027-05-02", "occasion Gift Day: 2 May 2027") == ["Gift Day"]
  expect occasions_on("2028-05-07", "occasion Gift Day: 2 May 2027") == []
  expect occasions_on("2027-05-02", "occasion Far Off: 26 December 9999; or the next service") == []
}

test "an occasion is found when it's measured from a date in a distant calendar year" {
  // This counts from Christmas 2025.
  expect occasions_on("2026-12-20", "occasion Far: 52nd Sunday after 25 December") == ["Far"]

  // This counts back from 2028 to 3 January 2027, and Advent is a week after the service.
  fifths = "{example_rules}"
    .replace("1st, 3rd and 5th", "5th")
    .replace("4th Sunday before 25 December", "1st Sunday in December")
  far = rules.parse("{fifths}occasion Far: 52nd Sunday before 1 January; or the previous service")
  moved = Observance { name: "Far", due: sunday("2027-01-03"), kept: sunday("2026-11-29") }
  expect lay_out(far, easter.parse(easter_dates), 2025).days.any(day => day.occasions.has(moved))
}

test "an occasion that is measured from Easter falls as if its dates were written out" (seed: u64) {
  var rng = random.new(seed)
  year = 2000 + rng.below(100)
  chapel = made_up.rules_with_any_sundays(edit rng)
  move = made_up.any_move(edit rng)
  weeks = 1 + rng.below(52)
  (word, days) = if rng.chance(0.5) { ("after", 7 * weeks) } else { ("before", -7 * weeks) }
  measured = rules.parse("{chapel}occasion Feast: {weeks}th Sunday {word} Easter{move}")
  lines = List.filled_by(5, index => {
    date = almanac.easter_day(year - 1 + index).plus_days(days) else panic("it's in range")
    "occasion Feast: {date}{move}\n"
  })

  written_out = rules.parse(chapel + lines.join(""))
  easters = easters_around(year)
  expect lay_out(measured, easters, year) == lay_out(written_out, easters, year)
}

test "an occasion on a closed Sunday moves only if its rule says so" {
  expect occasions_on("2027-09-26") == []
  expect day_on("2027-10-03").occasions
    == [Observance { name: "Harvest", due: sunday("2027-09-26"), kept: sunday("2027-10-03") }]
  expect occasions_on("2027-11-14") == ["Remembrance Sunday"]
}

// The dates on which Year B keeps harvest, if the chapel meets on these Sundays.
fn harvests(meets: Str) -> List<Text> {
  her_rules = rules.parse("{example_rules}".replace("1st, 3rd and 5th", meets))
  lay_out(her_rules, easter.parse(easter_dates), 2026).days
    .filter(day => day.occasions.any(observance => observance.name == "Harvest"))
    .map(day => "{calendar.date_of(day.sunday)}")
}

test "an occasion moves to the Sundays that the rules say the chapel meets on" {
  expect harvests("2nd and 4th") == ["2027-09-26"]
  expect harvests("2nd") == ["2027-10-10"]

  // The harvest of 2026 has no fifth Sunday until Advent, which is nine weeks later.
  expect harvests("5th") == ["2027-10-31"]
}

test "an occasion stops at an extra service, and passes a cancelled one" {
  expect occasions_on("2027-09-26", "open: 26 September 2027") == ["Harvest"]
  expect occasions_on("2027-10-03", "closed: 3 October 2027") == []
  expect occasions_on("2027-10-17", "closed: 3 October 2027") == ["Harvest"]
}

test "an occasion passes a closed span only if a service is within eight weeks" {
  expect occasions_on("2027-11-21", "closed: 19 September 2027 to 20 November 2027") == ["Harvest"]
  longer = "closed: 19 September 2027 to 21 November 2027\nopen: 28 November 2027"
  expect occasions_on("2027-09-26", longer) == ["Harvest"]
  expect occasions_on("2027-11-28", longer) == []
}

test "an occasion can move into another church year" {
  toys = "occasion Toy Service: Advent; or the previous service"
  expect occasions_on("2027-11-21", toys) == ["Toy Service"]
  expect occasions_on("2027-11-28", toys) == []
}

// It's due on 24 November 2030, a fourth Sunday, and the next service is on Advent Sunday.
test "an occasion that is measured from Easter can move across Advent" {
  late = rules.parse("{example_rules}occasion Late: 31st Sunday after Easter; or the next service")
  expect lay_out(late, easters_around(2030), 2030).days[0].occasions
    == [Observance { name: "Late", due: sunday("2030-11-24"), kept: sunday("2030-12-01") }]
  expect lay_out(late, easters_around(2029), 2029) succeeds
}

test "the years on both sides of Advent go by the same services" {
  toys = "occasion Toy Service: 21 November 2027; or the next service\nclosed: 21 November 2027\n"
  expect day_on("2027-11-21", toys).departures.map(each => each.kept) == [sunday("2027-12-05")]
  expect occasions_on("2027-12-05", toys) == ["Toy Service"]
  expect occasions_on("2027-11-28", "{toys}open: 28 November 2027") == ["Toy Service"]
}

test "a dated line adds to an occasion's usual one" with scenarios {
  lines = """
    occasion Harvest: last Sunday in September; or the next service
    occasion Harvest: 19 September 2027
    """

  expect_golden_plan("two_harvests", "2027-08", example_seasons + lines, easters: "28 March 2027")
}

test "an occasion can open the chapel, and another moves to an extra service" with scenarios {
  lines = """
    open: remembrance sunday
    closed: 3 October 2027; Circuit service
    open: 10 October 2027
    occasion Harvest: last Sunday in September; or the next service
    occasion Remembrance Sunday: Sunday nearest 11 November
    """

  expect_golden_plan("open_occasion", "2027-09", example_seasons + lines)
}

test "in a long closure, one occasion moves eight weeks and another stays" with scenarios {
  lines = """
    occasion Chapel Anniversary: 3rd Sunday in September; or the next service
    occasion Harvest: last Sunday in September; or the next service
    closed: 19 September 2027 to 20 November 2027; Rewiring
    """

  expect_golden_plan("long_closure", "2027-09", example_seasons + lines)
}

test "a quarter that Harvest moves out of says where it went" with scenarios {
  expect planned("2027-07").stdout
    .contains("26 Sep  Ordinary Time 26: no service\n        Harvest is moved to 3 Oct.\n\n")
}

test "a Sunday names each occasion that leaves it once, in the order of the rules" with scenarios {
  lines = """
    occasion Harvest: last Sunday in September; or the next service
    occasion Gift Day: 4th Sunday in September; or the previous service
    occasion Harvest: 26 September 2027; or the next service
    occasion Toy Service: Advent; or the previous service
    occasion Bible Sunday: 4th Sunday in October
    """

  expect_golden_plan("moved_occasions", "2027-09", example_seasons + lines)
}
