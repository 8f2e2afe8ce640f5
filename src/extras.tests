import ./easter
import ./helpers { easter_dates, example_rules }

// Describes the offers for 2026 to 2027, under the example's rules and these lines. Each row is a
// Sunday, a priority and two readings.
fn shared(lines: Str, rows: [Str]) -> List<Text> {
  her_rules = rules.parse("{example_rules}{lines}")
  text = rows.map(row => "B,{row}").join("\n")
  sets = readings.parse(her_rules, "Year,Sunday,Priority,Epistle,Gospel\n{text}")
  year = church_year.lay_out(her_rules, easter.parse(easter_dates), 2026)
  share_out(sets, year, missed.find(sets, year), her_rules.extras).map(found => {
    mark = if found.is_over_limit { " (over)" } else { "" }
    "{calendar.date_of(found.offer.sunday)} {found.words()}{mark}"
  })
}

// Ordinary Time 14 is 4 July.
const one_service = "closed: 1 January to 31 December\nopen: 4 July 2027\n"

test "a service keeps the parts missed nearest to it, and on a tie the one that it prints first" {
  rows = [
    "Ordinary Time 12,3,far @Acts,",
    "Ordinary Time 13,3,before @Paul,",
    "Ordinary Time 14,3,read,",
    "Ordinary Time 14,4,same day @Ruth,",
    "Ordinary Time 15,3,after @Mark,",
  ]

  expect shared("{one_service}extras: 2", rows) == [
    "2027-07-04 far, on its own (over)",
    "2027-07-04 before, on its own (over)",
    "2027-07-04 same day, on its own",
    "2027-07-04 after, on its own",
  ]

  expect shared("{one_service}extras: 4", rows) == shared(one_service, rows)
}

test "a shared line counts once and goes by its nearest part, and one that is read doesn't count" {
  expect shared("{one_service}extras: 1", [
    "Ordinary Time 10,3,twice @Paul,",
    "Ordinary Time 12,3,once @Acts,",
    "Ordinary Time 13,3,twice @Paul,read @Mark",
    "Ordinary Time 14,3,,read",
  ])
    == [
      "2027-07-04 twice, on its own",
      "2027-07-04 once, on its own (over)",
      "2027-07-04 twice, on its own",
      "2027-07-04 read, as appointed",
    ]
}

// This year Epiphany ends with week 4, and Ordinary Time runs from week 9 to week 34.
test "the lost weeks in one gap are as near as their order makes them" {
  lines = "{one_service}extras: 1"
  expect shared(lines, ["Epiphany 4,3,a @Paul,", "Epiphany 5,3,b @Paul,", "Epiphany 6,3,c @Paul,"])
      .filter(offer => not offer.ends_with("(over)"))
    == ["2027-07-04 c, on its own"]
  expect shared(lines, ["Ordinary Time 35,3,a @Paul,", "Ordinary Time 36,3,b @Acts,"])
    == ["2027-07-04 a, on its own", "2027-07-04 b, on its own (over)"]
}
