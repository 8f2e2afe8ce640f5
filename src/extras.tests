import server/scenarios
import ./command { example_seasons, expect_golden_plan, planned }
import ./helpers { example_rules }
import ./year_b { one_service, shared }

test "a service keeps the parts missed nearest to it, and on a tie the one that it prints first" {
  rows = [
    "Ordinary Time 12,3,far @Acts,",
    "Ordinary Time 13,3,before @Paul,",
    "Ordinary Time 14,3,read,",
    "Ordinary Time 14,4,same day @Ruth,",
    "Ordinary Time 15,3,after @Mark,",
  ]

  expect shared("{one_service}extras: 2", rows) == [
    "2027-07-04 far, on its own (over)",
    "2027-07-04 before, on its own (over)",
    "2027-07-04 same day, on its own",
    "2027-07-04 after, on its own",
  ]

  expect shared("{one_service}extras: 4", rows) == shared(one_service, rows)
}

test "a shared line counts once and goes by its nearest part, and one that is read doesn't count" {
  expect shared("{one_service}extras: 1", [
    "Ordinary Time 10,3,twice @Paul,",
    "Ordinary Time 12,3,once @Acts,",
    "Ordinary Time 13,3,twice @Paul,read @Mark",
    "Ordinary Time 14,3,,read",
  ])
    == [
      "2027-07-04 twice, on its own",
      "2027-07-04 once, on its own (over)",
      "2027-07-04 twice, on its own",
      "2027-07-04 read, as appointed",
    ]
}

// This year Epiphany ends with week 4, and Ordinary Time runs from week 9 to week 34.
test "the lost weeks in one gap are as near as their order makes them" {
  lines = "{one_service}extras: 1"
  expect shared(lines, ["Epiphany 4,3,a @Paul,", "Epiphany 5,3,b @Paul,", "Epiphany 6,3,c @Paul,"])
      .filter(offer => not offer.ends_with("(over)"))
    == ["2027-07-04 c, on its own"]
  expect shared(lines, ["Ordinary Time 35,3,a @Paul,", "Ordinary Time 36,3,b @Acts,"])
    == ["2027-07-04 a, on its own", "2027-07-04 b, on its own (over)"]
}

// Ordinary Time 10 to 22 are 6 June to 29 August. The even weeks have services.
test "a part moves to the nearest service with room, and the earlier on a tie" {
  rows = ["Ordinary Time 13,3,a @Acts,b @Paul", "Ordinary Time 13,3,c @Ruth,"]
  expect shared("extras: 1", rows)
    == ["2027-07-04 a, on its own", "2027-06-20 b, on its own", "2027-07-18 c, on its own"]
}

test "a later service keeps its own parts, but an earlier one is relieved first" {
  expect shared("extras: 1", [
    "Ordinary Time 11,3,a @Acts,",
    "Ordinary Time 13,3,b @Acts,c @Paul",
    "Ordinary Time 17,3,d @Acts,e @Ruth",
    "Ordinary Time 19,3,f @Acts,",
  ])
    == [
      "2027-06-20 a, on its own",
      "2027-07-04 b, on its own",
      "2027-07-18 c, on its own",
      "2027-08-01 d, on its own",
      "2027-08-29 e, on its own",
      "2027-08-15 f, on its own",
    ]
}

test "a part stays over the limit if the only room is out of its passage's order" {
  expect shared("extras: 1", [
    "Ordinary Time 10,3,,Mark 1 @Mark",
    "Ordinary Time 11,3,,Mark 2 @Mark",
    "Ordinary Time 11,3,,Mark 3 @Mark",
    "Ordinary Time 12,3,,Mark 4 @Mark",
    "Ordinary Time 13,3,,Mark 5 @Mark",
    "Ordinary Time 13,3,,Mark 6 @Mark",
    "Ordinary Time 14,3,,Mark 7 @Mark",
  ])
    == [
      "2027-06-06 Mark 2, after Mark 1",
      "2027-06-20 Mark 3, before Mark 4",
      "2027-07-04 Mark 5, before Mark 7",
      "2027-07-04 Mark 6, before Mark 7 (over)",
    ]
}

test "a part passes over nearer room to keep its passage in order" {
  expect shared("extras: 1", [
    "Ordinary Time 11,3,Acts 1 @Acts,",
    "Ordinary Time 13,3,Acts 2 @Ephesus,Mark 1 @Mark",
    "Ordinary Time 14,3,,Mark 2 @Mark",
  ]).last() == "2027-06-06 Mark 1, on its own"
}

test "a part that gave way to another of its passage may move to either side" {
  expect shared("extras: 1", [
    "Ordinary Time 14,2,read @Paul,",
    "Ordinary Time 14,3,a @Paul,b @Paul",
    "Ordinary Time 14,3,c @Paul,",
    "Ordinary Time 16,3,next @Paul,",
  ]) == ["2027-06-20 a, on its own", "2027-07-04 b, with read", "2027-07-18 c, before next"]
}

test "a line that two passages share needs room for both, where their words differ" {
  rows = [
    "Ordinary Time 12,3,one @Mark,one more @Paul",
    "Ordinary Time 13,3,a @Acts,",
    "Ordinary Time 13,3,two @Mark,two @Paul",
    "Ordinary Time 14,3,three @Mark,three @Paul",
  ]

  expect shared("extras: 1", rows).last_items(2)
    == List.filled(2, "2027-07-04 two, before three (over)")
  expect shared("extras: 2", rows + ["Ordinary Time 13,3,b @Acts,"])[1..3]
    == ["2027-06-20 two, after one", "2027-06-20 two, after one more"]
}

test "a full service takes a part whose line it already has" {
  expect shared("extras: 1", ["Ordinary Time 11,3,b @Paul,", "Ordinary Time 13,3,a @Acts,b @Paul"])
    == ["2027-06-20 b, on its own", "2027-07-04 a, on its own", "2027-06-20 b, on its own"]
}

test "a part doesn't move into the next church year" {
  expect shared("extras: 1", ["Ordinary Time 33,3,a @Acts,b @Paul", "Ordinary Time 33,3,c @Ruth,"])
    == ["2027-11-21 a, on its own", "2027-11-07 b, on its own", "2027-10-31 c, on its own"]
}

test "a part moves eight weeks either way, but not nine" {
  (date, expected) = each(
    ("2 May", "2027-07-04 b, on its own (over)"),
    ("9 May", "2027-05-09 b, on its own"),
    ("29 August", "2027-08-29 b, on its own"),
    ("5 September", "2027-07-04 b, on its own (over)"),
  )

  expect shared("{one_service}open: {date} 2027\nextras: 1", ["Ordinary Time 13,3,a @Acts,b @Paul"])
    == ["2027-07-04 a, on its own", expected]
}

test "a service's spare parts move, and the last list gives their new dates and words"
    with scenarios {
  (name, month, lines) = each(
    ("two_extras", "2027-06", "extras: 2"),
    ("one_extra", "2027-06", "extras: 1"),
    ("three_extras", "2027-06", "Extras: 3  # the service is an hour"),
    ("extras_next_quarter", "2027-04", "closed: 1 April 2027 to 31 May 2027\nextras: 2"),
    ("shared_line", "2027-06", "extras: 1"),
  )

  anniversary = "occasion Chapel Anniversary: 3rd Sunday in June"
  expect_golden_plan(
    name,
    month,
    "{example_seasons}{lines}\n{anniversary}",
    easters: "28 March 2027",
  )
}

test "parts with nowhere to go stay, and are marked only under the service" with scenarios {
  lines = "closed: 1 January to 31 December\nopen: 4 July 2027\nextras: 2"
  expect_golden_plan("one_service", "2027-06", example_seasons + lines, easters: "28 March 2027")
}

test "a part stays over the limit if the only room is months away" with scenarios {
  printed = planned("2027-10", rules_text: "{example_rules}extras: 2").stdout
  expect printed.contains("Job 1:1; 2:1-10 (gave way on 3 Oct)\n          Could be read on 17 Oct")
  expect printed.contains("Could add Job 1:1; 2:1-10, before Job 38:1-7 (over the limit)\n")
}

test "the example's plans keep any limit, and agree however the quarters are cut" with scenarios {
  limit = each(1, 2, 3, 8)
  var seen = Map<Text, Text>()
  for month in 1..=9 {
    outcome = planned("2027-0{month}", rules_text: "{example_rules}extras: {limit}")
    expect outcome.exit_code == 0
    for paragraph in outcome.stdout.split_text("\n\n") {
      if not paragraph.trim()[0].is_digit() { continue }
      added = paragraph.lines().filter(line => line.contains("Could add"))
      expect added.count(line => not line.ends_with(" (over the limit)")) <= limit
      expect seen.get_or_insert(paragraph[..6], paragraph) == paragraph
    }
  }

  expect seen.size == 48
}
