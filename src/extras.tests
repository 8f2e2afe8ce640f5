import ./year_b { one_service, shared }

test "a service keeps the parts missed nearest to it, and on a tie the one that it prints first" {
  rows = [
    "Ordinary Time 12,3,far @Acts,",
    "Ordinary Time 13,3,before @Paul,",
    "Ordinary Time 14,3,read,",
    "Ordinary Time 14,4,same day @Ruth,",
    "Ordinary Time 15,3,after @Mark,",
  ]

  expect shared("{one_service}extras: 2", rows) == [
    "2027-07-04 far, on its own (over)",
    "2027-07-04 before, on its own (over)",
    "2027-07-04 same day, on its own",
    "2027-07-04 after, on its own",
  ]

  expect shared("{one_service}extras: 4", rows) == shared(one_service, rows)
}

test "a shared line counts once and goes by its nearest part, and one that is read doesn't count" {
  expect shared("{one_service}extras: 1", [
    "Ordinary Time 10,3,twice @Paul,",
    "Ordinary Time 12,3,once @Acts,",
    "Ordinary Time 13,3,twice @Paul,read @Mark",
    "Ordinary Time 14,3,,read",
  ])
    == [
      "2027-07-04 twice, on its own",
      "2027-07-04 once, on its own (over)",
      "2027-07-04 twice, on its own",
      "2027-07-04 read, as appointed",
    ]
}

// This year Epiphany ends with week 4, and Ordinary Time runs from week 9 to week 34.
test "the lost weeks in one gap are as near as their order makes them" {
  lines = "{one_service}extras: 1"
  expect shared(lines, ["Epiphany 4,3,a @Paul,", "Epiphany 5,3,b @Paul,", "Epiphany 6,3,c @Paul,"])
      .filter(offer => not offer.ends_with("(over)"))
    == ["2027-07-04 c, on its own"]
  expect shared(lines, ["Ordinary Time 35,3,a @Paul,", "Ordinary Time 36,3,b @Acts,"])
    == ["2027-07-04 a, on its own", "2027-07-04 b, on its own (over)"]
}

// Ordinary Time 10 to 22 are 6 June to 29 August. The even weeks have services.
test "a part moves to the nearest service with room, and the earlier on a tie" {
  rows = ["Ordinary Time 13,3,a @Acts,b @Paul", "Ordinary Time 13,3,c @Ruth,"]
  expect shared("extras: 1", rows)
    == ["2027-07-04 a, on its own", "2027-06-20 b, on its own", "2027-07-18 c, on its own"]
}

test "a later service keeps its own parts, but an earlier one is relieved first" {
  expect shared("extras: 1", [
    "Ordinary Time 11,3,a @Acts,",
    "Ordinary Time 13,3,b @Acts,c @Paul",
    "Ordinary Time 17,3,d @Acts,e @Ruth",
    "Ordinary Time 19,3,f @Acts,",
  ])
    == [
      "2027-06-20 a, on its own",
      "2027-07-04 b, on its own",
      "2027-07-18 c, on its own",
      "2027-08-01 d, on its own",
      "2027-08-29 e, on its own",
      "2027-08-15 f, on its own",
    ]
}

test "a part stays over the limit if the only room is out of its passage's order" {
  expect shared("extras: 1", [
    "Ordinary Time 10,3,,Mark 1 @Mark",
    "Ordinary Time 11,3,,Mark 2 @Mark",
    "Ordinary Time 11,3,,Mark 3 @Mark",
    "Ordinary Time 12,3,,Mark 4 @Mark",
    "Ordinary Time 13,3,,Mark 5 @Mark",
    "Ordinary Time 13,3,,Mark 6 @Mark",
    "Ordinary Time 14,3,,Mark 7 @Mark",
  ])
    == [
      "2027-06-06 Mark 2, after Mark 1",
      "2027-06-20 Mark 3, before Mark 4",
      "2027-07-04 Mark 5, before Mark 7",
      "2027-07-04 Mark 6, before Mark 7 (over)",
    ]
}

test "a part passes over nearer room to keep its passage in order" {
  expect shared("extras: 1", [
    "Ordinary Time 11,3,Acts 1 @Acts,",
    "Ordinary Time 13,3,Acts 2 @Ephesus,Mark 1 @Mark",
    "Ordinary Time 14,3,,Mark 2 @Mark",
  ]).last() == "2027-06-06 Mark 1, on its own"
}

test "a part that gave way to another of its passage may move to either side" {
  expect shared("extras: 1", [
    "Ordinary Time 14,2,read @Paul,",
    "Ordinary Time 14,3,a @Paul,b @Paul",
    "Ordinary Time 14,3,c @Paul,",
    "Ordinary Time 16,3,next @Paul,",
  ]) == ["2027-06-20 a, on its own", "2027-07-04 b, with read", "2027-07-18 c, before next"]
}

test "a line that two passages share needs room for both, where their words differ" {
  rows = [
    "Ordinary Time 12,3,one @Mark,one more @Paul",
    "Ordinary Time 13,3,a @Acts,",
    "Ordinary Time 13,3,two @Mark,two @Paul",
    "Ordinary Time 14,3,three @Mark,three @Paul",
  ]

  expect shared("extras: 1", rows).last_items(2)
    == List.filled(2, "2027-07-04 two, before three (over)")
  expect shared("extras: 2", rows + ["Ordinary Time 13,3,b @Acts,"])[1..3]
    == ["2027-06-20 two, after one", "2027-06-20 two, after one more"]
}

test "a full service takes a part whose line it already has" {
  expect shared("extras: 1", ["Ordinary Time 11,3,b @Paul,", "Ordinary Time 13,3,a @Acts,b @Paul"])
    == ["2027-06-20 b, on its own", "2027-07-04 a, on its own", "2027-06-20 b, on its own"]
}

test "a part doesn't move into the next church year" {
  expect shared("extras: 1", ["Ordinary Time 33,3,a @Acts,b @Paul", "Ordinary Time 33,3,c @Ruth,"])
    == ["2027-11-21 a, on its own", "2027-11-07 b, on its own", "2027-10-31 c, on its own"]
}

test "a part moves eight weeks either way, but not nine" {
  (date, expected) = each(
    ("2 May", "2027-07-04 b, on its own (over)"),
    ("9 May", "2027-05-09 b, on its own"),
    ("29 August", "2027-08-29 b, on its own"),
    ("5 September", "2027-07-04 b, on its own (over)"),
  )

  expect shared("{one_service}open: {date} 2027\nextras: 1", ["Ordinary Time 13,3,a @Acts,b @Paul"])
    == ["2027-07-04 a, on its own", expected]
}
