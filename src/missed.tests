import server/scenarios
import ./command { planned, winter_table }
import ./helpers { example_rules }
import ./year_b { YearB }

// Describes what 2026 to 2027, which is Year B, leaves unread of these rows.
fn unread(rows: [Str], more_rules: Str = "") -> List<Text> {
  b = YearB("{example_rules}{more_rules}", "Gospel", rows.map(row => "{row},Mark 1"))
  b.misses.map(
    miss => "{b.sets[miss.set].name}: {miss.reason.name} {miss.side.name} {calendar.date_of(miss.sunday)}"
  )
}

test "a closed Sunday and a short season are told apart, whatever the order of the rows" {
  expect unread(["B,Epiphany 6,2", "B,Epiphany 5,2", "B,Epiphany 4,2", "B,Epiphany 3,2"]) == [
    "Epiphany 3: closed on 2027-01-24",
    "Epiphany 5: short_season after 2027-01-31",
    "Epiphany 6: short_season after 2027-01-31",
  ]
}

test "a season that is numbered from its end loses its first weeks" {
  expect unread(["B,Ordinary Time 8,2", "B,Ordinary Time 9,2"])
    == ["Ordinary Time 8: short_season before 2027-05-30"]
}

test "a season with no Sundays at all loses every week" {
  expect unread(["B,Late,2"], "season Late: 35th Sunday after Easter")
    == ["Late: short_season after 2027-11-21"]
  expect unread(["B,Ordinary Time 9,2"], "season Summer: 8th Sunday after Easter")
    == ["Ordinary Time 9: short_season before 2027-05-23"]
}

test "the loser of a Sunday is outranked, unless the chapel is closed" {
  expect unread(["B,Ordinary Time 27,2", "B,Harvest,1"])
    == ["Ordinary Time 27: outranked on 2027-10-03"]
  expect unread(["B,Ordinary Time 33,2", "B,Remembrance Sunday,1"])
    == ["Ordinary Time 33: closed on 2027-11-14", "Remembrance Sunday: closed on 2027-11-14"]
}

test "other years' rows, and occasions that don't come up, aren't missed" {
  expect unread(["AC,Epiphany 3,2", "AC,Epiphany 6,2", "B,Christmas Day,1"]) == []
}

test "what is missed is listed by its reason, in the quarter where it would have come"
    with scenarios {
  more = "C,Advent 3,2,,,Luke 3\nC,Christmas 3,2,,,Matthew 2\nC,Epiphany 9,2,,,Luke 7"
  expected = """
    MISSED BECAUSE THE CHAPEL WAS CLOSED
    12 Dec  Advent 3
              Gospel  Luke 3

    LOST TO A SHORT SEASON
            Christmas 3
              Gospel  Matthew 2

    GAVE WAY TO A HIGHER PRIORITY
     5 Dec  Advent 2
              Gospel  Luke 1
     5 Dec  Advent 2
              Gospel  Luke 4

    """

  expect planned("2027-11", "{winter_table}\n{more}").stdout.contains(expected)

  expect planned("2027-11", winter_table).stdout.contains("SHORT SEASON\n        None.\n")
}

test "an occasion that moves across Advent leaves its own year's row listed as missed"
    with scenarios {
  toys = "occasion Toy Service: Advent; or the previous service"
  printed = planned(
    "2027-11",
    "{winter_table}\nC,Toy Service,1,,,Luke 18 @Luke",
    "{example_rules}{toys}",
  ).stdout
  expect printed.contains("WAS CLOSED\n28 Nov  Toy Service\n          Gospel  Luke 18\n\n")
  expect printed.contains("Luke 18 (closed on 28 Nov)\n          Could be read on 5 Dec 2027")
}
