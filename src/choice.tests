import server/scenarios
import ./command { planned, winter_table }
import ./helpers { example_rules }

test "an occasion's readings are used only if they have the higher priority" with scenarios {
  autumn = "{winter_table}\nB,Ordinary Time 27,2,,,Mark 10\nB,Ordinary Time 29,2,,,Mark 10\nB,Ordinary Time 31,2,,,Mark 12"
  heading = " 3 Oct  Ordinary Time 27 / Harvest (moved from 26 Sep)\n        Readings for"
  (harvest, expected) = each(
    ("ABC,Harvest,1,,,Luke 12", "Harvest:\n        Gospel  Luke 12\n\n"),
    ("ABC,Harvest,3,,,Luke 12", "Ordinary Time 27:\n        Gospel  Mark 10\n\n"),
    ("AC,Harvest,1,,,Luke 12", "Ordinary Time 27:\n        Gospel  Mark 10\n\n"),
  )

  expect planned("2027-10", "{autumn}\n{harvest}").stdout.contains("{heading} {expected}")
}

test "of two occasions on one Sunday, the higher priority is read and the other gives way"
    with scenarios {
  (winner, loser) = each(("Covenant Service", "Gift Day"), ("Gift Day", "Covenant Service"))
  printed = planned(
    "2027-11",
    "{winter_table}\nABC,{loser},2,,,John 15\nABC,{winner},1,,,Luke 21",
    "{example_rules}occasion Gift Day: 2 January 2028",
  ).stdout
  heading = " 2 Jan  Christmas 2 / Covenant Service / Gift Day"
  expect printed.contains("{heading}\n        Readings for {winner}:\n        Gospel  Luke 21\n\n")
  expect printed.contains(" 2 Jan  {loser}\n          Gospel  John 15\n\nMISSED PARTS")
}
