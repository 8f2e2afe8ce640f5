import ./helpers { sunday }

fn complaint(text: Str) -> Text {
  _ = parse(text) catch e { return "{e}" }
  "accepted"
}

test "dates may be in any order, and at either end of Easter's range" {
  easters = parse("22 March 2285\n2038-04-25 # the latest\n")
  expect easters.in_year(2038) == sunday("2038-04-25")
  expect easters.in_year(2285) == sunday("2285-03-22")
  expect easters.in_year(2039) fails Mistake { source: :easter, .. }
}

test "a date that can't be Easter is refused" {
  expect complaint("\n27 March 2027") == "easter.txt, line 2: 27 March 2027 isn't a Sunday"
  expect complaint(each("21 March 2027", "26 April 2026"))
    == "easter.txt, line 1: Easter falls from 22 March to 25 April"
  expect complaint("28 March 2027\n4 April 2027")
    == "easter.txt, line 2: Easter 2027 is already listed"
  expect complaint("28/3/27")
    == `easter.txt, line 1: expected a date such as 28 March 2027, not "28/3/27"`
}

expect possible_in(2285).first() == sunday("2285-03-22")
expect possible_in(2038).last() == sunday("2038-04-25")
