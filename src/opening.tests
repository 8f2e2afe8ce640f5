import ./helpers { date, sunday }

fn parsed(text: Str) -> Opening { parse(Map(), 1, true, text) }

expect parsed(each(" 18 July 2027", "2027-07-18 ; Baptism")).scope == :date(sunday("2027-07-18"))
expect parsed("19 July 2027") fails BadLine { message: "19 July 2027 isn't a Sunday" }

test "all that follows the first semicolon is the note, and an empty one is none" {
  expect parsed("18 July 2027; In the hall; 3:30 pm").note == "In the hall; 3:30 pm"
  expect parsed(each("18 July 2027", "18 July 2027;", "18 July 2027; ")).note is none
}

test "a span has a year at both ends or at neither" {
  expect parsed("1 March 2027 TO 2027-04-30").scope
    == :dates(date("2027-03-01"), date("2027-04-30"))
  expect parsed("22 Dec to 29 February").scope == :days((12, 22), (2, 29))
  words = each(
    "1 March to 30 April 2027",
    "1 March 2027 to 30 April",
    "1 March to 31 April",
    "1 February to 30 February",
    "1 February 2027 to 29 February 2027",
    "1 March to 2 April to 3 May",
    "Advent to Easter",
    "1 March to",
    "to 1 March",
  )

  expect parsed(words) fails BadLine { .. }
}

test "a span of dates has to run forward, and have a Sunday" {
  expect parsed("9 May 2027 to 2 May 2027") fails BadLine {
    message: "this span ends before it begins",
  }

  expect parsed(each("3 May 2027 to 8 May 2027", "9999-12-27 to 9999-12-31")) fails BadLine {
    message: "this span has no Sunday",
  }

  span = each("2 May 2027 to 2 May 2027", "3 May 2027 to 9 May 2027", "0000-01-01 to 9999-12-31")
  expect parsed(span) succeeds
}

test "any other words have to give a Sunday, as an occasion's do" {
  words = each("Easter", "Sunday nearest 11 November", "25 December")
  expect parsed(words).scope == :due([occasion.parse_when(words)])
}

test "words that are none of the four kinds are refused" {
  words = each("", "; Repairs", "29 February", "31 June 2027", "5th Sunday in May", "Harvest")
  expect parsed(words) fails BadLine { .. }
}
