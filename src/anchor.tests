import ./helpers { sunday }

fn falls(text: Str, year: Int) -> Text {
  "{calendar.date_of(parse(text).in_year(year) else panic("it has no date of its own"))}"
}

expect falls("4th Sunday before 25 December", 2026) == "2026-11-29"
expect falls("Sunday nearest 11 November", 2027) == "2027-11-14"
expect falls("the First Sunday of Oct", 2027) == "2027-10-03"
expect falls("4th Sunday in February", 2032) == "2032-02-22"
expect falls("last Sunday in February", 2032) == "2032-02-29"
expect falls("2nd Sunday after 25 December", 2027) == "2028-01-02"

test "an ordinal can be a word or a number" {
  words = "first second third fourth fifth sixth seventh eighth ninth 10th 21st 23rd 52nd"
  expect words.words().filter_map(word => parse_ordinal(word))
    == [1, 2, 3, 4, 5, 6, 7, 8, 9, 10, 21, 23, 52]
}

test "when the day itself is a Sunday, only 'on or' and 'nearest' count it" {
  expect falls("Sunday on or after 25 December", 2033) == "2033-12-25"
  expect falls("Sunday on or before 25 December", 2033) == "2033-12-25"
  expect falls("Sunday nearest 25 December", 2033) == "2033-12-25"
  expect falls("Sunday after 25 December", 2033) == "2034-01-01"
  expect falls("Sunday before 25 December", 2033) == "2033-12-18"
}

test "an anchor can be measured from Easter or Advent" {
  lent = parse("6th Sunday before Easter")
  expect lent == Anchor { relation: :before(6), point: :easter }
  expect lent.relation.to(calendar.date_of(sunday("2027-03-28")).day_number())
    == sunday("2027-02-14")
  expect parse("Advent") == Anchor { relation: :on_or_after, point: :advent }
}

test "an anchor that some years don't have, or that isn't a Sunday, is refused" {
  text = each(
    "",
    "Sunday",
    "25 December",
    "5th Sunday in May",
    "Sunday after 29 February",
    "Sunday after 31 April",
    "0th Sunday after Easter",
    "53rd Sunday after Easter",
    "Sunday after Easter Monday",
  )

  expect parse(text) fails BadLine { .. }
}
