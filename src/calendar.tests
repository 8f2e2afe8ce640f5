import ./helpers { date, sunday }

test "a date that isn't a Sunday has no number" {
  expect sunday_of(date("2027-03-27")) is none
  expect date_of(sunday("2027-03-28")) == date("2027-03-28")
  expect date_of(sunday("1969-12-28") + 1) == date("1970-01-04")
}

test "the chapel meets on the first, third and fifth Sundays" {
  first = sunday("2027-05-02")
  held = List.filled_by(6, week => is_usual([1, 3, 5], first + week))
  expect held == [true, false, true, false, true, true]
}

test "29 February can be a fifth Sunday" { expect is_usual([5], sunday("2032-02-29")) }

test "a quarter includes a Sunday on its first day or its last" {
  expect quarter(YearMonth { year: 2026, month: 11 })
    == Stretch { first: sunday("2026-11-01"), end: sunday("2027-02-07") }
}
