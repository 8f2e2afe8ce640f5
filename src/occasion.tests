import ./helpers { sunday }

fn parsed(text: Str) -> Occasion { parse(1, "Harvest", text) }

expect parsed(" 25 December").when == :if_sunday(Yearly { month: 12, day: 25 })
expect parsed("3 October 2027 ; or the next service").when == :once(sunday("2027-10-03"))
expect parsed("Easter").if_closed == :missed
expect parsed("Easter; Or the previous service").if_closed == :previous_service
expect parsed("4 October 2027") fails BadLine { message: "4 October 2027 isn't a Sunday" }
expect parsed(each("Easter; or later", "Easter;", "autumn")) fails BadLine { .. }

test "an occasion moves only as far as the first service" {
  due = sunday("2027-09-26")
  expect kept_on([1, 3, 5], :next_service, due) == sunday("2027-10-03")
  expect kept_on([1, 3, 5], :previous_service, due) == sunday("2027-09-19")
  expect kept_on([5], :next_service, due) == sunday("2027-10-31")
}

// There's no fifth Sunday between 31 October and 30 January.
test "an occasion moves eight weeks, and not nine" {
  expect kept_on([5], :next_service, sunday("2027-12-05")) == sunday("2028-01-30")
  expect kept_on([5], :next_service, sunday("2027-11-28")) == sunday("2027-11-28")
  expect kept_on([5], :previous_service, sunday("2027-12-26")) == sunday("2027-10-31")
  expect kept_on([5], :previous_service, sunday("2028-01-02")) == sunday("2028-01-02")
}
