import ./helpers { sunday }

fn parsed(text: Str) -> Occasion { parse("Harvest", text) }

expect parsed(" 25 December").when == :if_sunday(Yearly { month: 12, day: 25 })
expect parsed("3 October 2027 ; or the next service").when == :once(sunday("2027-10-03"))
expect parsed("Easter").if_closed == :missed
expect parsed("Easter; Or the previous service").if_closed == :previous_service
expect parsed("4 October 2027") fails BadLine { message: "4 October 2027 isn't a Sunday" }
expect parsed(each("Easter; or later", "Easter;", "autumn")) fails BadLine { .. }

test "an occasion moves only as far as the first service" {
  due = sunday("2027-09-26")
  expect kept_on([due - 3, due - 1, due + 1, due + 3], :next_service, due) == sunday("2027-10-03")
  expect kept_on([due - 3, due - 1, due + 1, due + 3], :previous_service, due)
    == sunday("2027-09-19")
  expect kept_on([due - 4, due + 5], :next_service, due) == sunday("2027-10-31")
}

test "an occasion moves eight weeks, and not nine" {
  services = [sunday("2027-10-31"), sunday("2028-01-30")]
  expect kept_on(services, :next_service, sunday("2027-12-05")) == sunday("2028-01-30")
  expect kept_on(services, :next_service, sunday("2027-11-28")) == sunday("2027-11-28")
  expect kept_on(services, :previous_service, sunday("2027-12-26")) == sunday("2027-10-31")
  expect kept_on(services, :previous_service, sunday("2028-01-02")) == sunday("2028-01-02")
}
