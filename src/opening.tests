import ./helpers { sunday }

fn parsed(text: Str) -> Opening { parse(1, true, text) }

expect parsed(each(" 18 July 2027", "2027-07-18 ; Baptism")).scope == :date(sunday("2027-07-18"))
expect parsed("19 July 2027") fails BadLine { message: "19 July 2027 isn't a Sunday" }

test "all that follows the first semicolon is the note, and an empty one is none" {
  expect parsed("18 July 2027; In the hall; 3:30 pm").note == "In the hall; 3:30 pm"
  expect parsed(each("18 July 2027", "18 July 2027;", "18 July 2027; ")).note is none
}
