import ./helpers { date }

expect parse_date(each("2027-09-05", "5 September 2027", "05 sept 2027")) == date("2027-09-05")
expect parse_date(each("", "5/9/2027", "5 Ju 2027", "31 June 2027", "5 May 27", "5 May")) is none
expect name_key(" Ordinary\u{a0} TIME ") == name_key("ordinary time")

test "comments, blank lines and Notepad's marks are skipped, and still counted" {
  var seen = List<(Int, Text)>()
  for_each_line(:rules, "\u{feff}a  b\r\n\r\n# note\r\n c # note", (number, line) => {
    seen.push((number, line))
  })

  expect seen == [(1, "a b"), (4, "c")]
}
