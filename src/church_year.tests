import ./helpers { easter_dates, example_rules, sunday }
import ./input { Mistake }
import ./year/example_year { laid_out }
import ./year/frame { advent, year_of }

test "the year changes on Advent Sunday" {
  example = rules.parse(example_rules)
  expect year_of(example, sunday("2027-11-21")) == 2026
  expect year_of(example, sunday("2027-11-28")) == 2027
  expect (laid_out(2026).letter, laid_out(2027).letter) == (Letter.b, Letter.c)
}

test "the year of the cycle comes from the steward's own line" {
  (known, letter) = each(
    ("2025 begins Year B", Letter.c),
    ("2025 begins Year C", Letter.a),
    ("2026 begins Year A", Letter.a),
    ("2030 begins Year A", Letter.c),
  )

  her_rules = rules.parse("{example_rules}".replace("2025 begins Year A", known))
  expect lay_out(her_rules, easter.parse(easter_dates), 2026).letter == letter
}

test "rules that don't make a year are refused" {
  expect laid_out(2026, "season Early: 30th Sunday before Easter") fails Mistake {
    source: :rules,
    line: 20,
    ..,
  }

  expect laid_out(2028) fails Mistake { source: :easter, .. }
  start = each("1st Sunday in October", "2nd Sunday after 25 December")
  odd = rules.parse("cycle: Advent 2025 begins Year A\nseason Advent: {start}")
  expect advent(odd, 2026) fails Mistake { line: 2, .. }
}
