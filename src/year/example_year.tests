// Lays out a year under the example's rules and any more, for the tests of each of its jobs.
import ../church_year { ChurchYear, Day, lay_out }
import ../easter
import ../helpers { easter_dates, example_rules, sunday }
import ../rules
import ./frame { year_of }

pub fn laid_out(year: Int, more_rules: Str = "") -> ChurchYear {
  lay_out(rules.parse("{example_rules}{more_rules}"), easter.parse(easter_dates), year)
}

pub fn day_on(date: Str, more_rules: Str = "") -> Day {
  year = laid_out(year_of(rules.parse(example_rules), sunday(date)), more_rules)
  year.days[sunday(date) - year.sundays.first]
}

pub fn occasions_on(date: Str, more_rules: Str = "") -> List<Text> {
  day_on(date, more_rules).occasions.map(observance => observance.name)
}
