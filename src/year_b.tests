// Sets a few rows against 2026 to 2027, for the tests of what is missed and where it's offered.
import ./calendar
import ./church_year { ChurchYear }
import ./easter
import ./extras
import ./helpers { easter_dates, example_rules }
import ./missed { Miss }
import ./readings { ReadingSet }
import ./rules { ExtrasLimit }

pub data YearB { sets: List<ReadingSet>, year: ChurchYear, misses: List<Miss>, limit: ExtrasLimit? }

// Each row has its years, a Sunday, a priority and a reading for each of the `headings`.
pub fn YearB.new(rules_text: Str, headings: Str, rows: [Text]) -> YearB {
  her_rules = rules.parse(rules_text)
  sets = readings.parse(her_rules, "Year,Sunday,Priority,{headings}\n{rows.join("\n")}")
  year = church_year.lay_out(her_rules, easter.parse(easter_dates), 2026)
  YearB { sets, year, misses: missed.find(sets, year), limit: her_rules.extras_limit }
}

// Describes the year's offers, under the example's rules and these lines. Each row is a Sunday, a
// priority and two readings.
pub fn shared(lines: Str, rows: [Str]) -> List<Text> {
  b = YearB("{example_rules}{lines}", "Epistle,Gospel", rows.map(row => "B,{row}"))
  extras.share_out(b.sets, b.year, b.misses, b.limit).map(offer => {
    mark = if offer.is_over_limit { " (over)" } else { "" }
    "{calendar.date_of(offer.sunday)} {offer.words()}{mark}"
  })
}

// Ordinary Time 14 is 4 July.
pub const one_service = "closed: 1 January to 31 December\nopen: 4 July 2027\n"
