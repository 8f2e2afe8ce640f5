// Helpers that several modules' tests share.
import time { Date }
import ./calendar { Sunday }

pub fn date(text: Str) -> Date { Date.parse(text) else panic("{text} isn't a date") }

pub fn sunday(text: Str) -> Sunday {
  calendar.sunday_of(date(text)) else panic("{text} isn't a Sunday")
}

pub const example_rules: Str = embed "../example/rules.txt"

// These include the earliest possible Easter, in 2285, and the latest, in 2038.
pub const easter_dates = "2026-04-05\n2027-03-28\n2028-04-16\n2034-04-09\n2038-04-25\n2285-03-22\n"
pub const example_readings: Str = embed "../example/readings.csv"
