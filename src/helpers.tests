// Helpers that several modules' tests share.
import time { Date }
import ./calendar { Sunday }

pub fn date(text: Str) -> Date { Date.parse(text) else panic("{text} isn't a date") }

pub fn sunday(text: Str) -> Sunday {
  calendar.sunday_of(date(text)) else panic("{text} isn't a Sunday")
}
