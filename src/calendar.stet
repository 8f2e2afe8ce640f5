// Sundays on the real calendar, and which of them the chapel usually meets on.
import time { Date, YearMonth }

// Sundays are numbered in order, so one week later is `sunday + 1`. Sunday 0 is 4 January 1970, and
// the range is that of a Date.
pub type Sunday = Int where -102_790 <= it <= 418_984

// The first month of a plan. The Gregorian calendar's first whole year is 1583, and a season's
// anchor can reach a few years ahead of the plan.
pub type FirstMonth = YearMonth where 1583 <= it.year <= 9990, "the year must be from 1583 to 9990"

// A Sunday's place in its month.
pub type Nth = Int where 1 <= it <= 5

pub spec fn day_of(sunday: Int) -> Int { sunday * 7 + 3 }

pub fn date_of(sunday: Sunday) -> Date {
  claim time.epoch_day(result) == day_of(sunday)
  claim result.weekday() == 7

  Date.from_day_number(sunday * 7 + 3)
}

// Writes a Sunday as "29 November 2026".
pub fn long_date(sunday: Sunday) -> Text {
  date = date_of(sunday)
  "{date.day} {time.month_names[date.month - 1]} {date.year}"
}

// `day` is a Date's day number.
pub fn sunday_on_or_after(day: Int) -> Sunday {
  claim day <= day_of(result) < day + 7

  (day - 3).ceil_div(7)
}

// Returns none if the date is another day of the week.
pub fn sunday_of(date: Date) -> Sunday? {
  claim (result is not none) == (date.weekday() == 7)
  claim if result is some(sunday) { day_of(sunday) == date.day_number() }

  if date.weekday() != 7 { return none }
  sunday_on_or_after(date.day_number())
}

// `meets` lists the Sundays of each month that usually have a service.
pub fn is_usual(meets: [Nth], sunday: Sunday) -> Bool {
  claim result == any nth in meets { nth * 7 - 7 < date_of(sunday).day <= nth * 7 }

  meets.has(date_of(sunday).day.ceil_div(7))
}

// The Sundays from `first` up to, but not including, `end`.
pub data Stretch { first: Sunday, end: Sunday }

pub fn Stretch.has(self, sunday: Int) -> Bool { @first <= sunday < @end }

pub fn last_month(first: FirstMonth) -> YearMonth {
  claim 12 * result.year + result.month == 12 * first.year + first.month + 2

  first.plus_months(2) else panic("a first month is years before the calendar ends")
}

// Returns the Sundays of the three months that begin with `first`.
pub fn quarter(first: FirstMonth) -> Stretch {
  claim every sunday: Sunday {
    result.has(sunday)
      == (first.first_day().day_number()
        <= day_of(sunday)
        <= last_month(first).last_day().day_number())
  }

  Stretch {
    first: sunday_on_or_after(first.first_day().day_number()),
    end: sunday_on_or_after(last_month(first).last_day().day_number() + 1),
  }
}
