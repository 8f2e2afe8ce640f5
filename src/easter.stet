// The steward's list of Easter dates, one to a line.
import time { Date }
import ./calendar { Sunday }
import ./input { BadLine, Mistake }

pub type Easters { by_year: Map<Int, Sunday> }

fn is_possible(date: Date) -> Bool {
  (date.month == 3 and date.day >= 22) or (date.month == 4 and date.day <= 25)
}

// Returns the five Sundays from 22 March to 25 April.
pub fn possible_in(year: Int) -> List<Sunday> {
  earliest = Date.of(year, 3, 22) else panic("the year is near a plan")
  List.filled_by(5, week => calendar.sunday_on_or_after(earliest.day_number() + 7 * week))
}

pub fn parse(text: Str) -> Easters {
  var by_year = Map<Int, Sunday>()
  input.for_each_line(:easter, text, (_, line) => {
    date = input.parse_date(line)
      else fail BadLine { message: "expected a date such as 28 March 2027, not \"{line}\"" }
    sunday = calendar.sunday_of(date) else fail BadLine { message: "{line} isn't a Sunday" }
    if not is_possible(date) {
      fail BadLine { message: "Easter falls from 22 March to 25 April" }
    }

    if by_year.has(date.year) {
      fail BadLine { message: "Easter {date.year} is already listed" }
    }

    by_year[date.year] = sunday
  })

  Easters { by_year }
}

pub fn Easters.listed(self, year: Int) -> Sunday? { @by_year.get(year) }

pub fn Easters.in_year(self, year: Int) -> Sunday {
  @listed(year)
    else fail Mistake { source: :easter, message: "this plan needs the date of Easter {year}" }
}
