// Local occasions such as harvest, and the services at which they are kept.
import ./anchor { Anchor, Yearly }
import ./calendar { Sunday }
import ./input { BadLine }

// `if_sunday` is a day such as 25 December, which counts only in the years when it's a Sunday.
pub type When = anchored(Anchor) | if_sunday(Yearly) | once(Sunday)

// What becomes of an occasion that falls when the chapel is closed.
pub type IfClosed = missed | next_service | previous_service

pub data Occasion { name: Text, when: When, if_closed: IfClosed }

pub fn parse_when(text: Str) -> When {
  if anchor.parse_yearly(text.words().list()) is some(day) { return :if_sunday(day) }
  date = input.parse_date(text) else return :anchored(anchor.parse(text))
  :once(calendar.sunday_of(date) else fail BadLine { message: "{text} isn't a Sunday" })
}

fn parse_if_closed(text: Str) -> IfClosed {
  if text.equals_no_case_ascii("or the next service") { return :next_service }
  if text.equals_no_case_ascii("or the previous service") { return :previous_service }
  choices = `"or the next service" or "or the previous service"`
  fail BadLine { message: "after the \";\", expected {choices}" }
}

// Reads words such as "last Sunday in September; or the next service".
pub fn parse(name: Str, text: Str) -> Occasion {
  (when, move) = text.cut(';')
  if_closed = if move is some(words) { parse_if_closed(words.trim()) } else { IfClosed.missed }
  Occasion { name, when: parse_when(when.trim()), if_closed }
}

// An occasion moves no more weeks than this, so that harvest isn't kept in February.
pub const longest_move = 8

// Whether an occasion moves as its rule says, to the first service within eight weeks, or else
// stays where it's due.
pub spec fn moves_to(services: [Sunday], if_closed: IfClosed, due: Sunday, kept: Sunday) -> Bool {
  match if_closed {
    :missed => kept == due
    :next_service => if services.has(kept) {
      due <= kept <= due + 8 and is_closed(services, due, kept - 1)
    } else {
      kept == due and is_closed(services, due, due + 8)
    }
    :previous_service => if services.has(kept) {
      due - 8 <= kept <= due and is_closed(services, kept + 1, due)
    } else {
      kept == due and is_closed(services, due - 8, due)
    }
  }
}

spec fn is_closed(services: [Sunday], first: Int, last: Int) -> Bool {
  every service in services { service < first or last < service }
}

// Returns the Sunday for an occasion that is due on `due`.
pub fn kept_on(services: [Sunday], if_closed: IfClosed, due: Sunday) -> Sunday {
  claim moves_to(services, if_closed, due, result)

  // No other Sunday would do, so `moves_to` says all there is to say of the answer.
  claim every other: Sunday {
    if moves_to(services, if_closed, due, other) { other == result }
  }

  step = match if_closed {
    :missed => return due
    :next_service => 1
    :previous_service => -1
  }

  for weeks in 0..=longest_move {
    sunday = Sunday(due + step * weeks)
    if services.has(sunday) { return sunday }
  }

  due
}
