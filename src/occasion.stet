// Local occasions such as harvest, and the services at which they are kept.
import ./anchor { Anchor, Yearly }
import ./calendar { Nth, Sunday }
import ./input { BadLine }

// `if_sunday` is a day such as 25 December, which counts only in the years when it's a Sunday.
pub type When = anchored(Anchor) | if_sunday(Yearly) | once(Sunday)

// What becomes of an occasion that falls when the chapel is closed.
pub type IfClosed = missed | next_service | previous_service

pub data Occasion { line: Int, name: Text, when: When, if_closed: IfClosed }

fn parse_when(text: Str) -> When {
  if anchor.parse_yearly(text.words().list()) is some(day) { return :if_sunday(day) }
  date = input.parse_date(text) else return :anchored(anchor.parse(text))
  :once(calendar.sunday_of(date) else fail BadLine { message: "{text} isn't a Sunday" })
}

fn parse_if_closed(text: Str) -> IfClosed {
  if text.equals_no_case_ascii("or the next service") { return :next_service }
  if text.equals_no_case_ascii("or the previous service") { return :previous_service }
  choices = `"or the next service" or "or the previous service"`
  fail BadLine { message: "after the \";\", expected {choices}" }
}

// Reads words such as "last Sunday in September; or the next service".
pub fn parse(line: Int, name: Str, text: Str) -> Occasion {
  (when, move) = text.cut(';')
  if_closed = if move is some(words) { parse_if_closed(words.trim()) } else { IfClosed.missed }
  Occasion { line, name, when: parse_when(when.trim()), if_closed }
}

// Whether an occasion stays where it's due, or moves as its rule says and passes no service.
pub spec fn moves_to(meets: [Nth], if_closed: IfClosed, due: Sunday, kept: Sunday) -> Bool {
  match if_closed {
    :missed => kept == due
    :next_service => kept >= due and is_only_service(meets, kept, due, kept)
    :previous_service => kept <= due and is_only_service(meets, kept, kept, due)
  }
}

spec fn is_only_service(meets: [Nth], service: Sunday, first: Sunday, last: Sunday) -> Bool {
  every sunday: Sunday {
    if first <= sunday <= last { calendar.has_service(meets, sunday) == (sunday == service) }
  }
}

// Returns the Sunday for an occasion that is due on `due`.
pub fn kept_on(meets: [Nth], if_closed: IfClosed, due: Sunday) -> Sunday {
  require meets.size > 0

  claim if if_closed is :missed or calendar.has_service(meets, due) { result == due }
  claim if if_closed is not :missed { calendar.has_service(meets, result) }
  claim if if_closed is :next_service { result >= due } else { result <= due }
  claim moves_to(meets, if_closed, due, result)
  claim every other: Sunday {
    if moves_to(meets, if_closed, due, other) { other == result }
  }

  step = match if_closed {
    :missed => return due
    :next_service => 1
    :previous_service => -1
  }

  var sunday = due
  while not calendar.has_service(meets, sunday) {
    invariant every passed: Sunday {
      if due <= passed < sunday or sunday < passed <= due {
        not calendar.has_service(meets, passed)
      }
    }

    sunday += step
  }

  sunday
}
