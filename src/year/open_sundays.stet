// Applies the `open:` and `closed:` lines, to find which Sundays have a service.
import ../calendar { Sunday }
import ../input { Mistake }
import ../opening { Opening }
import ../rules { Rules }
import ./frame { Frame }

fn covers(frame: Frame, line: Opening, sunday: Sunday) -> Bool {
  match line.scope {
    :date(date) => date == sunday
    :dates(first, last) => first <= calendar.date_of(sunday) <= last
    :due(whens) => whens.any(when => frame.due_dates(when).has(sunday))
    :days(first, last) => opening.is_between(first, last, calendar.date_of(sunday))
  }
}

// Whether the line at `at` covers this Sunday, and any other that does is weaker, or is no stronger
// and comes earlier.
spec fn decides(frame: Frame, lines: [Opening], at: Size, sunday: Sunday) -> Bool {
  at < lines.size and covers(frame, lines[at], sunday) and every index, other in lines {
    if covers(frame, other, sunday) {
      opening.is_stronger(lines[at].scope, other.scope)
        or (index <= at and not opening.is_stronger(other.scope, lines[at].scope))
    }
  }
}

// Returns the line that decides whether this Sunday has a service, or none if `meets:` does.
pub fn deciding_line(frame: Frame, rules: Rules, sunday: Sunday) -> Opening? {
  claim (result is none) == every line in rules.openings { not covers(frame, line, sunday) }
  claim if result is some(decider) {
    any at, line in rules.openings {
      line == decider and decides(frame, rules.openings, at, sunday)
    }
  }

  var best: Size? = none
  for index, line in rules.openings {
    if best is some(leader)
        and opening.rank(rules.openings[leader].scope) < opening.rank(line.scope) {
      continue
    }

    if covers(frame, line, sunday) { best = index }
  }

  rules.openings[try best]
}

fn has_service(frame: Frame, rules: Rules, sunday: Sunday) -> Bool {
  deciding_line(frame, rules, sunday)?.is_open else calendar.is_usual(rules.meets, sunday)
}

// Returns the Sundays with a service in the year's surroundings. No service beyond them can change
// which occasions the year keeps.
pub fn services_around(frame: Frame, rules: Rules) -> List<Sunday> {
  claim every sunday: Sunday {
    result.has(sunday) == (frame.surroundings().has(sunday) and has_service(frame, rules, sunday))
  }

  around = frame.surroundings()
  var services = List<Sunday>()
  for sunday in around.first..around.end {
    if has_service(frame, rules, sunday) { services.push(sunday) }
  }

  services
}

// Whether the Sunday has the service and the note of its deciding line, or else goes by `meets:`.
pub spec fn is_decided(
  frame: Frame,
  rules: Rules,
  sunday: Sunday,
  is_open: Bool,
  note: Text?,
) -> Bool {
  if any line in rules.openings { covers(frame, line, sunday) } {
    any at, line in rules.openings {
      decides(frame, rules.openings, at, sunday) and is_open == line.is_open and note == line.note
    }
  } else {
    is_open == calendar.is_usual(rules.meets, sunday) and note is none
  }
}

// Refuses a year that has no service, at the line that cancels its first usual one.
pub fn check_services(frame: Frame, rules: Rules, services: [Sunday]) {
  claim fails == every service in services { not frame.sundays.has(service) }

  if services.any(service => frame.sundays.has(service)) { return }
  var usual = frame.sundays.first
  while not calendar.is_usual(rules.meets, usual) { usual += 1 }
  closing = deciding_line(frame, rules, usual) else panic("only a line cancels a service")
  advent_sunday = calendar.long_date(frame.sundays.first)
  message = "the church year from Advent Sunday, {advent_sunday}, has no service at all"
  fail Mistake { source: :rules, line: closing.line, message }
}
