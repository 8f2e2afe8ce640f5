// The steward's rules: the cycle, the Sundays on which the chapel meets, the seasons, the
// occasions, the lines that open or close the chapel, and the limit on extra readings.
import ./anchor { Anchor }
import ./calendar { Nth }
import ./cycle { Cycle }
import ./input { BadLine, Mistake }
import ./occasion { Occasion, When }
import ./opening { Opening }

pub type WeekNumber = Int where 1 <= it <= 53

// The most "Could add" lines that a service should have.
pub type ExtrasLimit = Int where 1 <= it <= 99

// A season's weeks are counted so that `week` falls on `anchor`.
pub data Numbering { week: WeekNumber, anchor: Anchor }

pub data Season { line: Int, name: Text, starts: Anchor, numbering: Numbering }

// The seasons are in the order of the church's year, and the first is Advent.
pub data Rules {
  cycle: Cycle,
  meets: List<Nth>,
  seasons: List<Season>,
  occasions: List<Occasion>,
  openings: List<Opening>,
  extras_limit: ExtrasLimit?,
}
  where meets.size > 0 and seasons.size > 0 and every i in 0..seasons.size {
    every j in 0..i { seasons[j].name != seasons[i].name }
  }

// Returns the one of `names` that is this name, apart from its capitals and spacing.
fn spelling(names: [Text], name: Str) -> Text? {
  key = input.name_key(name)
  try names.first_where(known => input.name_key(known) == key)
}

// Returns the season's name as the rules spell it.
pub fn Rules.season_called(self, name: Str) -> Text? { spelling(@seasons.map(s => s.name), name) }

pub fn Rules.occasion_called(self, name: Str) -> Text? {
  spelling(@occasions.map(o => o.name), name)
}

// An `open:` or `closed:` line is read last, since it may name an occasion below it.
data UnreadOpening { line: Int, is_open: Bool, text: Text }

// The rules that have been read so far.
type Draft {
  cycle: Cycle? = none,
  meets: List<Nth>? = none,
  seasons: List<Season> = [],
  occasions: List<Occasion> = [],
  openings: List<UnreadOpening> = [],
  extras_limit: ExtrasLimit? = none,
}

fn parse_cycle(text: Str) -> Cycle? {
  lower = text.lower_ascii()
  ["advent", year, "begins", "year", letter] = lower.words().list() else return none
  if year.size != 4 { return none }
  Cycle { advent: try u16.of(try year.parse_digits(10)), letter: try cycle.parse_letter(letter) }
}

fn parse_meets(text: Str) -> List<Nth>? {
  lower = text.lower_ascii().replace(",", " ")
  var meets = List<Nth>()
  for word in lower.words() {
    if word != "and" { meets.push(try Nth.of(try anchor.parse_ordinal(word))) }
  }

  if meets.is_empty() { none } else { meets }
}

fn parse_extras_limit(text: Str) -> ExtrasLimit? {
  ExtrasLimit.of(try text.trim().parse_digits(10))
}

fn parse_numbering(text: Str) -> Numbering {
  if text.words().list() is [week, digits, verb, ..]
      and week.equals_no_case_ascii("week")
      and verb.equals_no_case_ascii("is")
      and digits.to_int() is some(number)
      and 1 <= number <= 53 {
    return Numbering { week: number, anchor: anchor.parse(text.words().list()[3..].join(" ")) }
  }

  fail BadLine {
    message: `after the ";", expected words such as "week 34 is Sunday before Advent"`,
  }
}

// The table of readings writes a week as "Lent 3", so a name that ended in a number could be two
// things.
fn Draft.check_name(self, name: Str) {
  last = name.words().last() else fail BadLine { message: `expected a name before the ":"` }
  if last.to_int() is not none { fail BadLine { message: "a name can't end with a number" } }
  if spelling(@seasons.map(s => s.name), name) is not none {
    fail BadLine { message: "there is already a season called {name}" }
  }
}

// An occasion may have several lines, such as one for each year's date.
fn Draft.add_occasion(edit self, name: Str, text: Str) {
  @check_name(name)
  first_spelling = spelling(@occasions.map(o => o.name), name) else name
  @occasions.push(occasion.parse(first_spelling, text))
}

fn Draft.add_season(edit self, line: Int, name: Str, text: Str) {
  @check_name(name)
  if spelling(@occasions.map(o => o.name), name) is not none {
    fail BadLine { message: "there is already an occasion called {name}" }
  }

  (start, counting) = text.cut(';')
  starts = anchor.parse(start)
  if @seasons.is_empty() {
    if input.name_key(name) != "advent" {
      fail BadLine { message: "the first season must be Advent" }
    }

    if starts.point is :easter | :advent {
      fail BadLine { message: "Advent must be measured from a date, such as 25 December" }
    }
  }

  numbering = match counting {
    some(words) => parse_numbering(words)
    none => Numbering { week: 1, anchor: starts }
  }

  @seasons.push(Season { line, name, starts, numbering })
}

fn Draft.add_line(edit self, line: Int, text: Str) {
  (heading, some(value)) = text.cut(':') else fail BadLine { message: `expected a ":"` }
  (keyword, rest) = heading.cut(' ')
  name = (rest else "").trim()
  kind = keyword.lower_ascii()
  match (kind[..], name) {
    ("cycle", "") => {
      if @cycle is not none { fail BadLine { message: "the cycle is already given" } }
      @cycle = parse_cycle(value)
        else fail BadLine { message: `expected words such as "Advent 2025 begins Year A"` }
    }
    ("meets", "") => {
      if @meets is not none {
        fail BadLine { message: "the chapel's Sundays are already given" }
      }

      @meets = parse_meets(value)
        else fail BadLine { message: `expected Sundays of the month, such as "1st, 3rd and 5th"` }
    }
    ("open" | "closed", "") => {
      @openings.push(UnreadOpening { line, is_open: kind == "open", text: value })
    }
    ("extras", "") => {
      if @extras_limit is not none {
        fail BadLine { message: "the limit on extras is already given" }
      }

      @extras_limit = parse_extras_limit(value)
        else fail BadLine { message: "expected a whole number from 1 to 99" }
    }
    ("season", _) => @add_season(line, name, value)
    ("occasion", _) => @add_occasion(name, value)
    else => fail BadLine {
      message: `expected "cycle:", "meets:", "open:", "closed:", "extras:", "season NAME:" or "occasion NAME:"`,
    }
  }
}

fn Draft.read_openings(self) -> List<Opening> {
  var by_name = Map<Text, List<When>>(), openings = List<Opening>()
  for local in @occasions {
    by_name.get_or_insert(input.name_key(local.name), []).push(local.when)
  }

  for unread in @openings {
    parsed = opening.parse(by_name, unread.line, unread.is_open, unread.text) catch e {
      fail Mistake { source: :rules, line: unread.line, message: e.message }
    }

    openings.push(parsed)
  }

  openings
}

fn missing(example: Str) -> Mistake {
  Mistake { source: :rules, message: "it needs a line such as \"{example}\"" }
}

pub fn parse(text: Str) -> Rules {
  var draft = Draft {}
  input.for_each_line(:rules, text, (number, line) => draft.add_line(number, line))
  openings = draft.read_openings()
  known = draft.cycle else fail missing("cycle: Advent 2025 begins Year A")
  if draft.seasons.is_empty() { fail missing("season Advent: 4th Sunday before 25 December") }
  meets = draft.meets else [1, 3, 5]
  Rules {
    cycle: known,
    meets,
    seasons: draft.seasons,
    occasions: draft.occasions,
    openings,
    extras_limit: draft.extras_limit,
  }
}
