// Gathers the offers into "Could add" lines, and puts each service's lines in order.
import ./calendar { Sunday }
import ./offers { Offer, go_by_weeks, needs_line }

// `positions` say which of the offers share the line.
pub data Line { sunday: Sunday, words: Text, positions: List<Size> }

// A line's Sunday and its words.
type LineKey = (Sunday, Text)

pub spec fn is_among(offers: [Offer], line: Line) -> Bool {
  every at in line.positions {
    at < offers.size and needs_line(offers[at]) and offers[at].sunday == line.sunday
  }
}

// Returns the positions of the parts that need a line, in the order of the weeks that they go by.
// The offers already have the lost weeks of one gap in order.
pub fn in_week_order(offers: [Offer]) -> List<Size> {
  claim every at: Size {
    result.has(at) == (at < offers.size and needs_line(offers[at]))
  }

  claim go_by_weeks(offers, result)

  List
    .filled_by(offers.size, at => Size(at))
    .filter(at => offers[at].has_line())
    .sorted_by(at => (offers[at].place.point(), at))
}

// Joins the runs, and has each line once. Where runs share a line, what leads up to it in any of
// them is brought forward, so each keeps its order unless they contradict one another.
fn merged(runs: [List<LineKey>]) -> List<LineKey> {
  var follows = Map<LineKey, Deque<LineKey>>()
  for run in runs {
    for at in 1..run.size {
      follows.get_or_insert(run[at], Deque()).push_back(run[at - 1])
    }
  }

  var all = List<LineKey>(), begun = Set<LineKey>(), waiting = List<LineKey>()
  for next in runs.flat_map(run => run) {
    if begun.add(next) { waiting.push(next) }
    while waiting.pop() is some(key) {
      if edit follows.get(key) is some(others) and others.pop_front() is some(earlier) {
        waiting.push(key)
        if begun.add(earlier) { waiting.push(earlier) }
      } else {
        all.push(key)
      }
    }
  }

  all
}

// Returns the lines, with each service's as it prints them: by passage, and then by earliest week.
pub fn lines_of(offers: [Offer]) -> List<Line> {
  claim every line in result { is_among(offers, line) }

  var lines = Map<LineKey, Line>(), runs = Map<(Sunday, Text), Set<LineKey>>()
  for at in in_week_order(offers).sorted_by(at => offers[at].passage()) {
    invariant every its, line in lines { line.sunday == its.0 and is_among(offers, line) }

    sunday = offers[at].sunday
    key = (sunday, offers[at].words())
    lines.get_or_insert(key, Line { sunday, words: key.1, positions: [] }).positions.push(at)
    runs.get_or_insert((sunday, offers[at].passage()), Set()).add(key)
  }

  merged(runs.map((_, run) => run.keys())).map(key => lines.get(key) else panic("it's a line's"))
}
