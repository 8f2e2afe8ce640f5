// Gathers the offers into "Could add" lines, and puts each service's lines in order.
import ./calendar { Sunday }
import ./offers { Offer, go_by_weeks, needs_line }

// `positions` say which of the offers share the line.
pub data Line { sunday: Sunday, words: Text, positions: List<Size> }

data LineKey { sunday: Sunday, words: Text }

// A run is one passage's lines at one service, in the order of their weeks.
data RunKey { sunday: Sunday, passage: Text }

pub spec fn is_among(offers: [Offer], line: Line) -> Bool {
  every at in line.positions {
    at < offers.size and needs_line(offers[at]) and offers[at].sunday == line.sunday
  }
}

// Returns the positions of the parts that need a line, in the order of the weeks that they go by.
// The offers already have the lost weeks of one gap in order.
pub fn in_week_order(offers: [Offer]) -> List<Size> {
  claim every at: Size {
    result.has(at) == (at < offers.size and needs_line(offers[at]))
  }

  claim go_by_weeks(offers, result)

  List
    .filled_by(offers.size, at => Size(at))
    .filter(at => offers[at].has_line())
    .sorted_by(at => (offers[at].place.point(), at))
}

// Returns the lines that come directly before each line, in any run.
fn predecessors_in(runs: [List<LineKey>]) -> Map<LineKey, List<LineKey>> {
  var predecessors = Map<LineKey, List<LineKey>>()
  for run in runs {
    for at in 1..run.size { predecessors.get_or_insert(run[at], []).push(run[at - 1]) }
  }

  predecessors
}

// A line is visited when it's met, and is listed once its predecessors have been.
type Step = visit(LineKey) | list(LineKey)

// Joins the runs, and has each line once. Where runs share a line, what leads up to it in any of
// them is brought forward, so each keeps its order unless they contradict one another.
//
// This is a depth-first search. It keeps a stack of its own, since it may go back through a whole
// run, which can be as long as the table. A line is visited only once, and that ends the search
// where two runs contradict one another.
fn merged(runs: [List<LineKey>]) -> List<LineKey> {
  predecessors = predecessors_in(runs)
  var listed = List<LineKey>(), visited = Set<LineKey>(), stack = List<Step>()
  for start in runs.flat_map(run => run) {
    stack.push(:visit(start))
    while stack.pop() is some(step) {
      match step {
        :list(line) => listed.push(line)
        :visit(line) => {
          if not visited.add(line) { continue }

          // What is pushed last is done first.
          stack.push(:list(line))
          earlier = predecessors.get(line) else continue
          for other in reverse earlier { stack.push(:visit(other)) }
        }
      }
    }
  }

  listed
}

// Returns the lines, with each service's as it prints them: by passage, and then by earliest week.
pub fn lines_of(offers: [Offer]) -> List<Line> {
  claim every line in result { is_among(offers, line) }

  var lines = Map<LineKey, Line>(), runs = Map<RunKey, Set<LineKey>>()
  for at in in_week_order(offers).sorted_by(at => offers[at].passage()) {
    invariant every its, line in lines { line.sunday == its.sunday and is_among(offers, line) }

    sunday = offers[at].sunday
    key = LineKey { sunday, words: offers[at].words() }
    lines.get_or_insert(key, Line { sunday, words: key.words, positions: [] }).positions.push(at)
    runs.get_or_insert(RunKey { sunday, passage: offers[at].passage() }, Set()).add(key)
  }

  merged(runs.map((_, run) => run.keys())).map(key => lines.get(key) else panic("it's a line's"))
}
