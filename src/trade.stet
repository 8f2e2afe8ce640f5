// Puts each passage's lines back in the order of their weeks, after a limit has moved some.
import ./calendar { Sunday }
import ./catch_up { CatchUp, Offer, Service }
import ./could_add

// Whether they are parts of one passage that share a line.
spec fn share_a_line(a: CatchUp, b: CatchUp) -> Bool {
  a.part.passage == b.part.passage and a.part.reference == b.part.reference and a.offer == b.offer
}

// Whether the part at `at` has a line, and is the earliest of its passage on it.
spec fn leads(first: [CatchUp], at: Int) -> Bool {
  0 <= at < first.size
    and first[at].offer.fit is not :already_read
    and every other in 0..first.size {
      if share_a_line(first[other], first[at]) { not catch_up.is_earlier(first, other, at) }
    }
}

// Whether parts that first shared a line end up together, and each passage's lines end up in the
// order of their earliest weeks.
pub spec fn are_in_order(first: [CatchUp], last: [CatchUp]) -> Bool {
  last.size == first.size and every i in 0..first.size {
    every j in 0..first.size {
      if share_a_line(first[i], first[j]) {
        last[i].offer.sunday == last[j].offer.sunday
      } else if first[i].part.passage == first[j].part.passage
          and leads(first, i)
          and leads(first, j)
          and catch_up.is_earlier(first, i, j) {
        last[i].offer.sunday <= last[j].offer.sunday
      }
    }
  }
}

// The parts of one passage that share a line when they are first placed. They trade as one.
data Bundle { passage: Text?, reference: Text, offer: Offer }

fn bundle_of(found: CatchUp) -> Bundle {
  Bundle { passage: found.part.passage, reference: found.part.reference, offer: found.offer }
}

// Returns the position of each bundle's earliest part, in the order of their weeks.
fn leaders_of(first: [CatchUp]) -> Map<Bundle, Size> {
  var leaders = Map<Bundle, Size>()
  for at in could_add.in_week_order(first) {
    bundle = bundle_of(first[at])
    if not leaders.has(bundle) { leaders[bundle] = at }
  }

  leaders
}

// Deals the dates at these positions out to them again, the earliest first.
fn deal(edit dates: List<Sunday>, positions: [Size]) {
  sorted = positions.map(at => dates[at]).sorted()
  for turn, at in positions { dates[at] = sorted[turn] }
}

// `dates` are those of the `first` offers after the moves. Returns the offers as they are once each
// passage's lines have traded those dates, worded for their new services.
pub fn traded(services: [Service], first: [CatchUp], take dates: List<Sunday>) -> List<CatchUp> {
  leaders = leaders_of(first)
  for _, passage in leaders.values().group_by(at => first[at].part.passage) {
    deal(edit dates, passage)
  }

  first.map(found => {
    leader = leaders.get(bundle_of(found)) else return found
    host = services.first_where(each => each.sunday == dates[leader])
      else panic("a part is offered at a service")
    found.offered_at(host)
  })
}
