// Puts each passage's lines back in the order of their weeks, after a limit has moved some.
import ./catch_up { CatchUp }

// Whether they are parts of one passage that share a line.
spec fn share_a_line(a: CatchUp, b: CatchUp) -> Bool {
  a.part.passage == b.part.passage and a.part.reference == b.part.reference and a.offer == b.offer
}

// Whether the part at `at` has a line, and is the earliest of its passage on it.
spec fn leads(first: [CatchUp], at: Int) -> Bool {
  0 <= at < first.size
    and first[at].offer.fit is not :already_read
    and every other in 0..first.size {
      if share_a_line(first[other], first[at]) { not catch_up.is_earlier(first, other, at) }
    }
}

// Whether parts that first shared a line end up together, and each passage's lines end up in the
// order of their earliest weeks.
pub spec fn are_in_order(first: [CatchUp], last: [CatchUp]) -> Bool {
  last.size == first.size and every i in 0..first.size {
    every j in 0..first.size {
      if share_a_line(first[i], first[j]) {
        last[i].offer.sunday == last[j].offer.sunday
      } else if first[i].part.passage == first[j].part.passage
          and leads(first, i)
          and leads(first, j)
          and catch_up.is_earlier(first, i, j) {
        last[i].offer.sunday <= last[j].offer.sunday
      }
    }
  }
}
