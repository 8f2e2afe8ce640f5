// Puts each passage's lines back in the order of their weeks, after a limit has moved some.
part proofs/trade

import ./calendar { Sunday }
import ./could_add
import ./offers { Fit, Offer, Service, needs_line }

// Whether they are parts of one passage that share a line.
spec fn share_a_line(a: Offer, b: Offer) -> Bool {
  a.part.passage == b.part.passage
    and a.part.reference == b.part.reference
    and a.sunday == b.sunday
    and a.fit == b.fit
}

// Whether the part at `at` has a line, and is the earliest of its passage on it.
spec fn leads(first: [Offer], at: Int) -> Bool {
  0 <= at < first.size and needs_line(first[at]) and every other in 0..first.size {
    if share_a_line(first[other], first[at]) { not offers.is_earlier(first, other, at) }
  }
}

// Whether these parts lead two lines of one passage, and the line of `a` is the earlier.
spec fn goes_first(first: [Offer], a: Int, b: Int) -> Bool {
  leads(first, a)
    and leads(first, b)
    and first[a].part.passage == first[b].part.passage
    and offers.is_earlier(first, a, b)
}

// Whether parts that first shared a line end up together, and each passage's lines end up in the
// order of their earliest weeks.
pub spec fn are_in_order(first: [Offer], last: [Offer]) -> Bool {
  last.size == first.size and every i in 0..first.size {
    every j in 0..first.size {
      (if share_a_line(first[i], first[j]) { last[i].sunday == last[j].sunday })
        and if goes_first(first, i, j) { last[i].sunday <= last[j].sunday }
    }
  }
}

// Whether this Sunday has a service, within eight weeks of the part's offer, that keeps the part in
// order with the services that read its passage.
pub spec fn may_go(services: [Service], offer: Offer, sunday: Sunday) -> Bool {
  (any service in services { service.sunday == sunday })
    and (sunday - offer.sunday).abs() <= 8
    and offers.keeps_order(services, offer.place, offer.part, sunday)
}

pub spec fn are_first_placed(services: [Service], first: [Offer]) -> Bool {
  every offer in first {
    not needs_line(offer) or offers.is_first_placed(services, offer)
  }
}

// Whether each part that has a line may go to its date.
pub spec fn may_all_go(services: [Service], first: [Offer], dates: [Sunday]) -> Bool {
  dates.size == first.size
    and every at, offer in first { not needs_line(offer) or may_go(services, offer, dates[at]) }
}

// Whether they are the same parts, and each has its offer from `before` or another that suits it,
// at most eight weeks away. One that is read anyway hasn't moved, and isn't marked.
pub spec fn are_moved_well(services: [Service], before: [Offer], after: [Offer]) -> Bool {
  after.size == before.size and every at, now in after {
    was = before[at]
    now.miss == was.miss
      and now.part == was.part
      and now.place == was.place
      and needs_line(now) == needs_line(was)
      and (not now.is_over_limit or needs_line(now))
      and ((now.sunday == was.sunday and now.fit == was.fit)
        or (needs_line(now)
          and (now.sunday - was.sunday).abs() <= 8
          and offers.suits(services, now)))
  }
}

// The parts of one passage that share a line when they are first placed. They trade as one.
data Bundle { passage: Text?, reference: Text, sunday: Sunday, fit: Fit }

fn bundle_of(offer: Offer) -> Bundle {
  Bundle {
    passage: offer.part.passage,
    reference: offer.part.reference,
    sunday: offer.sunday,
    fit: offer.fit,
  }
}

// Returns the position of each bundle's earliest part, in the order of their weeks.
fn leaders_of(first: [Offer]) -> Map<Bundle, Size> {
  claim every bundle, at in result { leads(first, at) and bundle_of(first[at]) == bundle }
  claim every offer in first { not needs_line(offer) or result.has(bundle_of(offer)) }

  claim offers.go_by_weeks(first, result.values())

  var leaders = Map<Bundle, Size>()
  in_order = could_add.in_week_order(first)
  for turn, at in in_order {
    invariant offers.go_by_weeks(first, leaders.values())
    invariant every leader in leaders.values() {
      every later in turn..in_order.size { offers.is_earlier(first, leader, in_order[later]) }
    }

    bundle = bundle_of(first[at])
    if not leaders.has(bundle) { leaders[bundle] = at }
  }

  leaders
}

// Deals the dates at these positions out to them again, the earliest first.
fn deal(edit dates: List<Sunday>, positions: [Size]) {
  proved require every j, at in positions {
    at < dates.size and every i in 0..j { positions[i] != at }
  }

  claim is_dealt(old dates, dates, positions)

  spec held = positions.map(at => dates[at])
  sorted = positions.map(at => dates[at]).sorted()
  prove every turn in 0..held.size {
    any i in turn..held.size { held[i] <= sorted[turn] }
  } by {
    one_is_late(held, sorted, turn)
  }

  prove every turn in 0..held.size {
    any i in 0..turn + 1 { held[i] >= sorted[turn] }
  } by {
    one_is_early(held, sorted, turn)
  }

  for turn, at in positions {
    invariant every i in 0..turn { dates[positions[i]] == sorted[i] }

    dates[at] = sorted[turn]
  }
}

fn offered_on(services: [Service], offer: Offer, sunday: Sunday) -> Offer {
  claim result.miss == offer.miss and result.part == offer.part and result.place == offer.place
  claim result.sunday == sunday and needs_line(result) and not result.is_over_limit
  claim if may_go(services, offer, sunday) { offers.suits(services, result) }

  host =
    services.first_where(each => each.sunday == sunday) else panic("a part is offered at a service")
  offer.moved_to(host)
}

// Has each passage's leaders trade their dates. `_services` is only for the proof.
fn deal_by_passage(
  _services: [Service],
  first: [Offer],
  edit dates: List<Sunday>,
  leaders: [Size],
) {
  proved require are_first_placed(_services, first), may_all_go(_services, first, dates)
  proved require offers.go_by_weeks(first, leaders),
    every at: Size { leaders.has(at) == leads(first, at) }

  claim may_all_go(_services, first, dates)
  claim every i in 0..first.size {
    every j in 0..first.size {
      if goes_first(first, i, j) { dates[i] <= dates[j] }
    }
  }

  passages = leaders.group_by(at => first[at].part.passage)
  for passage, positions in passages {
    invariant may_all_go(_services, first, dates)
    invariant every i in 0..first.size {
      every j in 0..first.size {
        if goes_first(first, i, j) and not _rest.has(first[i].part.passage) { dates[i] <= dates[j] }
      }
    }

    prove positions == leaders.filter(at => first[at].part.passage == passage)
    prove offers.go_by_weeks(first, positions) by { passage_goes_by_weeks(first, leaders, passage) }

    spec before = dates
    deal(edit dates, positions)
    proof deal_is_safe(_services, first, before, dates, positions, passage)
    proof deal_sorts(first, before, dates, positions, passage)
  }
}

// `dates` are those of the `first` offers after the moves. Returns the offers as they are once each
// passage's lines have traded those dates, worded for their new services.
pub fn traded(services: [Service], first: [Offer], take dates: List<Sunday>) -> List<Offer> {
  proved require are_first_placed(services, first), may_all_go(services, first, dates)
  proved require every offer in first { not offer.is_over_limit }

  claim are_in_order(first, result)
  claim are_moved_well(services, first, result)

  leaders = leaders_of(first)
  deal_by_passage(services, first, edit dates, leaders.values())
  prove every offer in first {
    every leader in 0..first.size {
      if leads(first, leader) and share_a_line(first[leader], offer) {
        may_go(services, offer, dates[leader])
      }
    }
  } by {
    offers.placed_together(services, first[leader], offer, dates[leader])
  }

  last = first.map(offer => {
    leader = leaders.get(bundle_of(offer)) else return offer
    offered_on(services, offer, dates[leader])
  })

  prove every at in 0..first.size {
    if leads(first, at) { leaders.get(bundle_of(first[at])) == at }
  }

  prove every at in 0..first.size {
    if leads(first, at) { last[at].sunday == dates[at] }
  }

  last
}
