// Why a line may go to whichever date the trade gives it.
part of trade

// More dates are as soon as `sorted[turn]` than can fit before `turn`, so one is at or after it.
proof fn one_is_late(dates: [Sunday], sorted: [Sunday], turn: Int) {
  require is_permutation(sorted, dates), 0 <= turn < sorted.size
  require every i in 0..turn { sorted[i] <= sorted[turn] }
  claim any i in turn..dates.size { dates[i] <= sorted[turn] }

  spec mine = sorted[turn]
  prove sorted.size == dates.size
  prove sorted[..turn + 1].count(date => date <= mine) == turn + 1

  // Only `turn` of those fit before it.
  prove dates[turn..].count(date => date <= mine) > 0
}

// The same, from the other end.
proof fn one_is_early(dates: [Sunday], sorted: [Sunday], turn: Int) {
  require is_permutation(sorted, dates), 0 <= turn < sorted.size
  require every i in turn..sorted.size { sorted[i] >= sorted[turn] }
  claim any i in 0..turn + 1 { i < dates.size and dates[i] >= sorted[turn] }

  spec mine = sorted[turn]
  prove dates[..turn + 1].count(date => date >= mine) > 0
}

// Whether just the dates at these positions have changed, and they are now in order. Each is one
// that was there before, no sooner than a later position had, and no later than an earlier one had.
spec fn is_dealt(before: [Sunday], after: [Sunday], positions: [Size]) -> Bool {
  after.size == before.size
    and (every at in positions { at < before.size })
    and (every at in 0..before.size { positions.has(at) or after[at] == before[at] })
    and every turn, at in positions {
      (every i in 0..turn { after[positions[i]] <= after[at] })
        and (any i in 0..positions.size { before[positions[i]] == after[at] })
        and (any i in turn..positions.size { before[positions[i]] <= after[at] })
        and (any i in 0..turn + 1 { before[positions[i]] >= after[at] })
    }
}

// A part may go as soon as a later part of its passage may, and as late as an earlier one may.
proof fn may_go_between(
  services: [Service],
  earlier: Offer,
  offer: Offer,
  later: Offer,
  soonest: Sunday,
  sunday: Sunday,
  latest: Sunday,
) {
  require offers.is_first_placed(services, earlier),
    offers.is_first_placed(services, offer),
    offers.is_first_placed(services, later)
  require earlier.part.passage == offer.part.passage, later.part.passage == offer.part.passage
  require offers.point_of(earlier.place)
    <= offers.point_of(offer.place)
    <= offers.point_of(later.place)
  require may_go(services, later, soonest), may_go(services, earlier, latest)
  require soonest <= sunday <= latest, any service in services { service.sunday == sunday }
  claim may_go(services, offer, sunday)

  // The eight weeks are counted from first dates that are themselves in order.
  offers.placed_in_order(services, earlier, offer)
  offers.placed_in_order(services, offer, later)  // That holds on both sides.
}

proof fn deal_is_safe(
  services: [Service],
  first: [Offer],
  before: [Sunday],
  after: [Sunday],
  positions: [Size],
  passage: Text?,
) {
  require is_dealt(before, after, positions), offers.go_by_weeks(first, positions)
  require every at in positions { leads(first, at) and first[at].part.passage == passage }
  require are_first_placed(services, first), may_all_go(services, first, before)
  claim may_all_go(services, first, after)

  prove every turn, at in positions { may_go(services, first[at], after[at]) } by {
    prove any service in services { service.sunday == after[at] }
    prove every i in 0..turn + 1 {
      every j in turn..positions.size {
        if before[positions[j]] <= after[at] <= before[positions[i]] {
          may_go(services, first[at], after[at])
        }
      }
    } by {
      may_go_between(
        services,
        first[positions[i]],
        first[at],
        first[positions[j]],
        before[positions[j]],
        after[at],
        before[positions[i]],
      )
    }
  }
}

proof fn deal_sorts(
  first: [Offer],
  before: [Sunday],
  after: [Sunday],
  positions: [Size],
  passage: Text?,
) {
  require is_dealt(before, after, positions),
    offers.go_by_weeks(first, positions),
    before.size == first.size
  require every at: Size {
    positions.has(at) == (leads(first, at) and first[at].part.passage == passage)
  }

  claim every at, offer in first { offer.part.passage == passage or after[at] == before[at] }
  claim every i in 0..first.size {
    every j in 0..first.size {
      if goes_first(first, i, j) and first[i].part.passage == passage { after[i] <= after[j] }
    }
  }
}

pub proof fn first_placed_in_order(services: [Service], first: [Offer]) {
  require are_first_placed(services, first)
  claim are_in_order(first, first)
}

proof fn passage_goes_by_weeks(first: [Offer], leaders: [Size], passage: Text?) {
  require offers.go_by_weeks(first, leaders), every at in leaders { at < first.size }
  claim offers.go_by_weeks(first, leaders.filter(at => first[at].part.passage == passage))
}
