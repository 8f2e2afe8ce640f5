// Chooses a Sunday's one set of readings.
import ./church_year { Day }
import ./cycle { Letter }
import ./readings { ReadingSet }

// Whether the table gives this set for this Sunday, in this year of the cycle.
pub fn is_appointed(set: ReadingSet, letter: Letter, day: Day) -> Bool {
  set.years.has(letter) and match set.slot {
    :week(week) => week == day.week
    :occasion(name) => day.occasions.any(observance => observance.name == name)
  }
}

// Returns the position of the appointed set with the highest priority. The earlier row wins a tie.
pub fn choose(sets: [ReadingSet], letter: Letter, day: Day) -> Size? {
  claim (result is not none) == sets.any(set => is_appointed(set, letter, day))
  claim if result is some(chosen) {
    chosen < sets.size and is_appointed(sets[chosen], letter, day)
  }

  claim if result is some(chosen) {
    every index, set in sets {
      if is_appointed(set, letter, day) {
        sets[chosen].priority < set.priority
          or (sets[chosen].priority == set.priority and chosen <= index)
      }
    }
  }

  var best: Size? = none
  for index, set in sets {
    if not is_appointed(set, letter, day) { continue }
    if best is some(leader) and sets[leader].priority <= set.priority { continue }
    best = index
  }

  best
}

// Returns the other sets that the chosen one beat only because its row came first.
pub fn tied_with(
  sets: [ReadingSet],
  letter: Letter,
  day: Day,
  chosen: ReadingSet,
) -> List<ReadingSet> {
  sets.filter(
    set => set.row != chosen.row
      and set.priority == chosen.priority
      and is_appointed(set, letter, day)
  )
}
