// Decides which other years' Easters a church year needs.
import ../anchor { Anchor }
import ../calendar { Stretch, Sunday }
import ../easter { Easters }
import ../occasion { When }
import ../rules { Rules }
import ./frame { Frame }

// Returns the Sundays that this could be, if it's measured from Easter of this calendar year.
fn from_any_easter(when: When, year: Int) -> List<Sunday> {
  :anchored(Anchor { point: :easter, relation }) = when else return []
  easter.possible_in(year).map(point => relation.to_sunday(point))
}

// Whether Easter of this calendar year could have an occasion due or kept on one of these Sundays.
fn occasion_could_reach(rules: Rules, services: [Sunday], year: Int, sundays: Stretch) -> Bool {
  rules.occasions.any(
    local => from_any_easter(local.when, year)
      .any(due => sundays.has(due) or sundays.has(occasion.kept_on(services, local.if_closed, due)))
  )
}

// Whether Easter of this calendar year could have a line open or close one of these Sundays.
fn opening_could_reach(rules: Rules, year: Int, sundays: Stretch) -> Bool {
  rules.openings.any(line => {
    :due(whens) = line.scope else return false
    whens.any(when => from_any_easter(when, year).any(due => sundays.has(due)))
  })
}

// Refuses the year if an Easter that could change it isn't listed.
pub fn check(frame: Frame, rules: Rules, easters: Easters, services: [Sunday]) {
  for near in frame.nearby {
    is_needed = opening_could_reach(rules, near, frame.surroundings())
      or occasion_could_reach(rules, services, near, frame.sundays)
    if is_needed { _ = easters.in_year(near) }
  }
}
