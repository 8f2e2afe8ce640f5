// Finds when each occasion is due in and around a church year, and where it's kept.
import ../calendar { Sunday }
import ../occasion { Occasion }
import ../rules { Rules }
import ./frame { Frame }

// An occasion as it falls in one year. `kept` differs from `due` if it was moved to a service.
pub data Observance { name: Text, due: Sunday, kept: Sunday }

// Whether the occasion is due when this says, and the chapel's services move it as this says.
pub spec fn gives(
  frame: Frame,
  services: [Sunday],
  local: Occasion,
  observance: Observance,
) -> Bool {
  observance.name == local.name
    and frame.due_dates(local.when).has(observance.due)
    and occasion.moves_to(services, local.if_closed, observance.due, observance.kept)
}

// Returns each time that an occasion is kept, in and around the church year.
fn observances_of(frame: Frame, services: [Sunday], local: Occasion) -> List<Observance> {
  claim every observance: Observance {
    result.has(observance) == gives(frame, services, local, observance)
  }

  frame.due_dates(local.when).map(due => Observance {
    name: local.name,
    due,
    kept: occasion.kept_on(services, local.if_closed, due),
  })
}

pub fn all_observances(frame: Frame, rules: Rules, services: [Sunday]) -> List<Observance> {
  claim every observance: Observance {
    result.has(observance)
      == any local in rules.occasions { gives(frame, services, local, observance) }
  }

  rules.occasions.flat_map(local => observances_of(frame, services, local))
}
