// Sorts the alerts into those that are in plain sight and those that are folded away.
import ./alerts { Alert }
import ./forecast { Outlook }
import ./hearing { HearingId }
import ./plan { Plan }

// A clash that's further off than this will probably have moved by then.
pub const soon_minutes = 90

pub data Triage {
  pressing: List<Alert>,
  later: List<Alert>,
  // These have a warning in plain sight, besides any alert.
  passed_over: List<HearingId>,
  barred: Size,
  uncovered: Size,
  clashes: Size,
}

// An uncovered case is never folded away, however far off it is, and comes before the clashes. Only
// a barred lawyer who is in a hearing comes before it.
pub fn triage(plan: Plan) -> Triage {
  spec outlook = plan.outlook
  claim is_permutation(result.pressing + result.later, plan.alerts)
  claim every id, hearing in outlook.day.hearings {
    result.pressing.has(Alert { hearing: id, problem: :uncovered })
      == (hearing.is_ours() and hearing.is_unfinished() and hearing.lawyer is none)
  }

  // No barred lawyer has an unfinished case without a warning in plain sight.
  claim every id, hearing in outlook.day.hearings {
    if hearing.is_unfinished()
        and hearing.lawyer is some(lawyer)
        and hearing.bars(outlook.day.lawyers[lawyer]) {
      result.pressing.any(alert => alert.hearing == id)
    }
  }

  claim every id, hearing in outlook.day.hearings {
    result.passed_over.has(id) == (hearing.stage is :passed_over(_))
  }

  // A closed room has no alert and no warning, though none is left out.
  claim every id, hearing in outlook.day.hearings {
    if outlook.day.rooms[hearing.listing.room].is_closed {
      (result.pressing + result.later).all(alert => alert.hearing != id)
        and not result.passed_over.has(id)
    }
  }

  claim result.passed_over.all(id => outlook.is_open(id))
  claim (result.pressing + result.later).all(alert => alert.is_on(outlook))
  claim result.later.all(alert => is_far_off(outlook, alert))
  claim every i, alert in result.pressing {
    (alert.problem == :barred) == (i < result.barred)
      and (alert.problem == :uncovered) == (result.barred <= i < result.barred + result.uncovered)
  }

  claim result.barred + result.uncovered <= result.pressing.size
    and result.barred + result.uncovered + result.clashes == plan.alerts.size

  var barred = List<Alert>(), uncovered = List<Alert>(), soon = List<Alert>(), later = List<Alert>()
  for position, alert in plan.alerts {
    invariant is_permutation(barred + uncovered + soon + later, plan.alerts[..position])
    invariant barred == plan.alerts[..position].filter(it => it.problem == :barred)
    invariant uncovered == plan.alerts[..position].filter(it => it.problem == :uncovered)
    invariant soon.all(it => it.problem is :clash(_))

    if alert.problem == :barred {
      barred.push(alert)
    } else if alert.problem == :uncovered {
      uncovered.push(alert)
    } else if plan.outlook.slots[alert.hearing].start <= plan.outlook.now + soon_minutes {
      soon.push(alert)
    } else {
      later.push(alert)
    }
  }

  Triage {
    barred: barred.size,
    uncovered: uncovered.size,
    clashes: soon.size + later.size,
    pressing: barred + uncovered + soon,
    later,
    passed_over: plan.outlook.open_cases()
      .filter(id => plan.outlook.day.hearings[id].stage is :passed_over(_)),
  }
}

spec fn is_far_off(outlook: Outlook, alert: Alert) -> Bool {
  alert.problem is :clash(_)
    and outlook.slots.get(alert.hearing) is some(slot)
    and slot.start > outlook.now + 90
}
