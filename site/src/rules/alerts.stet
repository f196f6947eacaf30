// Finds the firm's cases that need the coordinator: those with no lawyer, and those whose lawyer
// won't get there in time.
import ./forecast { Outlook }
import ./hearing { HearingId }
import ./lawyer { LawyerId }
import ./travel { Departure, Visit, first_departure, ready_at, visit }

// The lawyer can't be ready until `ready_at`, because they aren't free before `from`.
pub data Clash { lawyer: LawyerId, from: Departure, ready_at: Int }

pub type Problem = uncovered | clash(Clash)

pub data Alert { key hearing: HearingId, problem: Problem }

// The alerts, soonest first. Where two of a lawyer's cases collide, the alert is on the later one.
pub fn alerts(outlook: Outlook) -> List<Alert> {
  // Every unfinished case of the firm's has a lawyer or a warning, and never both.
  claim every id, hearing in outlook.day.hearings {
    result.has(Alert { hearing: id, problem: :uncovered })
      == (hearing.is_ours() and hearing.is_unfinished() and hearing.lawyer is none)
  }

  claim result.all(alert => outlook.is_open(alert.hearing))

  var found = List<Alert>(), departures = Map<LawyerId, Departure>()
  cases = outlook.open_cases()
  for position, id in cases {
    invariant found.all(alert => outlook.is_open(alert.hearing))
    invariant every other, hearing in outlook.day.hearings {
      found.has(Alert { hearing: other, problem: :uncovered })
        == (cases[..position].has(other) and hearing.lawyer is none)
    }

    hearing = outlook.day.hearings[id]
    lawyer = hearing.lawyer else {
      found.push(Alert { hearing: id, problem: :uncovered })
      continue
    }

    if hearing.is_in_session() { continue }
    from = departures.get(lawyer) else first_departure(outlook, lawyer)
    planned = visit(outlook, id, lawyer, hearing.handed_at)
    ready = ready_at(outlook.day, from, planned)
    if ready <= planned.slot.start {
      departures[lawyer] = planned.departure()
    } else {
      found.push(Alert { hearing: id, problem: :clash(Clash { lawyer, from, ready_at: ready }) })
    }
  }

  found
}
