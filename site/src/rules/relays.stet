// On a busy day, often nobody has a gap for a case. A relay makes one, by first handing off the
// case that's in the way.
import ./alerts { Alert, alerts }
import ./day { changes_one_case, may_be_given }
import ./forecast { Outlook }
import ./handoffs { Handoffs, best_cover, is_fair }
import ./hearing { Hearing, HearingId }
import ./travel { Visit, are_compatible, visit }

// There's no second handoff if the first frees the case's own lawyer.
pub data Relay { first: Visit, second: Visit? }

// Finds a relay that clears this case's alert, raises no other, and fits round what's been
// proposed.
pub fn find_relay(outlook: Outlook, id: HearingId, proposed: Handoffs) -> Relay? {
  proved require outlook.is_open(id) and proposed.all((_, other) => other.is_on(outlook.day))
  claim if result is some(relay) {
    relay.first.is_on(outlook.day)
      and (if relay.second is some(second) { second.is_on(outlook.day) })
  }

  claim if result is some(relay) {
    is_fair(outlook, relay.first.hearing, relay.first)
      and (if relay.second is some(second) { is_fair(after(outlook, relay.first), id, second) })
  }

  if not outlook.day.hearings[id].is_pending() { return none }
  for blocker in blockers(outlook, id) {
    if proposed.has(blocker) { continue }
    first = best_cover(outlook, blocker, proposed) else continue
    halfway = after(outlook, first)
    if is_solved(outlook, halfway, id) { return Relay { first, second: none } }
    second = best_cover(halfway, id, proposed) else continue
    if is_solved(outlook, after(halfway, second), id) { return Relay { first, second } }
  }

  none
}

// The pending cases that each keep their lawyer from taking this one.
fn blockers(outlook: Outlook, id: HearingId) -> List<HearingId> {
  claim result.all(other => outlook.is_open(other))

  outlook.open_cases().filter(other => {
    hearing = outlook.day.hearings[other]
    lawyer = hearing.lawyer else return false
    held = visit(outlook, other, lawyer, hearing.handed_at)
    other != id
      and hearing.is_pending()
      and not are_compatible(outlook.day, held, visit(outlook, id, lawyer, outlook.now))
  })
}

fn after(outlook: Outlook, handoff: Visit) -> Outlook {
  proved require may_be_given(outlook.day, handoff.hearing, handoff.lawyer, outlook.now)
  claim result.now == outlook.now and identical(result.day.rooms, outlook.day.rooms)
  claim changes_one_case(outlook.day, result.day, handoff.hearing)
  claim result.day.hearings.get(handoff.hearing) == Hearing {
    ..outlook.day.hearings[handoff.hearing],
    lawyer: handoff.lawyer,
    handed_at: outlook.now,
  }

  var day = copy outlook.day
  day.hand_over(handoff.hearing, handoff.lawyer, outlook.now) catch _ { never }
  Outlook(day, outlook.now)
}

fn is_solved(before: Outlook, later: Outlook, id: HearingId) -> Bool {
  known = alerts(before).map(alert => alert.hearing)
  alerts(later).all(alert => alert.hearing != id and known.has(alert.hearing))
}
