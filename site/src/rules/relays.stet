// On a busy day, often nobody has a gap for a case. A relay makes one, by first handing off the
// case that's in the way.
import ./alerts { Alert, alerts }
import ./day { Day, changes_one_case, may_be_given }
import ./forecast { Outlook }
import ./handoffs { Handoffs, best_cover, fits_round, is_fair }
import ./hearing { Hearing, HearingId }
import ./minutes { Minute }
import ./punctuality { walking_time }
import ./travel { Visit, are_compatible, visit }

// There's no second handoff if the first frees the case's own lawyer.
pub data Relay { first: Visit, second: Visit? }

pub fn Relay.steps(self) -> List<Visit> {
  claim result.first() == @first and result.get(1) == @second and result.size <= 2

  if @second is some(second) { [@first, second] } else { [@first] }
}

// The day won't refuse any of these handoffs, in whatever order they're made.
pub spec fn are_allowed(day: Day, now: Minute, steps: [Visit]) -> Bool {
  every step in steps {
    step.is_on(day)
      and day.hearings[step.hearing].is_pending()
      and may_be_given(day, step.hearing, step.lawyer, now)
  }
}

// Each step is fair when its turn comes, and together they clear this case's alert and raise no
// other.
pub spec fn is_sound(outlook: Outlook, id: HearingId, relay: Relay) -> Bool {
  opaque

  if relay.first.hearing == id or not is_fair(outlook, relay.first.hearing, relay.first) {
    return false
  }

  halfway = after(outlook, relay.first)
  second = relay.second else return clears(outlook, halfway, id)
  is_fair(halfway, id, second) and clears(outlook, after(halfway, second), id)
}

spec fn clears(before: Outlook, later: Outlook, id: HearingId) -> Bool {
  every left in alerts(later) {
    left.hearing != id and any known in alerts(before) { known.hearing == left.hearing }
  }
}

// Finds a relay that clears this case's alert, raises no other, and fits round what's been
// proposed.
pub fn find_relay(outlook: Outlook, id: HearingId, proposed: Handoffs) -> Relay? {
  proved require outlook.is_open(id) and not proposed.has(id)
  proved require proposed.all((_, other) => other.is_on(outlook.day))
  claim if result is some(relay) {
    are_allowed(outlook.day, outlook.now, relay.steps()) and is_sound(outlook, id, relay)
  }

  claim if result is some(relay) {
    every step in relay.steps() {
      not proposed.has(step.hearing) and fits_round(outlook.day, step, proposed)
    }
  }

  if not outlook.day.hearings[id].is_pending() { return none }
  for blocker in blockers(outlook, id) {
    if proposed.has(blocker) { continue }
    first = best_cover(outlook, blocker, proposed) else continue
    halfway = after(outlook, first)
    if is_solved(outlook, halfway, id) { return Relay { first, second: none } }
    second = best_cover(halfway, id, proposed) else continue

    // The first handoff moves no case, so every walk is as long as it was.
    prove every from, _ in outlook.day.hearings {
      every room, _ in outlook.day.rooms {
        walking_time(halfway.day, from, room) == walking_time(outlook.day, from, room)
      }
    }

    prove may_be_given(outlook.day, id, second.lawyer, outlook.now)
    prove second.is_on(outlook.day) and fits_round(outlook.day, second, proposed)

    if is_solved(outlook, after(halfway, second), id) { return Relay { first, second } }
  }

  none
}

// The pending cases that each keep their lawyer from taking this one.
fn blockers(outlook: Outlook, id: HearingId) -> List<HearingId> {
  proved require outlook.is_open(id)
  claim result.all(other => outlook.is_open(other) and other != id)

  outlook.open_cases().filter(other => {
    hearing = outlook.day.hearings[other]
    lawyer = hearing.lawyer else return false
    held = visit(outlook, other, lawyer, hearing.handed_at)
    other != id
      and hearing.is_pending()
      and not are_compatible(outlook.day, held, visit(outlook, id, lawyer, outlook.now))
  })
}

fn after(outlook: Outlook, handoff: Visit) -> Outlook {
  proved require may_be_given(outlook.day, handoff.hearing, handoff.lawyer, outlook.now)
  claim result.now == outlook.now and identical(result.day.rooms, outlook.day.rooms)
  claim changes_one_case(outlook.day, result.day, handoff.hearing)
  claim result.day.hearings.get(handoff.hearing) == Hearing {
    ..outlook.day.hearings[handoff.hearing],
    lawyer: handoff.lawyer,
    handed_at: outlook.now,
  }

  var day = copy outlook.day
  day.hand_over(handoff.hearing, handoff.lawyer, outlook.now) catch _ { never }
  Outlook(day, outlook.now)
}

fn is_solved(before: Outlook, later: Outlook, id: HearingId) -> Bool {
  claim result == clears(before, later, id)

  known = alerts(before).map(alert => alert.hearing)
  alerts(later).all(alert => alert.hearing != id and known.has(alert.hearing))
}
