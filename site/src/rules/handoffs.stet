// Proposes who should take over each case that has an alert.
import ./alerts { Alert }
import ./forecast { Outlook }
import ./hearing { HearingId }
import ./lawyer { LawyerId }
import ./travel { Visit, are_compatible, departure_for, first_departure, ready_at, visit, walk }

// Forecasts are rough, so a lawyer with this much time to spare is preferred to one with less.
const comfortable_margin = 3

pub type Handoffs = Map<HearingId, Visit>

// The soonest cases get the first pick. A handoff never counts on another one being accepted, so
// the coordinator can accept any of them, in any order.
pub fn handoffs(outlook: Outlook, alerts: [Alert]) -> Handoffs {
  claim every id, handoff in result { is_fair(outlook, id, handoff) }
  claim can_all_be_accepted(outlook, result)

  var proposed = Handoffs()
  for alert in alerts {
    invariant every id, handoff in proposed { is_fair(outlook, id, handoff) }
    invariant can_all_be_accepted(outlook, proposed)

    handoff = best_cover(outlook, alert.hearing, proposed) else continue
    proposed[alert.hearing] = handoff
  }

  proposed
}

// What a lawyer and a client can count on in a proposal.
pub spec fn is_fair(outlook: Outlook, id: HearingId, handoff: Visit) -> Bool {
  day = outlook.day
  hearing = day.hearings.get(id) else return false
  lawyer = day.lawyers.get(handoff.lawyer) else return false
  if not hearing.is_pending() { return false }
  reading = if hearing.readers.has(handoff.lawyer) { 0 } else { day.timings.reading }
  from = first_departure(outlook, handoff.lawyer)
  walking = walk(day, from, hearing.listing.room)

  handoff == visit(outlook, id, handoff.lawyer, outlook.now)
    and not hearing.bars(lawyer)
    and lawyer.presence != :gone
    and max(outlook.now, from.at) + walking + reading <= outlook.slots[id].start
    and every other_id, other in day.hearings {
      if other.lawyer == handoff.lawyer {
        not other.is_in_session()
          and (not other.is_pending()
            or are_compatible(
              day,
              handoff,
              visit(outlook, other_id, handoff.lawyer, other.handed_at),
            ))
      }
    }
}

spec fn can_all_be_accepted(outlook: Outlook, proposed: Handoffs) -> Bool {
  every i, a in proposed {
    every j, b in proposed {
      if i != j and a.lawyer == b.lawyer { are_compatible(outlook.day, a, b) }
    }
  }
}

pub fn best_cover(outlook: Outlook, id: HearingId, proposed: Handoffs) -> Visit? {
  claim if result is some(best) {
    is_fair(outlook, id, best) and can_cover(outlook, best, proposed)
  }

  // If anyone could take the case, someone is proposed.
  claim if result is none {
    every lawyer, _ in outlook.day.lawyers {
      if visit(outlook, id, lawyer, outlook.now) returns option {
        if can_cover(outlook, option, proposed) returns could_cover { not could_cover }
      }
    }
  }

  outlook.day.lawyers.keys()
    .map(lawyer => visit(outlook, id, lawyer, outlook.now))
    .filter(option => can_cover(outlook, option, proposed))
    .min_by(option => preference(outlook, option, proposed))
}

fn can_cover(outlook: Outlook, option: Visit, proposed: Handoffs) -> Bool {
  day = outlook.day
  day.hearings[option.hearing].is_pending()
    and day.obstacle(option.hearing, option.lawyer, outlook.now) is none
    and ready_at(day, first_departure(outlook, option.lawyer), option) <= option.slot.start
    and day.hearings.all(
      (id, held) => held.lawyer != option.lawyer
        or not held.is_pending()
        or are_compatible(day, option, visit(outlook, id, option.lawyer, held.handed_at))
    )
    and proposed.all(
      (_, other) => other.lawyer != option.lawyer or are_compatible(day, option, other)
    )
}

// Lower is better: time to spare comes first, then knowing the file, and then the lightest day.
fn preference(outlook: Outlook, option: Visit, proposed: Handoffs) -> (Int, Int, Int) {
  spare = option.slot.start
    - ready_at(outlook.day, departure_for(outlook, option, proposed.values()), option)
  load = outlook.day.hearings.count((_, hearing) => hearing.lawyer == option.lawyer)
    + proposed.count((_, other) => other.lawyer == option.lawyer)
  (-min(spare, comfortable_margin), option.reading, load)
}
