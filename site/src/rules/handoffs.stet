// Proposes who should take over each case that has an alert.
import ./alerts { Alert, has_each_case_once }
import ./day { Day, may_be_given }
import ./forecast { Outlook }
import ./hearing { HearingId }
import ./punctuality { attending, can_make_both, is_on_time, setting_off }
import ./travel { Visit, are_compatible, departure_for, first_departure, ready_at, visit }

// Forecasts are rough, so a lawyer with this much time to spare is preferred to one with less.
const comfortable_margin = 3

pub type Handoffs = Map<HearingId, Visit>

// The soonest cases get the first pick. A handoff never counts on another one being accepted, so
// the coordinator can accept any of them, in any order.
pub fn handoffs(outlook: Outlook, alerts: [Alert]) -> Handoffs {
  proved require alerts.all(alert => outlook.is_open(alert.hearing))
  proved require has_each_case_once(alerts)
  claim every id, handoff in result { is_fair(outlook, id, handoff) }
  claim can_all_be_accepted(outlook, result)
  claim every id, _ in result { alerts.any(alert => alert.hearing == id) }
  claim every alert in alerts {
    result.has(alert.hearing) or has_no_taker(outlook, alert.hearing, result)
  }

  var proposed = Handoffs()
  for position, alert in alerts {
    invariant every id, handoff in proposed { is_fair(outlook, id, handoff) }
    invariant can_all_be_accepted(outlook, proposed)
    invariant every id, _ in proposed { alerts[..position].any(done => done.hearing == id) }
    invariant every done in alerts[..position] {
      proposed.has(done.hearing) or has_no_taker(outlook, done.hearing, proposed)
    }

    handoff = best_cover(outlook, alert.hearing, proposed) else continue
    proposed[alert.hearing] = handoff
  }

  proposed
}

// What a lawyer and a client can count on in a proposal.
pub spec fn is_fair(outlook: Outlook, id: HearingId, handoff: Visit) -> Bool {
  opaque

  claim if result {
    handoff.hearing == id
      and handoff.is_on(outlook.day)
      and outlook.is_open(id)
      and may_be_given(outlook.day, id, handoff.lawyer, outlook.now)
  }

  day = outlook.day
  hearing = day.hearings.get(id) else return false
  lawyer = day.lawyers.get(handoff.lawyer) else return false

  hearing.is_ours()
    and hearing.is_pending()
    and handoff == attending(outlook, id, handoff.lawyer, outlook.now)
    and not hearing.bars(lawyer)
    and lawyer.presence != :gone
    and is_on_time(day, setting_off(outlook, handoff.lawyer), handoff)
    and every other_id, other in day.hearings {
      if other.lawyer == handoff.lawyer {
        not other.is_in_session()
          and (not other.is_pending()
            or can_make_both(
              day,
              handoff,
              attending(outlook, other_id, handoff.lawyer, other.handed_at),
            ))
      }
    }
}

pub spec fn can_all_be_accepted(outlook: Outlook, proposed: Handoffs) -> Bool {
  every i, a in proposed {
    every j, b in proposed {
      if i != j and a.lawyer == b.lawyer { can_make_both(outlook.day, a, b) }
    }
  }
}

spec fn is_worth_proposing(outlook: Outlook, option: Visit, proposed: Handoffs) -> Bool {
  require proposed.all((_, other) => other.is_on(outlook.day))

  is_fair(outlook, option.hearing, option) and fits_round(outlook.day, option, proposed)
}

pub spec fn fits_round(day: Day, option: Visit, proposed: Handoffs) -> Bool {
  every _, other in proposed {
    if other.lawyer == option.lawyer { can_make_both(day, option, other) }
  }
}

// Whoever took this case would be barred, busy or late, or would miss one that's proposed for them.
pub spec fn has_no_taker(outlook: Outlook, id: HearingId, proposed: Handoffs) -> Bool {
  require outlook.is_open(id) and proposed.all((_, other) => other.is_on(outlook.day))

  every lawyer, _ in outlook.day.lawyers {
    not is_worth_proposing(outlook, attending(outlook, id, lawyer, outlook.now), proposed)
  }
}

pub fn best_cover(outlook: Outlook, id: HearingId, proposed: Handoffs) -> Visit? {
  proved require outlook.is_open(id) and proposed.all((_, other) => other.is_on(outlook.day))
  claim if result is some(best) {
    best.hearing == id and is_worth_proposing(outlook, best, proposed)
  }

  // If anyone could take the case, someone is proposed.
  claim if result is none { has_no_taker(outlook, id, proposed) }

  var able = List<Visit>()
  for lawyer, _ in outlook.day.lawyers {
    invariant able.all(it => it.hearing == id and is_worth_proposing(outlook, it, proposed))
    invariant every other, _ in outlook.day.lawyers {
      if able.is_empty() and not _rest.has(other) {
        not is_worth_proposing(outlook, attending(outlook, id, other, outlook.now), proposed)
      }
    }

    option = visit(outlook, id, lawyer, outlook.now)
    if can_cover(outlook, option, proposed) { able.push(option) }
  }

  able.min_by(option => preference(outlook, option, proposed))
}

fn can_cover(outlook: Outlook, option: Visit, proposed: Handoffs) -> Bool {
  proved require outlook.is_open(option.hearing) and outlook.day.lawyers.has(option.lawyer)
  proved require proposed.all((_, other) => other.is_on(outlook.day))
  proved require option == attending(outlook, option.hearing, option.lawyer, outlook.now)
  claim result == is_worth_proposing(outlook, option, proposed)

  day = outlook.day
  day.hearings[option.hearing].is_pending()
    and day.obstacle(option.hearing, option.lawyer, outlook.now) is none
    and ready_at(day, first_departure(outlook, option.lawyer), option) <= option.slot.start
    and day.hearings.all(
      (id, held) => held.lawyer != option.lawyer
        or not held.is_pending()
        or are_compatible(day, option, visit(outlook, id, option.lawyer, held.handed_at))
    )
    and proposed.all(
      (_, other) => other.lawyer != option.lawyer or are_compatible(day, option, other)
    )
}

// Lower is better: time to spare comes first, then knowing the file, and then the lightest day.
fn preference(outlook: Outlook, option: Visit, proposed: Handoffs) -> (Int, Int, Int) {
  proved require option.is_on(outlook.day) and proposed.all((_, other) => other.is_on(outlook.day))

  spare = option.slot.start
    - ready_at(outlook.day, departure_for(outlook, option, proposed.values()), option)
  load = outlook.day.hearings.count((_, hearing) => hearing.lawyer == option.lawyer)
    + proposed.count((_, other) => other.lawyer == option.lawyer)
  (-min(spare, comfortable_margin), option.reading, load)
}
