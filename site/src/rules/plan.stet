// All that the board advises at one minute.
import ./alerts { Alert, alerts }
import ./day { Day }
import ./forecast { Outlook, forecast }
import ./handoffs { Handoffs, can_all_be_accepted, handoffs, has_no_taker, is_fair }
import ./hearing { HearingId }
import ./minutes { Minute }
import ./punctuality { can_make_both }
import ./relays { Relay, are_allowed, find_relay, is_sound }
import ./tense { Tense }
import ./travel { Visit }

pub type Plan {
  pub readonly outlook: Outlook,
  pub readonly alerts: List<Alert>,
  pub readonly handoffs: Handoffs,
  relays: Map<HearingId, Relay>,
}
  claim @outlook.tense == :past or @alerts == alerts(@outlook)
  claim @alerts.all(alert => alert.is_on(@outlook))
  // A day that's over has no clash, and nobody is proposed for anything.
  claim if @outlook.tense == :past {
    @alerts.all(alert => alert.problem is :uncovered | :barred)
      and @handoffs.is_empty()
      and @relays.is_empty()
  }
  claim every id, hearing in @outlook.day.hearings {
    @alerts.has(Alert { hearing: id, problem: :uncovered })
      == (hearing.is_ours() and hearing.is_unfinished() and hearing.lawyer is none)
  }
  claim every id, hearing in @outlook.day.hearings {
    @alerts.has(Alert { hearing: id, problem: :barred })
      == (hearing.is_in_session() and @outlook.day.has_barred_lawyer(hearing))
  }
  claim every id, handoff in @handoffs { is_fair(@outlook, id, handoff) }
  claim can_all_be_accepted(@outlook, @handoffs)
  claim every id, relay in @relays {
    are_allowed(@outlook.day, @outlook.now, relay.steps()) and is_sound(@outlook, id, relay)
  }

pub fn Plan.new(day: Day, now: Minute, tense: Tense = :today) -> Plan {
  claim never panics
  claim terminates
  claim identical(result.outlook.day, day) and result.outlook.now == now
  claim result.outlook.tense == tense
  claim identical(result.outlook.slots, forecast(day, now))
  claim every alert in result.alerts {
    tense == :past
      or result.handoffs.has(alert.hearing)
      or has_no_taker(result.outlook, alert.hearing, result.handoffs)
  }

  claim relays_get_in_nobodys_way(day, result.handoffs, result.relays)

  outlook = Outlook(day, now, tense: tense)
  found = alerts(outlook)
  if tense == :past {
    warnings = found.filter(alert => alert.problem is not :clash(_))
    return Plan { outlook, alerts: warnings, handoffs: Handoffs(), relays: Map() }
  }

  direct = handoffs(outlook, found)

  var relays = Map<HearingId, Relay>(), proposed = copy direct
  for alert in found {
    invariant every _, other in proposed { other.is_on(day) }
    invariant every id, other in proposed { other.hearing == id }
    invariant every id, handoff in direct { proposed.get(id) == handoff }
    invariant every id, relay in relays {
      are_allowed(day, now, relay.steps())
        and is_sound(outlook, id, relay)
        and relay.steps().all(step => proposed.get(step.hearing) == step)
    }

    invariant relays_get_in_nobodys_way(day, direct, relays)

    if proposed.has(alert.hearing) { continue }
    relay = find_relay(outlook, alert.hearing, proposed) else continue
    prove every step in relay.steps() {
      every _, other in proposed {
        go_together(day, step, other) and go_together(day, other, step)
      }
    }

    prove every step in relay.steps() {
      every _, other in relays {
        other.steps().all(its => go_together(day, step, its) and go_together(day, its, step))
      }
    }

    proposed[relay.first.hearing] = relay.first
    if relay.second is some(second) { proposed[second.hearing] = second }
    relays[alert.hearing] = relay
  }

  Plan { outlook, alerts: found, handoffs: direct, relays }
}

// Each step of a relay fits round the direct handoffs, and round the other relays' steps. That's
// about the cases that are handed over. Two relays may still free one lawyer for two cases that
// collide.
spec fn relays_get_in_nobodys_way(
  day: Day,
  direct: Handoffs,
  relays: Map<HearingId, Relay>,
) -> Bool {
  every i, relay in relays {
    every step in relay.steps() {
      direct.all((_, handoff) => go_together(day, step, handoff)) and every j, other in relays {
        i == j or other.steps().all(its => go_together(day, step, its))
      }
    }
  }
}

spec fn go_together(day: Day, a: Visit, b: Visit) -> Bool {
  a.is_on(day)
    and b.is_on(day)
    and a.hearing != b.hearing
    and (a.lawyer != b.lawyer or can_make_both(day, a, b))
}

// The handoffs to make, in order, to clear a case's alert. There are none if no way was found.
pub fn Plan.advice(self, id: HearingId) -> List<Visit> {
  claim if @handoffs.has(id) {
    result == [@handoffs[id]]
  } else {
    result == (@relays.get(id).map(relay => relay.steps()) else [])
  }

  claim are_allowed(@outlook.day, @outlook.now, result)

  if @handoffs.get(id) is some(handoff) { return [handoff] }
  relay = @relays.get(id) else return []
  relay.steps()
}

pub fn Plan.alert(self, id: HearingId) -> Alert? {
  claim if result is some(alert) {
    alert.hearing == id and @alerts.has(alert)
  } else {
    @alerts.all(alert => alert.hearing != id)
  }

  @alerts.first_where(alert => alert.hearing == id)
}
