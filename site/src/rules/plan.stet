// All that the board advises at one minute.
import ./alerts { Alert, alerts }
import ./day { Day }
import ./forecast { Outlook }
import ./handoffs { Handoffs, handoffs, is_fair }
import ./hearing { HearingId }
import ./minutes { Minute }
import ./relays { Relay, find_relay }
import ./travel { Visit }

pub data Plan {
  outlook: Outlook,
  alerts: List<Alert>,
  handoffs: Handoffs,
  relays: Map<HearingId, Relay>,
}

pub fn Plan.new(day: Day, now: Minute) -> Plan {
  claim identical(result.outlook.day, day) and result.outlook.now == now
  claim every id, hearing in day.hearings {
    result.alerts.has(Alert { hearing: id, problem: :uncovered })
      == (hearing.is_ours() and hearing.is_unfinished() and hearing.lawyer is none)
  }

  claim every id, handoff in result.handoffs { is_fair(result.outlook, id, handoff) }

  outlook = Outlook(day, now)
  found = alerts(outlook)
  direct = handoffs(outlook, found)

  var relays = Map<HearingId, Relay>(), proposed = copy direct
  for alert in found {
    invariant proposed.all((_, other) => other.is_on(day))

    if proposed.has(alert.hearing) { continue }
    relay = find_relay(outlook, alert.hearing, proposed) else continue
    proposed[relay.first.hearing] = relay.first
    if relay.second is some(second) { proposed[second.hearing] = second }
    relays[alert.hearing] = relay
  }

  Plan { outlook, alerts: found, handoffs: direct, relays }
}

// The handoffs to make, in order, to clear a case's alert. There are none if no way was found.
pub fn Plan.advice(self, id: HearingId) -> List<Visit> {
  if @handoffs.get(id) is some(handoff) { return [handoff] }
  relay = @relays.get(id) else return []
  if relay.second is some(second) { [relay.first, second] } else { [relay.first] }
}

pub fn Plan.alert(self, id: HearingId) -> Alert? {
  @alerts.first_where(alert => alert.hearing == id)
}
