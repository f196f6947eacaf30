// Finds the firm's cases that need the coordinator: those with no lawyer, those whose lawyer won't
// get there in time, and those that are being heard with a barred one.
part proofs/alerts

import ./day { Day }
import ./forecast { Outlook }
import ./hearing { HearingId }
import ./lawyer { LawyerId }
import ./punctuality { attending, free_after, is_on_time, ready_time, setting_off, walking_time }
import ./travel { Departure, Visit, first_departure, ready_at, visit }

// The lawyer can't be ready until `ready_at`, because they aren't free before `from`.
pub data Clash { lawyer: LawyerId, from: Departure, ready_at: Size }

pub type Problem = uncovered | clash(Clash) | barred

pub data Alert { key hearing: HearingId, problem: Problem }

// Whether the day has what these name, which is so for any that were worked out from it.
pub fn Alert.is_on(self, outlook: Outlook) -> Bool {
  outlook.is_open(@hearing) and match @problem {
    :uncovered => true
    :clash(clash) => clash.is_on(outlook.day)
    :barred => outlook.day.hearings[@hearing].lawyer is not none
  }
}

pub fn Clash.is_on(self, day: Day) -> Bool { day.lawyers.has(@lawyer) and @from.is_on(day) }

// The alerts, soonest first. Where two of a lawyer's cases collide, the alert is on the later one.
pub fn alerts(outlook: Outlook) -> List<Alert> {
  claim result == alerts_due(outlook, outlook.open_cases())

  // Every unfinished case of the firm's has a lawyer or a warning, and never both.
  claim every id, hearing in outlook.day.hearings {
    result.has(Alert { hearing: id, problem: :uncovered })
      == (hearing.is_ours() and hearing.is_unfinished() and hearing.lawyer is none)
  }

  claim every id, hearing in outlook.day.hearings {
    result.has(Alert { hearing: id, problem: :barred })
      == (hearing.is_in_session() and outlook.day.has_barred_lawyer(hearing))
  }

  claim result.all(alert => alert.is_on(outlook))
  claim every lawyer, _ in outlook.day.lawyers { misses_no_clash(outlook, result, lawyer) }
  claim has_each_case_once(result)

  var found = List<Alert>(), departures = Map<LawyerId, Departure>()
  cases = outlook.open_cases()
  for position, id in cases {
    invariant found == alerts_due(outlook, cases[..position])
    invariant every lawyer, _ in outlook.day.lawyers {
      (departures.get(lawyer) else setting_off(outlook, lawyer))
        == free_after(outlook, cases[..position], lawyer)
    }

    invariant found.all(alert => cases[..position].has(alert.hearing) and alert.is_on(outlook))
    invariant has_each_case_once(found)
    invariant every other, hearing in outlook.day.hearings {
      found.has(Alert { hearing: other, problem: :uncovered })
        == (cases[..position].has(other) and hearing.lawyer is none)
    }

    invariant every other, hearing in outlook.day.hearings {
      found.has(Alert { hearing: other, problem: :barred })
        == (cases[..position].has(other)
          and hearing.is_in_session()
          and outlook.day.has_barred_lawyer(hearing))
    }

    hearing = outlook.day.hearings[id]
    lawyer = hearing.lawyer else {
      found.push(Alert { hearing: id, problem: :uncovered })
      continue
    }

    if hearing.is_in_session() {
      if outlook.day.has_barred_lawyer(hearing) {
        found.push(Alert { hearing: id, problem: :barred })
      }

      continue
    }

    from = departures.get(lawyer) else first_departure(outlook, lawyer)
    planned = visit(outlook, id, lawyer, hearing.handed_at)
    ready = ready_at(outlook.day, from, planned)
    if ready <= planned.slot.start {
      departures[lawyer] = planned.departure()
    } else {
      found.push(Alert { hearing: id, problem: :clash(Clash { lawyer, from, ready_at: ready }) })
    }
  }

  prove every lawyer, _ in outlook.day.lawyers { misses_no_clash(outlook, found, lawyer) } by {
    the_walks_add_up(outlook, cases, lawyer)
  }

  found
}

pub spec fn has_each_case_once(found: [Alert]) -> Bool {
  every later in 0..found.size {
    every earlier in 0..later { found[earlier].hearing != found[later].hearing }
  }
}

// A lawyer can attend all of their cases that have no alert. There's time to walk to each and to
// read its file, both from where they set off and between any two, even with others in between.
pub spec fn misses_no_clash(outlook: Outlook, found: [Alert], lawyer: LawyerId) -> Bool {
  require outlook.day.lawyers.has(lawyer)

  every a, _ in outlook.day.hearings {
    if is_clear(outlook, found, lawyer, a) {
      can_reach(outlook, lawyer, setting_off(outlook, lawyer), a)
        and every b, _ in outlook.day.hearings {
          if a != b and is_clear(outlook, found, lawyer, b) { can_do_both(outlook, lawyer, a, b) }
        }
    }
  }
}

spec fn is_clear(outlook: Outlook, found: [Alert], lawyer: LawyerId, id: HearingId) -> Bool {
  outlook.day.hearings.get(id) is some(hearing)
    and hearing.lawyer == lawyer
    and hearing.is_pending()
    and found.all(alert => alert.hearing != id)
}

spec fn can_do_both(outlook: Outlook, lawyer: LawyerId, a: HearingId, b: HearingId) -> Bool {
  can_reach(outlook, lawyer, leaving(outlook, a), b)
    or can_reach(outlook, lawyer, leaving(outlook, b), a)
}

spec fn leaving(outlook: Outlook, id: HearingId) -> Departure {
  Departure { at: outlook.slots[id].end, hearing: id }
}

// When the lawyer was told of the case is left out, since they may have come by way of another.
spec fn can_reach(outlook: Outlook, lawyer: LawyerId, from: Departure, id: HearingId) -> Bool {
  is_on_time(outlook.day, from, attending(outlook, id, lawyer, 0))
}

// A case clashes if its lawyer would be late, coming from the cases before it.
spec fn alerts_due(outlook: Outlook, cases: [HearingId]) -> [Alert] {
  require cases.all(id => outlook.is_open(id))

  id = cases.last() else return []
  earlier = cases[..cases.size - 1]
  so_far = alerts_due(outlook, earlier)
  hearing = outlook.day.hearings[id]
  lawyer = hearing.lawyer else return so_far + [Alert { hearing: id, problem: :uncovered }]
  if hearing.is_in_session() and hearing.bars(outlook.day.lawyers[lawyer]) {
    return so_far + [Alert { hearing: id, problem: :barred }]
  }

  from = free_after(outlook, earlier, lawyer)
  going = attending(outlook, id, lawyer, hearing.handed_at)
  if hearing.is_in_session() or is_on_time(outlook.day, from, going) { return so_far }
  clash = Clash { lawyer, from, ready_at: ready_time(outlook.day, from, going) }
  so_far + [Alert { hearing: id, problem: :clash(clash) }]
}
