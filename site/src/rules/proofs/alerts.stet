// The code compares each case only with its lawyer's one before. That's enough, because no detour
// is quicker than the direct walk.
part of alerts

proof fn the_walks_add_up(outlook: Outlook, cases: [HearingId], lawyer: LawyerId) {
  require outlook.day.lawyers.has(lawyer) and cases.all(id => outlook.is_open(id))

  spec found = alerts_due(outlook, cases)
  spec free = free_after(outlook, cases, lawyer)
  claim is_no_later(outlook.day, setting_off(outlook, lawyer), free)
  claim every a in cases {
    if is_clear(outlook, found, lawyer, a) {
      is_no_later(outlook.day, leaving(outlook, a), free)
        and can_reach(outlook, lawyer, setting_off(outlook, lawyer), a)
    }
  }

  claim every a in cases {
    every b in cases {
      if a != b and is_clear(outlook, found, lawyer, a) and is_clear(outlook, found, lawyer, b) {
        can_do_both(outlook, lawyer, a, b)
      }
    }
  }

  last = cases.last() else return
  earlier = cases[..cases.size - 1]
  the_walks_add_up(outlook, earlier, lawyer)
  before = free_after(outlook, earlier, lawyer)
  prove every a in cases { a == last or earlier.has(a) }
  prove every a in cases {
    if is_clear(outlook, found, lawyer, a) {
      is_clear(outlook, alerts_due(outlook, earlier), lawyer, a)
    }
  }

  hearing = outlook.day.hearings[last]
  if hearing.lawyer == lawyer
      and hearing.is_pending()
      and is_on_time(outlook.day, before, attending(outlook, last, lawyer, hearing.handed_at)) {
    prove free == leaving(outlook, last)
    goes_on(outlook, lawyer, setting_off(outlook, lawyer), before, last)
    prove every a in earlier {
      if is_clear(outlook, found, lawyer, a) {
        can_reach(outlook, lawyer, leaving(outlook, a), last)
          and is_no_later(outlook.day, leaving(outlook, a), free)
      }
    } by {
      goes_on(outlook, lawyer, leaving(outlook, a), before, last)
    }
  } else {
    prove free == before
    prove not is_clear(outlook, found, lawyer, last)
  }
}

// Leaving by `a` gets a lawyer to every room as soon as leaving by `b` does.
spec fn is_no_later(day: Day, a: Departure, b: Departure) -> Bool {
  every room, _ in day.rooms {
    a.at + walking_time(day, a.hearing, room) <= b.at + walking_time(day, b.hearing, room)
  }
}

proof fn goes_on(
  outlook: Outlook,
  lawyer: LawyerId,
  first: Departure,
  then: Departure,
  id: HearingId,
) {
  spec day = outlook.day

  require outlook.is_open(id) and first.is_on(day) and then.is_on(day)
  require is_no_later(day, first, then) and can_reach(outlook, lawyer, then, id)

  claim can_reach(outlook, lawyer, first, id) and is_no_later(day, first, leaving(outlook, id))

  // Going by way of this case's room is no quicker.
  prove every room, _ in day.rooms {
    walking_time(day, first.hearing, room)
      <= walking_time(day, first.hearing, day.hearings[id].listing.room)
        + walking_time(day, id, room)
  }
}
