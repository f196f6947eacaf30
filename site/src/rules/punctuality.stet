// What it takes for a lawyer to be on time, as README.md gives it. The claims about clashes and
// handoffs are worded with these. They mustn't call the code in travel.stet, or one slip would
// change both.
import ./day { Day }
import ./forecast { Outlook }
import ./hearing { Hearing, HearingId, RoomId }
import ./lawyer { LawyerId }
import ./minutes { Minute }
import ./travel { Departure, Visit }

// From a hearing's room, or with none from the entrance.
pub spec fn walking_time(day: Day, from: HearingId?, to: RoomId) -> Int {
  require day.rooms.has(to) and (from is none or day.hearings.has(from else never))

  id = from else return across_floors(day, 0, day.rooms[to].floor)
  room = day.hearings[id].listing.room
  if room == to {
    0
  } else {
    across_floors(day, day.rooms[room].floor, day.rooms[to].floor)
  }
}

spec fn across_floors(day: Day, a: Int, b: Int) -> Int {
  day.timings.corridor + day.timings.per_floor * (max(a, b) - min(a, b))
}

// A lawyer sets off from the last hearing that they've been in, once it's over. If there was none,
// or a break ends after it, they come in by the entrance.
pub spec fn setting_off(outlook: Outlook, lawyer: LawyerId) -> Departure {
  opaque

  require outlook.day.lawyers.has(lawyer)
  claim if result.hearing is some(id) { outlook.day.hearings.has(id) }

  day = outlook.day
  back = if day.lawyers[lawyer].presence is :out_until(minute) { minute } else { 0 }
  last = day.hearings.keys()
      .filter(id => has_been_in(lawyer, day.hearings[id]))
      .max_by(id => recency(outlook, id))
    else return Departure { at: back }
  leaves = out_at(outlook, last)
  if back > leaves { Departure { at: back } } else { Departure { at: leaves, hearing: last } }
}

pub spec fn has_been_in(lawyer: LawyerId, hearing: Hearing) -> Bool {
  hearing.lawyer == lawyer and hearing.stage is :in_session(_) | :ended(_, _, _)
}

// When a hearing ended, or is expected to.
pub spec fn out_at(outlook: Outlook, id: HearingId) -> Int {
  if outlook.day.hearings[id].stage is :ended(_, until, _) { until } else { outlook.slots[id].end }
}

// Of two hearings that ended in the same minute, the last is the one that was called later.
pub spec fn recency(outlook: Outlook, id: HearingId) -> (Int, Int, Int) {
  called = if outlook.day.hearings[id].stage is :in_session(at) | :ended(at, _, _) { at } else { 0 }
  (out_at(outlook, id), called, Int(id))
}

// A lawyer going to a case at its forecast time, having been told of it then.
pub spec fn attending(outlook: Outlook, id: HearingId, lawyer: LawyerId, told_at: Minute) -> Visit {
  hearing = outlook.day.hearings[id]
  knows_the_file = any reader in hearing.readers { reader == lawyer }
  Visit {
    hearing: id,
    lawyer,
    room: hearing.listing.room,
    slot: outlook.slots[id],
    told_at,
    reading: if knows_the_file { 0 } else { outlook.day.timings.reading },
  }
}

// They start once they're both free and told, and then have to walk and to read.
pub spec fn ready_time(day: Day, from: Departure, visit: Visit) -> Int {
  start = if visit.told_at > from.at { visit.told_at } else { from.at }
  start + walking_time(day, from.hearing, visit.room) + visit.reading
}

pub spec fn is_on_time(day: Day, from: Departure, visit: Visit) -> Bool {
  ready_time(day, from, visit) <= visit.slot.start
}

pub spec fn can_make_both(day: Day, a: Visit, b: Visit) -> Bool {
  is_on_time(day, Departure { at: a.slot.end, hearing: a.hearing }, b)
    or is_on_time(day, Departure { at: b.slot.end, hearing: b.hearing }, a)
}

// Where a lawyer is free from, having gone in turn to each of theirs among these cases that they
// could make.
pub spec fn free_after(outlook: Outlook, cases: [HearingId], lawyer: LawyerId) -> Departure {
  require outlook.day.lawyers.has(lawyer) and cases.all(id => outlook.is_open(id))
  claim if result.hearing is some(id) { outlook.day.hearings.has(id) }

  last = cases.last() else return setting_off(outlook, lawyer)
  before = free_after(outlook, cases[..cases.size - 1], lawyer)
  hearing = outlook.day.hearings[last]
  if hearing.lawyer != lawyer or not hearing.is_pending() { return before }
  going = attending(outlook, last, lawyer, hearing.handed_at)
  if is_on_time(outlook.day, before, going) {
    Departure { at: going.slot.end, hearing: last }
  } else {
    before
  }
}
