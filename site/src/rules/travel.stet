// When a lawyer can be at a hearing, having walked there and read its file.
import ./day { Day }
import ./forecast { Outlook, Slot }
import ./hearing { HearingId, RoomId }
import ./lawyer { LawyerId }

// One lawyer attending one case. They can't prepare before `told_at`, and then need `reading`.
pub data Visit {
  hearing: HearingId,
  lawyer: LawyerId,
  room: RoomId,
  slot: Slot,
  told_at: Int,
  reading: Int,
}

// When a lawyer is free to set off, and from which hearing. With none, it's from the entrance.
pub data Departure { at: Int, hearing: HearingId? = none }

pub fn visit(outlook: Outlook, id: HearingId, lawyer: LawyerId, told_at: Int) -> Visit {
  hearing = outlook.day.hearings[id]
  reading = if hearing.readers.has(lawyer) { 0 } else { outlook.day.timings.reading }
  Visit {
    hearing: id,
    lawyer,
    room: hearing.listing.room,
    slot: outlook.slots[id],
    told_at,
    reading,
  }
}

pub fn Visit.departure(self) -> Departure { Departure { at: @slot.end, hearing: @hearing } }

// The entrance is on floor 0.
pub fn walk(day: Day, from: Departure, to: RoomId) -> Int {
  claim result >= 0

  from_room = from.hearing.map(id => day.hearings[id].listing.room)
  if from_room == to { return 0 }
  from_floor = from_room.map(room => day.rooms[room].floor) else 0
  day.timings.corridor + (day.rooms[to].floor - from_floor).abs() * day.timings.per_floor
}

pub fn ready_at(day: Day, from: Departure, visit: Visit) -> Int {
  max(from.at, visit.told_at) + walk(day, from, visit.room) + visit.reading
}

// Whether one lawyer could make both visits on time, in one order or the other.
pub fn are_compatible(day: Day, a: Visit, b: Visit) -> Bool {
  claim if result and a.reading >= 0 and b.reading >= 0 {
    a.slot.end <= b.slot.start or b.slot.end <= a.slot.start
  }

  works_with_a_first = ready_at(day, a.departure(), b) <= b.slot.start
  works_with_b_first = ready_at(day, b.departure(), a) <= a.slot.start
  works_with_a_first or works_with_b_first
}

// A lawyer sets off from the latest hearing that they've been in, unless they've gone out since.
pub fn first_departure(outlook: Outlook, lawyer: LawyerId) -> Departure {
  var latest = Departure { at: 0 }
  if outlook.day.lawyers[lawyer].presence is :out_until(back) { latest = Departure { at: back } }

  for id, hearing in outlook.day.hearings {
    if hearing.lawyer != lawyer { continue }
    until: Int = match hearing.stage {
      :in_session(_) => outlook.slots[id].end
      :ended(_, ended_at, _) => ended_at
      else => continue
    }

    if until >= latest.at { latest = Departure { at: until, hearing: id } }
  }

  latest
}

// The pending cases that a lawyer holds.
pub fn held_visits(outlook: Outlook, lawyer: LawyerId) -> List<Visit> {
  var visits = List<Visit>()
  for id, hearing in outlook.day.hearings {
    if hearing.lawyer == lawyer and hearing.is_pending() {
      visits.push(visit(outlook, id, lawyer, hearing.handed_at))
    }
  }

  visits
}

// Where a lawyer would come to a visit from, given the cases that they hold or are proposed for.
pub fn departure_for(outlook: Outlook, next: Visit, proposed: [Visit] = []) -> Departure {
  var latest = first_departure(outlook, next.lawyer)
  for other in held_visits(outlook, next.lawyer) + proposed {
    if other.lawyer != next.lawyer or other.hearing == next.hearing { continue }
    if other.slot.start <= next.slot.start and other.slot.end > latest.at {
      latest = other.departure()
    }
  }

  latest
}
