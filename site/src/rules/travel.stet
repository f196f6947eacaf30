// When a lawyer can be at a hearing, having walked there and read its file.
import ./day { Day }
import ./forecast { Outlook, Slot }
import ./hearing { HearingId, RoomId }
import ./lawyer { LawyerId }
import ./minutes { Estimate, Minute }
import ./punctuality {
  attending, can_make_both, has_been_in, out_at, ready_time, recency, setting_off, walking_time,
}
import ./timings { Allowance }

// One lawyer attending one case. They can't prepare before `told_at`, and then need `reading`.
pub data Visit {
  hearing: HearingId,
  lawyer: LawyerId,
  room: RoomId,
  slot: Slot,
  told_at: Minute,
  reading: Allowance,
}

// When a lawyer is free to set off, and from which hearing. With none, it's from the entrance.
pub data Departure { at: Estimate, hearing: HearingId? = none }

// Whether the day has what this names, which is so for any that was worked out from it.
pub fn Visit.is_on(self, day: Day) -> Bool {
  day.hearings.get(@hearing)?.listing.room == @room and day.lawyers.has(@lawyer)
}

pub fn Departure.is_on(self, day: Day) -> Bool { day.hearings.has(@hearing else return true) }

pub fn visit(outlook: Outlook, id: HearingId, lawyer: LawyerId, told_at: Minute) -> Visit {
  proved require outlook.is_open(id)
  claim result == attending(outlook, id, lawyer, told_at)

  hearing = outlook.day.hearings[id]
  reading = if hearing.readers.has(lawyer) { 0 } else { outlook.day.timings.reading }
  Visit {
    hearing: id,
    lawyer,
    room: hearing.listing.room,
    slot: outlook.slots[id],
    told_at,
    reading,
  }
}

pub fn Visit.departure(self) -> Departure { Departure { at: @slot.end, hearing: @hearing } }

// The entrance is on floor 0.
pub fn walk(day: Day, from: Departure, to: RoomId) -> Int {
  proved require from.is_on(day) and day.rooms.has(to)
  claim result == walking_time(day, from.hearing, to)

  // The longest walk is from floor -9 to floor 99, at an hour a floor.
  claim 0 <= result <= 109 * 60

  from_room = from.hearing.map(id => day.hearings[id].listing.room)
  if from_room == to { return 0 }
  from_floor = from_room.map(room => day.rooms[room].floor) else 0
  day.timings.corridor + (day.rooms[to].floor - from_floor).abs() * day.timings.per_floor
}

pub fn ready_at(day: Day, from: Departure, visit: Visit) -> Size {
  proved require from.is_on(day) and visit.is_on(day)
  claim result == ready_time(day, from, visit)

  max(from.at, visit.told_at) + walk(day, from, visit.room) + visit.reading
}

// Whether one lawyer could make both visits on time, in one order or the other.
pub fn are_compatible(day: Day, a: Visit, b: Visit) -> Bool {
  proved require a.is_on(day) and b.is_on(day)
  claim result == can_make_both(day, a, b)
  claim if result { a.slot.end <= b.slot.start or b.slot.end <= a.slot.start }

  works_with_a_first = ready_at(day, a.departure(), b) <= b.slot.start
  works_with_b_first = ready_at(day, b.departure(), a) <= a.slot.start
  works_with_a_first or works_with_b_first
}

// A lawyer sets off from the latest hearing that they've been in, unless they've gone out since.
pub fn first_departure(outlook: Outlook, lawyer: LawyerId) -> Departure {
  proved require outlook.day.lawyers.has(lawyer)
  claim result == setting_off(outlook, lawyer)

  // Nobody is counted on while they're still in a hearing or on a break.
  claim every id, hearing in outlook.day.hearings {
    if has_been_in(lawyer, hearing) { result.at >= out_at(outlook, id) }
  }

  claim if outlook.day.lawyers[lawyer].presence is :out_until(back) { result.at >= back }

  latest = last_hearing(outlook, lawyer)
  if outlook.day.lawyers[lawyer].presence is :out_until(back) and back > latest.at {
    return Departure { at: back }
  }

  latest
}

// A case that's tapped through ends in the same minute as the one before it, so the calls break a
// tie.
fn last_hearing(outlook: Outlook, lawyer: LawyerId) -> Departure {
  spec hearings = outlook.day.hearings
  claim if result.hearing is some(last) {
    hearings.has(last)
      and has_been_in(lawyer, hearings[last])
      and result.at == out_at(outlook, last)
  } else {
    result.at == 0
  }

  claim every id, hearing in hearings {
    if has_been_in(lawyer, hearing) {
      result.hearing is some(last) and recency(outlook, id) <= recency(outlook, last)
    }
  }

  var latest = Departure { at: 0 }, latest_rank = (-1, 0, 0)
  for id, hearing in outlook.day.hearings {
    invariant if latest.hearing is some(last) {
      hearings.has(last)
        and has_been_in(lawyer, hearings[last])
        and latest.at == out_at(outlook, last)
        and latest_rank == recency(outlook, last)
    } else {
      latest.at == 0 and latest_rank.0 < 0
    }

    invariant every other, done in hearings {
      if has_been_in(lawyer, done) and not _rest.has(other) {
        latest.hearing is not none and recency(outlook, other) <= latest_rank
      }
    }

    if hearing.lawyer != lawyer { continue }
    rank: (Int, Int, Int) = match hearing.stage {
      :in_session(since) => (outlook.slots[id].end, since, Int(id))
      :ended(since, until, _) => (until, since, Int(id))
      else => continue
    }

    if rank > latest_rank {
      (latest, latest_rank) = (Departure { at: rank.0, hearing: id }, rank)
    }
  }

  latest
}

// The pending cases that a lawyer holds.
pub fn held_visits(outlook: Outlook, lawyer: LawyerId) -> List<Visit> {
  proved require outlook.day.lawyers.has(lawyer)
  claim every held in result {
    held.is_on(outlook.day)
      and outlook.day.hearings.get(held.hearing) is some(hearing)
      and hearing.lawyer == lawyer
      and hearing.is_pending()
      and held == attending(outlook, held.hearing, lawyer, hearing.handed_at)
  }

  claim every id, hearing in outlook.day.hearings {
    if hearing.lawyer == lawyer and hearing.is_pending() {
      result.has(attending(outlook, id, lawyer, hearing.handed_at))
    }
  }

  var visits = List<Visit>()
  for id, hearing in outlook.day.hearings {
    if hearing.lawyer == lawyer and hearing.is_pending() {
      visits.push(visit(outlook, id, lawyer, hearing.handed_at))
    }
  }

  visits
}

// Where a lawyer would come to a visit from, having gone to each earlier case that they hold or are
// proposed for, if they could make it.
pub fn departure_for(outlook: Outlook, next: Visit, proposed: [Visit] = []) -> Departure {
  proved require next.is_on(outlook.day) and proposed.all(other => other.is_on(outlook.day))
  claim result.is_on(outlook.day)

  var latest = first_departure(outlook, next.lawyer)
  visits = held_visits(outlook, next.lawyer) + proposed
  for other in visits.sorted_by(it => (it.slot.start, Int(it.hearing))) {
    if other.lawyer != next.lawyer or other.hearing == next.hearing { continue }
    if ready_at(outlook.day, latest, other) <= other.slot.start <= next.slot.start {
      latest = other.departure()
    }
  }

  latest
}
