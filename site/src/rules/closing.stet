// Closes a room for the day, and reopens it. Each step is one of Day's methods, and so keeps Day's
// promises.
import ./day { Day, Room }
import ./hearing { Hearing, HearingId, RoomId }
import ./minutes { Minute }

pub fn close_room(edit day: Day, id: RoomId, now: Minute) {
  claim succeeds == can_be_closed(old day, id)
  claim if fails { identical(day, old day) }
  claim if succeeds {
    was = (old day.rooms)[id]
    day.rooms.get(id)
      == Room { ..was, is_closed: true, resumes_at: min(was.resumes_at, now), seen_at: now }
  }

  claim every case, hearing in old day.hearings {
    if succeeds and hearing.listing.room == id { day.hearings.get(case) == cleared(hearing, now) }
  }

  claim changes_one_room(old day, day, id)

  // It touches no case of ours, no ended case's record and no skipped case.
  claim every case, hearing in old day.hearings {
    if hearing.is_ours() or hearing.stage is :ended(_, _, _) | :skipped(_) {
      day.hearings.get(case) == hearing
    }
  }

  day.set_closed(id, true)
  cases = day.hearings.keys()
  for position, case in cases {
    invariant changes_one_room(old day, day, id)
    invariant day.rooms.get(id) is some(room)
      and room == Room { ..(old day.rooms)[id], is_closed: true, seen_at: room.seen_at }
    invariant every other, hearing in old day.hearings {
      is_done = hearing.listing.room == id and cases[..position].has(other)
      day.hearings.get(other) == if is_done { cleared(hearing, now) } else { hearing }
    }

    if day.hearings[case].listing.room != id { continue }

    // A skipped case stays pending, even another firm's.
    match copy day.hearings[case].stage {
      :in_session(_) => day.end(case, :no_deal, now)
      :waiting => day.mark_heard(case, now)
      else => {}
    }
  }

  day.set_recess(id, min(day.rooms[id].resumes_at, now), now)
}

// This can be done on any date, so `seen_at` is the time only on the day itself.
pub fn reopen_room(edit day: Day, id: RoomId, seen_at: Minute?) {
  claim succeeds == old day.rooms.has(id)
  claim if fails { identical(day, old day) }
  claim if succeeds {
    was = (old day.rooms)[id]
    day.rooms.get(id) == Room {
      ..was,
      is_closed: false,
      seen_at: if seen_at is none { was.seen_at } else { seen_at },
    }
  }

  claim changes_one_room(old day, day, id) and identical(day.hearings, old day.hearings)

  day.set_closed(id, false)
  if seen_at is some(now) { day.see(id, now) }
}

spec fn can_be_closed(day: Day, id: RoomId) -> Bool {
  day.rooms.has(id) and every _, hearing in day.hearings {
    if hearing.is_ours() and hearing.listing.room == id { hearing.stage is :ended(_, _, _) }
  }
}

// What becomes of a case when its room is closed.
spec fn cleared(hearing: Hearing, now: Minute) -> Hearing {
  match hearing.stage {
    :in_session(since) => Hearing { ..hearing, stage: :ended(since, max(since, now), :no_deal) }
    :waiting => Hearing { ..hearing, stage: :already_heard }
    else => hearing
  }
}

// The team, the timings, and every other room and its list are as they were. No case is added.
spec fn changes_one_room(was: Day, day: Day, id: RoomId) -> Bool {
  identical(day.lawyers, was.lawyers)
    and day.timings == was.timings
    and (every other: RoomId { other == id or day.rooms.get(other) == was.rooms.get(other) })
    and every case: HearingId {
      was.hearings.get(case)?.listing.room == id or day.hearings.get(case) == was.hearings.get(case)
    }
}
