// What a room does with a case: it calls, skips, passes over or ends it.
part of day

// The case that a room is hearing now.
pub fn Day.in_session(self, room: RoomId) -> HearingId? {
  claim if result is some(id) { @hearings.has(id) }
  claim every id, hearing in @hearings {
    (result == id) == (hearing.is_in_session() and hearing.listing.room == room)
  }

  for id, hearing in @hearings {
    if hearing.is_in_session() and hearing.listing.room == room { return id }
  }

  none
}

// The room calls a case, which needn't be the next on its list. If its lawyer is in another room or
// away, it begins uncovered.
pub fn Day.call(edit self, id: HearingId, now: Minute) {
  claim succeeds == (old @hearings.get(id) is some(hearing) and can_be_called(old self, hearing))
  claim if fails { identical(self, old self) } else { @hearings[id].stage == :in_session(now) }

  // A lawyer who is free stays with the case, and is on record as there from its start.
  claim if succeeds {
    was = (old @hearings)[id]
    @hearings[id] == Hearing {
      ..was,
      stage: :in_session(now),
      lawyer: if was.lawyer is some(lawyer) and is_free(old self, lawyer, now) {
        lawyer
      } else {
        none
      },
      handed_at: min(was.handed_at, now),
    }
  }

  claim changes_one_case(old self, self, id)
  claim if succeeds {
    sees_one_room(old self, self, @hearings[id].listing.room, now)
  }

  hearing = @hearings.get(id) else fail Refusal.unknown
  if not hearing.is_pending() { fail Refusal.not_pending }
  room = hearing.listing.room
  if @in_session(room) is not none { fail Refusal.room_is_busy }
  if hearing.lawyer is some(lawyer) and (@is_in_hearing(lawyer) or @lawyers[lawyer].is_away(now)) {
    @hearings[id].lawyer = none
  }

  // The device's clock may have been set back since the handoff.
  @hearings[id].handed_at = min(@hearings[id].handed_at, now)
  @hearings[id].stage = :in_session(now)
  @rooms[room].resumes_at = 0
  @rooms[room].seen_at = now
}

pub fn Day.skip(edit self, id: HearingId, now: Minute) {
  claim succeeds == (old @hearings.get(id) is some(hearing) and hearing.is_pending())
  claim if succeeds {
    @hearings[id] == Hearing { ..(old @hearings)[id], stage: :skipped(now) }
  }

  claim if fails { identical(self, old self) }
  claim changes_one_case(old self, self, id)
  claim if succeeds {
    sees_one_room(old self, self, @hearings[id].listing.room, now)
  }

  edit hearing = @hearings.get(id) else fail Refusal.unknown
  if not hearing.is_pending() { fail Refusal.not_pending }
  hearing.stage = :skipped(now)
  @rooms[hearing.listing.room].seen_at = now
}

// The room has gone past one of the firm's cases while nobody was watching.
pub fn Day.pass_over(edit self, id: HearingId, now: Minute) {
  claim succeeds
    == (old @hearings.get(id) is some(hearing) and hearing.is_ours() and hearing.stage == :waiting)
  claim if fails { identical(self, old self) }
  claim if succeeds {
    @hearings[id] == Hearing { ..(old @hearings)[id], stage: :passed_over(now) }
  }

  claim changes_one_case(old self, self, id) and identical(@rooms, old @rooms)

  edit hearing = @hearings.get(id) else fail Refusal.unknown
  if not hearing.is_ours() { fail Refusal.not_ours }
  if hearing.stage != :waiting { fail Refusal.not_pending }
  hearing.stage = :passed_over(now)
}

pub fn Day.end(edit self, id: HearingId, outcome: Outcome, now: Minute) {
  claim succeeds == (old @hearings.get(id) is some(hearing) and hearing.is_in_session())
  claim if fails { identical(self, old self) }

  // It's on record from its call until now, with this outcome and with whoever was in it.
  claim if succeeds {
    was = (old @hearings)[id]
    was.stage is :in_session(since)
      and @hearings[id] == Hearing { ..was, stage: :ended(since, max(since, now), outcome) }
  }

  // No hearing ends before it began.
  claim if succeeds {
    @hearings[id].stage is :ended(since, until, _) and since <= until
  }

  claim changes_one_case(old self, self, id)
  claim if succeeds {
    sees_one_room(old self, self, @hearings[id].listing.room, now)
  }

  edit hearing = @hearings.get(id) else fail Refusal.unknown
  :in_session(since) = copy hearing.stage else fail Refusal.not_in_session

  // The device's clock may have been set back since the call.
  hearing.stage = :ended(since, max(since, now), outcome)
  @rooms[hearing.listing.room].seen_at = now
}

// Marks another firm's case as heard, with no times. This can be done on any date, so `seen_at` is
// the time only on the day itself.
pub fn Day.mark_heard(edit self, id: HearingId, seen_at: Minute?) {
  claim if succeeds {
    sees_one_room(old self, self, @hearings[id].listing.room, seen_at)
  }

  edit hearing = @hearings.get(id) else fail Refusal.unknown
  if hearing.is_ours() { fail Refusal.ours }
  if hearing.stage != :waiting { fail Refusal.not_pending }
  hearing.stage = :already_heard
  if seen_at is not none { @rooms[hearing.listing.room].seen_at = seen_at }
}

// The spec functions for the claims above.

spec fn can_be_called(day: Day, hearing: Hearing) -> Bool {
  hearing.stage is :waiting | :skipped(_) | :passed_over(_) and every _, other in day.hearings {
    if other.stage is :in_session(_) { other.listing.room != hearing.listing.room }
  }
}
