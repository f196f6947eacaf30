// The spec functions that several parts' claims share.
part of day

// In no hearing, and neither on a break nor gone for the day.
pub spec fn is_free(day: Day, id: LawyerId, now: Minute) -> Bool {
  presence = day.lawyers[id].presence
  (presence == :here or (presence is :out_until(back) and back <= now))
    and is_in_no_hearing(day, id)
}

spec fn is_in_no_hearing(day: Day, id: LawyerId) -> Bool {
  every _, hearing in day.hearings {
    if hearing.stage is :in_session(_) { hearing.lawyer != id }
  }
}

// The team, the timings and every other case are as they were.
pub spec fn changes_one_case(was: Day, now: Day, id: HearingId) -> Bool {
  identical(now.lawyers, was.lawyers) and now.timings == was.timings and every other: HearingId {
    other == id or now.hearings.get(other) == was.hearings.get(other)
  }
}

// No other room is seen, and with no time nor is this one.
pub spec fn sees_one_room(was: Day, now: Day, id: RoomId, at: Minute?) -> Bool {
  every other, room in was.rooms {
    now.rooms.get(other) is some(later)
      and later.seen_at == if other == id and at is not none { at } else { room.seen_at }
  }
}
