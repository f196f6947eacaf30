// The forecast again, a case at a time, so that the forecasts of two days can be compared.
part of forecast

spec fn expected_call(day: Day, id: HearingId, now: Minute) -> Int {
  require day.hearings.has(id)

  room = day.hearings[id].listing.room
  pending = queue(day, room)
  max(
    free_to_call(day, room, pending[..pending.find(id) else pending.size], now),
    due_at(day, room, id, now),
  )
}

spec fn due_at(day: Day, room: RoomId, id: HearingId, now: Minute) -> Int {
  max(day.hearings[id].listing.time, clock_for(day.hearings[id], day.rooms[room], now))
}

// When a room could call another case, having heard these in turn.
spec fn free_to_call(day: Day, room: RoomId, cases: [HearingId], now: Minute) -> Int {
  require day.rooms.has(room) and cases.all(id => day.hearings.has(id))

  pace = pace_of(day, room)
  last = cases.last() else return first_free(day, room, now)
  start = max(free_to_call(day, room, cases[..cases.size - 1], now), due_at(day, room, last, now))
  start + pace.length + pace.pause
}

spec fn first_free(day: Day, room: RoomId, now: Minute) -> Int {
  pace = pace_of(day, room)
  idle = max(
    day.rooms[room].resumes_at,
    if last_end(sittings(day, room)) is some(end) { end + pace.pause } else { 0 },
  )
  id = day.in_session(room) else return idle
  :in_session(since) = day.hearings[id].stage else return idle
  end = max(
    since + pace.length,
    clock_for(day.hearings[id], day.rooms[room], now) + overrun_minutes,
  )
  max(idle, end + pace.pause)
}

proof fn is_free_no_later(day: Day, watched: Day, room: RoomId, cases: [HearingId], now: Minute) {
  require differs_by_watching(day, watched, room) and cases.all(id => day.hearings.has(id))
  claim free_to_call(day, room, cases, now) <= free_to_call(watched, room, cases, now)

  if not cases.is_empty() {
    is_free_no_later(day, watched, room, cases[..cases.size - 1], now)
  }
}
