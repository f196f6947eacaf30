// Moving a day to another date, and starting the next one.
part of day

// Whether a case has been called or skipped. Marking another firm's case as heard doesn't count,
// since that records no time and can be done on any date.
pub fn Day.has_begun(self) -> Bool {
  @hearings.any((_, hearing) => hearing.stage is not :waiting | :already_heard)
}

// A room keeps its name, floor and switch from one date to another, and forgets the rest.
fn Room.afresh(self) -> Room {
  Room { ..self, resumes_at: 0, seen_at: none, is_closed: false }
}

// Leaves every case as if it had been handed over before the day began, with nobody away, and no
// room seen, closed or in recess.
pub fn Day.forget_times(edit self) {
  proved require not @has_begun()

  for _, edit hearing in @hearings { hearing.handed_at = 0 }
  for _, edit lawyer in @lawyers { lawyer.presence = :here }
  for _, edit room in @rooms { room = room.afresh() }
}

// A new day with the same team, bars, rooms and timings, and nothing listed.
pub fn Day.next_day(self) -> Day {
  claim succeeds and result.hearings.is_empty() and result.timings == @timings
  claim succeeds and every _, room in result.rooms { not room.is_closed }
  claim succeeds and every _, lawyer in @lawyers {
    any _, kept in result.lawyers { kept == Lawyer { name: lawyer.name, barred: lawyer.barred } }
  }

  var next = Day { timings: @timings }
  for _, room in @rooms { _ = next.add_room(room.afresh()) }
  for _, lawyer in @lawyers { next.set_bars(next.add_lawyer(lawyer.name), lawyer.barred) }
  next
}
