// Closes a room for the day, and reopens it. Each step is one of Day's methods, and so keeps Day's
// promises.
import ./day { Day, Room }
import ./hearing { Hearing, RoomId }
import ./minutes { Minute }

pub fn close_room(edit day: Day, id: RoomId, now: Minute) {
  day.set_closed(id, true)
  for case in day.hearings.keys() {
    if day.hearings[case].listing.room != id { continue }

    // A skipped case stays pending, even another firm's.
    match copy day.hearings[case].stage {
      :in_session(_) => day.end(case, :no_deal, now)
      :waiting => day.mark_missed(case, now)
      else => {}
    }
  }

  day.set_recess(id, min(day.rooms[id].resumes_at, now), now)
}

// This can be done on any date, so `seen_at` is the time only on the day itself.
pub fn reopen_room(edit day: Day, id: RoomId, seen_at: Minute?) {
  day.set_closed(id, false)
  if seen_at is some(now) { day.see(id, now) }
}
