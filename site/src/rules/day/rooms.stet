// The rooms, with their recesses, their switches and when they were seen. A recess or a switch can
// be changed on any date, so `seen_at` is the time only on the day itself.
part of day

pub fn Day.add_room(edit self, take room: Room) -> RoomId {
  id = RoomId(@next_id)
  @next_id += 1
  @rooms[id] = room
  id
}

pub fn Day.update_room(edit self, id: RoomId, take room: Room) {
  if not @rooms.has(id) { fail Refusal.unknown }
  @rooms[id] = Room { ..room, is_closed: @rooms[id].is_closed }
}

pub fn Day.remove_room(edit self, id: RoomId) {
  if @hearings.any((_, hearing) => hearing.listing.room == id) { fail Refusal.room_has_cases }
  @rooms.retain((other, _) => other != id)
}

// The room calls nothing until then. Calling a case ends the recess early.
pub fn Day.set_recess(edit self, id: RoomId, until: Minute, seen_at: Minute?) {
  claim sees_one_room(old self, self, id, seen_at)

  edit room = @rooms.get(id) else fail Refusal.unknown
  room.resumes_at = until
  if seen_at is not none { room.seen_at = seen_at }
}

pub fn Day.set_watched(edit self, id: RoomId, is_watched: Bool, seen_at: Minute?) {
  claim succeeds == old @rooms.has(id)
  claim if succeeds { @rooms[id].is_watched == is_watched }
  claim sees_one_room(old self, self, id, seen_at)
  claim identical(@hearings, old @hearings) and identical(@lawyers, old @lawyers)

  edit room = @rooms.get(id) else fail Refusal.unknown
  room.is_watched = is_watched
  if seen_at is not none { room.seen_at = seen_at }
}

// The room is as the board has it.
pub fn Day.see(edit self, id: RoomId, now: Minute) {
  claim succeeds == old @rooms.has(id)
  claim sees_one_room(old self, self, id, now)
  claim identical(@hearings, old @hearings) and identical(@lawyers, old @lawyers)

  edit room = @rooms.get(id) else fail Refusal.unknown
  room.seen_at = now
}

// This only takes a room off the board or puts it back. closing.stet does the rest.
pub fn Day.set_closed(edit self, id: RoomId, is_closed: Bool) {
  if not @rooms.has(id) { fail Refusal.unknown }
  if is_closed {
    ours = @hearings.values().filter(hearing => hearing.is_ours() and hearing.listing.room == id)
    if ours.any(hearing => hearing.is_in_session()) { fail Refusal.ours_under_way }
    if ours.any(hearing => hearing.is_pending()) { fail Refusal.ours_pending }
  }

  @rooms[id].is_closed = is_closed
}

pub fn Day.as_if_watched(self) -> Day {
  claim identical(result.hearings, @hearings) and identical(result.lawyers, @lawyers)
  claim result.timings == @timings
  claim every id, room in @rooms { result.rooms.get(id) == Room { ..room, is_watched: true } }

  var watched = copy self
  for _, edit room in watched.rooms { room.is_watched = true }
  watched
}
