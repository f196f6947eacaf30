// The record of one hearing day. Only the methods here can change it, and each of them is proved to
// keep the claims below the type.
import json { Json }
import ./hearing { Hearing, HearingId, Listing, Outcome, RoomId }
import ./minutes { Minute }

pub type Floor = Int where -9 <= it <= 99, "A floor is from -9 to 99."

pub data Room { name: Text, floor: Floor = 1, resumes_at: Minute = 0 }

pub table Refusal | message: Str {
  unknown         | "That is no longer on the board."
  room_is_busy    | "That room is still hearing another case. Finish that one first."
  not_pending     | "That case has already been called."
  not_in_session  | "That case isn't being heard."
}

pub type Day {
  pub readonly rooms: Map<RoomId, Room> = Map(),
  pub readonly hearings: Map<HearingId, Hearing> = Map(),
  next_id: Int = 1,
}
  claim every id, _ in @rooms { Int(id) < @next_id }
  claim every id, hearing in @hearings { Int(id) < @next_id and @rooms.has(hearing.listing.room) }
  // A room hears one case at a time.
  // allow(slow-guard): One building's list for one day has a few hundred lines at most.
  claim every i, a in @hearings {
    every j, b in @hearings {
      if i != j and a.is_in_session() and b.is_in_session() { a.listing.room != b.listing.room }
    }
  }
  claim every method { keeps_skipped_cases(old self, self) }

pub Day is Json

// A skipped case stays on the board, and stays pending until its room calls it.
spec fn keeps_skipped_cases(was: Day, now: Day) -> Bool {
  every id, hearing in was.hearings {
    if hearing.stage is :skipped(_) {
      now.hearings.get(id) is some(later) and later.stage is :skipped(_) | :in_session(_)
    }
  }
}

pub fn Day.new() -> Day { Day {} }

pub fn Day.add_room(edit self, take room: Room) -> RoomId {
  id = RoomId(@next_id)
  @next_id += 1
  @rooms[id] = room
  id
}

pub fn Day.add_hearing(edit self, take listing: Listing) -> HearingId {
  if not @rooms.has(listing.room) { fail Refusal.unknown }
  id = HearingId(@next_id)
  @next_id += 1
  @hearings[id] = Hearing { listing }
  id
}

pub fn Day.is_room_busy(self, room: RoomId) -> Bool {
  @hearings.any((_, hearing) => hearing.is_in_session() and hearing.listing.room == room)
}

// The room calls a case, which needn't be the next on its list.
pub fn Day.call(edit self, id: HearingId, now: Minute) {
  claim if fails { identical(self, old self) } else { @hearings[id].stage == :in_session(now) }

  hearing = @hearings.get(id) else fail Refusal.unknown
  if not hearing.is_pending() { fail Refusal.not_pending }
  room = hearing.listing.room
  if @is_room_busy(room) { fail Refusal.room_is_busy }
  @hearings[id].stage = :in_session(now)
  @rooms[room].resumes_at = 0
}

pub fn Day.skip(edit self, id: HearingId, now: Minute) {
  claim succeeds == (old @hearings.get(id) is some(hearing) and hearing.is_pending())
  claim if succeeds {
    @hearings[id] == Hearing { ..(old @hearings)[id], stage: :skipped(now) }
  }

  claim if fails { identical(self, old self) }

  edit hearing = @hearings.get(id) else fail Refusal.unknown
  if not hearing.is_pending() { fail Refusal.not_pending }
  hearing.stage = :skipped(now)
}

pub fn Day.end(edit self, id: HearingId, outcome: Outcome, now: Minute) {
  claim succeeds == (old @hearings.get(id) is some(hearing) and hearing.is_in_session())
  claim if fails { identical(self, old self) }

  edit hearing = @hearings.get(id) else fail Refusal.unknown
  :in_session(since) = copy hearing.stage else fail Refusal.not_in_session

  // The device's clock may have been set back since the call.
  hearing.stage = :ended(since, max(since, now), outcome)
}
