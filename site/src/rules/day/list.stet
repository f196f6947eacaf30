// The court's list.
part of day

pub fn Day.add_hearing(edit self, take listing: Listing) -> HearingId {
  claim if succeeds { reopens_for(old self, self, old listing) }

  if not @rooms.has(listing.room) { fail Refusal.unknown }
  if listing.matter is not none { @rooms[listing.room].is_closed = false }
  id = HearingId(@next_id)
  @next_id += 1
  @hearings[id] = Hearing { listing }
  id
}

// Corrects a line of the list. If its lawyer is barred from the new client, it becomes uncovered.
pub fn Day.relist(edit self, id: HearingId, take listing: Listing) {
  claim if fails { identical(self, old self) } else { @hearings[id].listing == old listing }
  claim if succeeds { reopens_for(old self, self, old listing) }
  claim changes_one_case(old self, self, id)

  if not @rooms.has(listing.room) { fail Refusal.unknown }
  var hearing = copy (@hearings.get(id) else fail Refusal.unknown)
  if hearing.stage != :waiting { fail Refusal.not_waiting }
  if listing.matter is not none { @rooms[listing.room].is_closed = false }
  hearing.listing = listing
  if hearing.lawyer is some(lawyer) and (not hearing.is_ours() or hearing.bars(@lawyers[lawyer])) {
    hearing.lawyer = none
  }

  @hearings[id] = hearing
}

pub fn Day.remove_hearing(edit self, id: HearingId) {
  claim if fails { identical(self, old self) } else { not @hearings.has(id) }
  claim changes_one_case(old self, self, id)

  hearing = @hearings.get(id) else fail Refusal.unknown
  if hearing.stage != :waiting { fail Refusal.not_waiting }
  @hearings.swap_remove(id)
}

// The spec functions for the claims above.

// A case of the firm's reopens the room that it's listed in. The rooms are otherwise as they were.
spec fn reopens_for(was: Day, now: Day, listing: Listing) -> Bool {
  every id, room in was.rooms {
    is_reopened = id == listing.room and listing.matter is not none
    now.rooms.get(id) == Room { ..room, is_closed: room.is_closed and not is_reopened }
  }
}
