// Finds the unwatched rooms that the coordinator should look in on.
import ./forecast { Outlook }
import ./hearing { RoomId }

const unseen_minutes = 20
pub const due_minutes = 15

// This is for the day itself, since on any other date the day's clock isn't the time.
pub fn rooms_to_look_in_on(outlook: Outlook) -> List<RoomId> {
  claim result.all(id => outlook.day.rooms.has(id))
  claim every id, room in outlook.day.rooms { not (room.is_closed and result.has(id)) }
  claim every id, room in outlook.day.rooms {
    result.has(id)
      == (not room.is_watched
        and (if room.seen_at is some(seen) { seen + 20 <= outlook.now })
        and any case, hearing in outlook.day.hearings {
          hearing.listing.room == id
            and hearing.is_ours()
            and hearing.is_pending()
            and outlook.slots[case].start <= outlook.now + 15
        })
  }

  outlook.day.rooms.keys().filter(id => is_out_of_sight(outlook, id) and expects_ours(outlook, id))
}

fn is_out_of_sight(outlook: Outlook, id: RoomId) -> Bool {
  proved require outlook.day.rooms.has(id)

  room = outlook.day.rooms[id]
  if room.is_watched { return false }
  seen = room.seen_at else return true
  outlook.now - seen >= unseen_minutes
}

fn expects_ours(outlook: Outlook, room: RoomId) -> Bool {
  outlook.day.hearings.any(
    (id, hearing) => hearing.listing.room == room
      and hearing.is_ours()
      and hearing.is_pending()
      and outlook.slots[id].start - outlook.now <= due_minutes
  )
}
