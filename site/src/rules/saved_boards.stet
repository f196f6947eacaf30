// Reads a board that this or an earlier version of the page saved.
import json { Json }
import ./boards { Board, Timekeeping }
import ./day { Room }
import ./hearing { Hearing, HearingId, RoomId }
import ./lawyer { Lawyer, LawyerId }
import ./timings { Timings }

// These have the fields of Board and Day, and none of their rules.
data UncheckedBoard { day: UncheckedDay, timekeeping: Timekeeping }
UncheckedBoard is Json

data UncheckedDay {
  rooms: Map<RoomId, Room>,
  lawyers: Map<LawyerId, Lawyer>,
  hearings: Map<HearingId, Hearing>,
  timings: Timings,
  next_id: Int,
}

// An earlier version may have missed a bar that isn't exactly its client's name. That case becomes
// uncovered, as it would if the bar were entered now, so that the day isn't lost over it.
pub fn read_board(text: Str) -> Board? {
  if json.try_decode<Board>(text) is some(board) { return board }
  var saved = try json.try_decode<UncheckedBoard>(text)
  for _, edit hearing in saved.day.hearings {
    lawyer = saved.day.lawyers.get(hearing.lawyer else continue) else continue
    if hearing.is_pending() and is_barred_in_another_spelling(hearing, lawyer) {
      hearing.lawyer = none
    }
  }

  json.try_decode<Board>(json.encode(saved))
}

fn is_barred_in_another_spelling(hearing: Hearing, lawyer: Lawyer) -> Bool {
  matter = hearing.listing.matter else return false
  lawyer.is_barred_from(matter.client) and not lawyer.barred.has(matter.client)
}
