// What the coordinator changes when setting a day up.
import time { Date }
import ./board
import ./rules/boards { Board }
import ./rules/day { Room }
import ./rules/hearing { HearingId, Listing, RoomId }
import ./rules/lawyer { LawyerId }
import ./rules/list_import
import ./rules/pasted_list { Line }
import ./rules/timings { Timings }

// Returns false, and makes no step for Undo, if there's nothing to change.
pub fn set_date(date: Date, replaces_last: Bool) -> Bool {
  description = "changed the date"
  if replaces_last { board.take_back(description) }
  current = board.date else return false
  if date == current { return false }
  var moved = Board { day: board.day, timekeeping: :real(current) }
  moved.set_date(date)
  board.replace(description, moved)
  true
}

pub fn set_timings(timings: Timings) {
  board.change("changed the timings", (edit day, _) => day.set_timings(timings))
}

pub fn add_lawyer(name: Text) {
  board.change("added {name}", (edit day, _) => _ = day.add_lawyer(name))
}

pub fn rename_lawyer(id: LawyerId, name: Text) {
  board.change("renamed a lawyer {name}", (edit day, _) => day.rename_lawyer(id, name))
}

pub fn remove_lawyer(id: LawyerId) {
  name = copy (board.day.lawyers.get(id) else return).name
  board.change("removed {name}", (edit day, _) => day.remove_lawyer(id))
}

pub fn set_bars(id: LawyerId, clients: List<Text>) {
  board.change("changed a bar", (edit day, _) => day.set_bars(id, clients))
}

pub fn add_room(name: Text) {
  board.change("added {name}", (edit day, _) => _ = day.add_room(Room { name }))
}

pub fn update_room(id: RoomId, room: Room) {
  board.change("changed {room.name}", (edit day, _) => day.update_room(id, room))
}

pub fn remove_room(id: RoomId) {
  name = copy (board.day.rooms.get(id) else return).name
  board.change("removed {name}", (edit day, _) => day.remove_room(id))
}

// Adds a line to the list, or corrects the one with this id. Returns false if that's refused.
pub fn save_listing(id: HearingId?, listing: Listing) -> Bool {
  match id {
    some(listed) => board.change("corrected the list", (edit day, _) => day.relist(listed, listing))
    none => board.change("added to the list", (edit day, _) => _ = day.add_hearing(listing))
  }
}

pub fn remove_hearing(id: HearingId) -> Bool {
  board.change("removed a case from the list", (edit day, _) => day.remove_hearing(id))
}

pub fn add_lines(lines: List<Line>) -> Bool {
  board.change("pasted a list", (edit day, now) => _ = list_import.add_lines(edit day, lines, now))
}
