// Finds a day's clients, rooms and lawyers by name, however the name is spelled.
import ./day { Day }
import ./hearing { RoomId }
import ./lawyer { LawyerId, client_key, name_key }

pub fn room_named(day: Day, name: Str) -> RoomId? {
  day.rooms.keys().first_where(id => name_key(day.rooms[id].name) == name_key(name))
}

pub fn lawyer_named(day: Day, name: Str) -> LawyerId? {
  day.lawyers.keys().first_where(id => name_key(day.lawyers[id].name) == name_key(name))
}

// Each client on the day's list, once.
pub fn clients(day: Day) -> List<Text> {
  var found = Map<Text, Text>()
  for _, hearing in day.hearings {
    if hearing.listing.matter is some(matter) {
      _ = found.get_or_insert(client_key(matter.client), matter.client)
    }
  }

  found.values().sorted_by(client => client_key(client))
}

// A bar that matches no client may be for another day, or may be misspelled.
pub fn unmatched_bars(day: Day, lawyer: LawyerId) -> List<Text> {
  proved require day.lawyers.has(lawyer)

  listed = clients(day).map(client => client_key(client))
  day.lawyers[lawyer].barred.filter(client => not listed.has(client_key(client)))
}
