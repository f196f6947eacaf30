// Finds a day's clients, rooms and lawyers by name, however the name is spelled.
import text_search
import unicode
import ./client { Client, client_key }
import ./day { Day }
import ./hearing { RoomId }
import ./lawyer { Lawyer, LawyerId }
import ./name_keys { name_key, room_key }

pub fn room_named(day: Day, name: Str) -> RoomId? {
  key = room_key(name)
  day.rooms.keys().first_where(id => room_key(day.rooms[id].name) == key)
}

pub fn lawyer_named(day: Day, name: Str) -> LawyerId? {
  day.lawyers.keys().first_where(id => name_key(day.lawyers[id].name) == name_key(name))
}

// The lawyer with this whole name, or else this first name. "Ana" is Ana Ribeiro if there's no
// other Ana.
pub fn lawyer_meant_by(day: Day, name: Str) -> LawyerId? {
  if lawyer_named(day, name) is some(id) { return id }
  namesakes =
    day.lawyers.keys().filter(id => name_key(day.lawyers[id].name.cut(' ').0) == name_key(name))
  if namesakes.size == 1 { namesakes[0] } else { none }
}

// The lawyers whom a name may mean, with or without a title, an initial or some of their names.
pub fn lawyers_resembling(day: Day, name: Str) -> List<Lawyer> {
  given = name_parts(name)
  day.lawyers.values().filter(lawyer => {
    known = name_parts(lawyer.name)
    is_short_for(given, known) or is_short_for(known, given)
  })
}

const titles: List<Text> = ["Dr.", "Dra.", "Drª", "Doutor", "Doutora", "Sr.", "Sra.", "Adv."]

pub fn is_title(word: Str) -> Bool { titles.any(title => name_key(title) == name_key(word)) }

fn name_parts(name: Str) -> List<Text> {
  unicode
    .split_where(name, letter => letter.is_space() or letter is '.' | ',' | '/' | '-')
    .map(word => name_key(word))
    .filter(word => not word.is_empty() and not is_title(word))
}

fn is_short_for(short: [Text], full: [Text]) -> Bool {
  not short.is_empty()
    and short.all(
      word => full.any(whole => whole == word or (word.size == 1 and whole.starts_with(word)))
    )
}

// Each way that the day's list spells a client, once.
fn spellings(day: Day) -> List<Text> {
  var found = Set<Text>()
  for _, hearing in day.hearings {
    if hearing.listing.matter is some(matter) { found.add(matter.client) }
  }

  found.keys()
}

// Each client on the day's list, in its first spelling.
fn clients(day: Day) -> List<Text> {
  var found = Map<Text, Text>()
  for client in spellings(day) { _ = found.get_or_insert(client_key(client), client) }
  found.values().sorted_by(client => client_key(client))
}

pub fn bars_to_suggest(day: Day, typed: Str) -> List<Text> {
  clients(day).filter(client => text_search.contains(client, typed.trim()))
}

// A bar that matches no client may be for another day, or may be misspelled.
pub fn unmatched_bars(day: Day, lawyer: LawyerId) -> List<Text> {
  proved require day.lawyers.has(lawyer)

  listed = spellings(day).map(name => Client(name))
  day.lawyers[lawyer].barred.filter(bar => not listed.any(client => client.is_covered_by(bar)))
}

// The day's clients that a lawyer's bars cover. Two spellings of one name may not both be covered.
pub fn barred_clients(day: Day, lawyer: LawyerId) -> List<Text> {
  proved require day.lawyers.has(lawyer)

  spellings(day)
    .filter(client => day.lawyers[lawyer].is_barred_from(client))
    .sorted_by(client => name_key(client))
}
