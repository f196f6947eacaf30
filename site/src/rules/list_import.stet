// Merges the lines of a pasted list into a day.
import ./day { Day, Room }
import ./hearing { Hearing, HearingId, Listing, RoomId }
import ./minutes { Minute }
import ./name_keys { room_key }
import ./names { lawyer_meant_by, lawyers_resembling, room_named }
import ./pasted_list { Line }
import ./words { case_title, listing_name }

pub data Imported { ours: Int = 0, others: Int = 0, repeated: Int = 0, notes: List<Text> = [] }

// Lines that the day already has are left out, so a list that's pasted twice isn't doubled. The
// rest are paired with its cases where they can be, since the court's list has ours with no client.
pub fn add_lines(edit day: Day, lines: [Line], now: Minute) -> Imported {
  claim keeps_known_cases(old day, day)

  var imported = Imported { notes: floor_notes(day, lines) }
  var listings = List<Listing>()
  for line in lines {
    room = room_for(edit day, line.room, lines)
    listings.push(Listing { room, time: line.time, matter: line.matter })
  }

  var (twins, unmatched) = match_listings(day, listings)
  for i, line in lines {
    invariant keeps_known_cases(old day, day)
    invariant unmatched.all(id => (old day.hearings).has(id))

    listing = listings[i]
    if twins[i] is some(twin) {
      imported.repeated += 1
      note_other_lawyer(day, twin, line.lawyer, edit imported.notes)
      continue
    }

    if case_numbered(day, line.matter?.number else "") is some(listed) {
      imported.repeated += 1
      imported.notes.push(
        "The case at {listing_name(day, listed)} has the same number as a row that differs from it. Correct it by hand if it has moved."
      )
      note_other_lawyer(day, listed, line.lawyer, edit imported.notes)
      continue
    }

    pair = unmatched.first_where(id => are_a_pair(day.hearings[id], listing))
    unmatched.retain(id => id != pair)
    add_row(edit day, listing, line.lawyer, pair, now, edit imported)
  }

  imported
}

// No case is removed, and only another firm's waiting case is changed.
spec fn keeps_known_cases(was: Day, now: Day) -> Bool {
  every id, hearing in was.hearings {
    now.hearings.get(id) is some(later)
      and (later == hearing or (hearing.listing.matter is none and hearing.stage == :waiting))
  }
}

// Adds a row that the day doesn't have yet, unless it's paired with a case of ours.
fn add_row(
  edit day: Day,
  row: Listing,
  lawyer: Str,
  pair: HearingId?,
  now: Minute,
  edit imported: Imported,
) {
  proved require if pair is some(id) {
    day.hearings.get(id) is some(hearing) and are_a_pair(hearing, row)
  }

  claim keeps_known_cases(old day, day)

  if row.matter is not none and day.rooms.get(row.room) is some(room) and room.is_closed {
    imported.notes.push("{room.name} is reopened, since it gains a case of ours.")
  }

  id = match (pair, row.matter) {
    (none, _) => day.add_hearing(row)
    (some(theirs), some(_)) => {
      day.relist(theirs, row)
      imported.notes.push(
        "At {listing_name(day, theirs)}, {case_title(day.hearings[theirs])} takes the place of another firm’s case."
      )
      theirs
    }
    (some(ours), none) => {
      imported.repeated += 1
      imported.notes.push(
        "At {listing_name(day, ours)}, the row with no client is taken to be {case_title(day.hearings[ours])}, and is left out."
      )
      return
    }
  }

  if row.matter is none { imported.others += 1 } else { imported.ours += 1 }
  if not lawyer.is_empty() { assign(edit day, id, lawyer, now, edit imported.notes) }
}

// The case that each listing repeats exactly, if any, and then the cases that no listing matches,
// even by its number. Those are in the order that they were added.
fn match_listings(day: Day, listings: [Listing]) -> (List<HearingId?>, List<HearingId>) {
  claim result.0.size == listings.size and result.1.all(id => day.hearings.has(id))
  claim every twin in result.0 {
    if twin is some(id) { day.hearings.has(id) }
  }

  var twins = List<HearingId?>(), numbered = List<HearingId>()
  var unmatched = day.hearings.keys().sorted_by(id => Int(id))
  for listing in listings {
    invariant unmatched.all(id => day.hearings.has(id))

    twin = unmatched.first_where(id => day.hearings[id].listing == listing)
    unmatched.retain(id => id != twin)
    twins.push(twin)
    if twin is none and case_numbered(day, listing.matter?.number else "") is some(id) {
      numbered.push(id)
    }
  }

  (twins, unmatched.filter(id => not numbered.has(id)))
}

fn are_a_pair(hearing: Hearing, row: Listing) -> Bool {
  if hearing.listing.room != row.room or hearing.listing.time != row.time { return false }
  if row.matter is none {
    hearing.is_ours()
  } else {
    not hearing.is_ours() and hearing.stage == :waiting
  }
}

fn note_other_lawyer(day: Day, id: HearingId, name: Str, edit notes: List<Text>) {
  proved require day.hearings.has(id)

  holder = day.hearings[id].lawyer
  if name.is_empty() or (holder is not none and lawyer_meant_by(day, name) == holder) { return }
  stays = holder.map(lawyer => "with {day.lawyers[lawyer].name}") else "without a lawyer"
  notes.push("The case at {listing_name(day, id)} stays {stays}, though the list gives {name}.")
}

fn floor_notes(day: Day, lines: [Line]) -> List<Text> {
  var notes = Set<Text>()
  for line in lines {
    floor = line.floor else continue
    room = day.rooms[room_named(day, line.room) else continue]
    if floor != room.floor {
      notes.add("{room.name} stays on floor {room.floor}, though the list gives floor {floor}.")
    }
  }

  notes.keys()
}

fn assign(edit day: Day, id: HearingId, name: Str, now: Minute, edit notes: List<Text>) {
  proved require day.hearings.has(id)
  claim day.hearings.has(id)
  claim every other, hearing in old day.hearings {
    other == id or day.hearings.get(other) == hearing
  }

  case = listing_name(day, id)
  lawyer = lawyer_meant_by(day, name) else {
    // Someone who was on the team twice would escape their bars, and be sent to two rooms at once.
    alike = lawyers_resembling(day, name).map(other => other.name)
    if not alike.is_empty() {
      notes.push(
        "{case} is left uncovered, since “{name}” may be {alike.join(" or ")}. Spell the name as the team has it, or first add them to the team."
      )
      return
    }

    notes.push("{name} joins the team, with no bars yet.")
    day.add_lawyer(name)
  }

  day.set_file_read(id, lawyer, true)
  day.hand_over(id, lawyer, now) catch refusal {
    notes.push("{case} is left uncovered, and not given to {name}. {refusal.message}")
  }
}

// A new room's floor may be on any of its rows.
fn room_for(edit day: Day, name: Str, lines: [Line]) -> RoomId {
  if room_named(day, name) is some(id) { return id }
  floors =
    lines.filter(line => room_key(line.room) == room_key(name)).filter_map(line => line.floor)
  day.add_room(Room { name, floor: floors.first() else 1 })
}

// Words such as "s/n" say that a case has no number.
fn case_numbered(day: Day, number: Str) -> HearingId? {
  if not number.bytes.any(byte => byte.is_digit()) { return none }
  day.hearings.keys().first_where(id => day.hearings[id].listing.matter?.number == number)
}
