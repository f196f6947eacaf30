// How the page names cases, people and places.
import ./day { Day, Floor }
import ./hearing { Hearing, HearingId }
import ./lawyer { LawyerId }
import ./minutes { time_text }
import ./pace { Pace }

pub fn case_title(hearing: Hearing) -> Text {
  matter = hearing.listing.matter else return "Another firm’s case"
  if matter.claimant.is_empty() { matter.client } else { "{matter.claimant} × {matter.client}" }
}

pub fn room_name(day: Day, id: HearingId) -> Text { day.rooms[day.hearings[id].listing.room].name }

// Names a line of the court's list, as in "Room 2, 09:30".
pub fn listing_name(day: Day, id: HearingId) -> Text {
  "{room_name(day, id)}, {time_text(day.hearings[id].listing.time)}"
}

// A lawyer goes by their first name, unless a colleague shares it.
pub fn short_name(day: Day, id: LawyerId) -> Text {
  name = day.lawyers[id].name
  first = name.cut(' ').0
  if day.lawyers.count((_, lawyer) => lawyer.name.cut(' ').0 == first) == 1 { first } else { name }
}

pub fn floor_name(floor: Floor) -> Text {
  if floor == 0 { "Ground floor" } else { "Floor {floor}" }
}

pub fn span_text(minutes: Int) -> Text {
  if minutes < 60 { "{minutes} min" } else { "{minutes / 60} h {(minutes % 60).zero_pad(2)}" }
}

expect span_text(59) == "59 min" and span_text(65) == "1 h 05"

// A room's name, shortened to fit on the timeline.
pub fn room_tag(name: Str) -> Text {
  var tag = ""
  for word in name.words() {
    if word[0].is_digit() { tag.add(word) } else { tag.add(first_letter(word)) }
  }

  tag
}

fn first_letter(word: Str) -> Text {
  for letter in word.chars { return "{letter}" }
  ""
}

expect room_tag("Room 12") == "R12" and room_tag("2º Juizado Água") == "2ºJÁ"

pub fn pace_text(pace: Pace) -> Text {
  source = if pace.hearings_timed == 0 { "a guess" } else { "{pace.hearings_timed} timed" }
  "{pace.length} min a case ({source})"
}
