// How the page names cases, people and places.
import unicode
import ./day { Day, Floor, Room }
import ./hearing { Amount, Hearing, HearingId, Reais }
import ./lawyer { LawyerId }
import ./minutes { time_text }
import ./names { is_title }
import ./pace { Pace }

pub fn case_title(hearing: Hearing) -> Text {
  matter = hearing.listing.matter else return "Another firm’s case"
  if matter.claimant.is_empty() { matter.client } else { "{matter.claimant} × {matter.client}" }
}

pub fn room_name(day: Day, id: HearingId) -> Text {
  proved require day.hearings.has(id)

  day.rooms[day.hearings[id].listing.room].name
}

// Names a line of the court's list, as in "Room 2, 09:30".
pub fn listing_name(day: Day, id: HearingId) -> Text {
  proved require day.hearings.has(id)

  "{room_name(day, id)}, {time_text(day.hearings[id].listing.time)}"
}

// A lawyer goes by their first name, unless a title comes before it or a colleague shares it.
pub fn short_name(day: Day, id: LawyerId) -> Text {
  proved require day.lawyers.has(id)

  name = day.lawyers[id].name
  first = name.cut(' ').0
  if is_title(first) { return name }
  if day.lawyers.count((_, lawyer) => lawyer.name.cut(' ').0 == first) == 1 { first } else { name }
}

fn floor_name(floor: Floor) -> Text {
  if floor == 0 { "Ground floor" } else { "Floor {floor}" }
}

pub fn span_text(minutes: Int) -> Text {
  if minutes < 60 { "{minutes} min" } else { "{minutes / 60} h {(minutes % 60).zero_pad(2)}" }
}

expect span_text(59) == "59 min" and span_text(65) == "1 h 05"

// A room's name, shortened to fit on the timeline.
pub fn room_tag(name: Str) -> Text {
  var tag = ""
  for word in name.words() {
    if word[0].is_digit() { tag.add(word) } else { tag.add(first_letter(word)) }
  }

  tag
}

fn first_letter(word: Str) -> Text {
  for letter in word.chars { return "{letter}" }
  ""
}

expect room_tag("Room 12") == "R12" and room_tag("2º Juizado Água") == "2ºJÁ"

// As in "Floor 2 · 12 min a case (3 timed)".
pub fn floor_and_pace_text(room: Room, pace: Pace?) -> Text {
  floor = floor_name(room.floor)
  if pace is some(known) { "{floor} · {pace_text(known)}" } else { floor }
}

fn pace_text(pace: Pace) -> Text {
  source = if pace.hearings_timed == 0 { "a guess" } else { "{pace.hearings_timed} timed" }
  "{pace.length} min a case ({source})"
}

pub fn seen_text(room: Room) -> Text {
  if room.seen_at is some(minute) { "Last seen at {time_text(minute)}" } else { "Hasn’t been seen" }
}

// Money is written as it is in Brazil, whatever the browser's language.
pub fn money_text(amount: Reais) -> Text {
  "R$ {(amount.units / 100).with_commas().replace(",", ".")},{(amount.units % 100).zero_pad(2)}"
}

expect money_text(1234567.05) == "R$ 1.234.567,05" and money_text(0) == "R$ 0,00"

// Reads "1.500,50" as Brazilians write it, and "1500.50" too. A mark is a decimal one only if one
// or two digits follow it, so "1.500" is fifteen hundred.
pub fn read_money(text: Str) -> Amount? {
  spelled = text.replace("R$", "")
  figures = unicode.trim(spelled)
  if read_figures(figures, '.', ',') is some(amount) { return amount }
  read_figures(figures, ',', '.')
}

fn read_figures(text: Str, thousands: Ascii, decimal: Ascii) -> Amount? {
  (whole, fraction) = text.cut(decimal)
  cents = fraction else "00"
  groups = whole.split(thousands).list()
  first = try groups.first()
  if first.is_empty() or not 1 <= cents.size <= 2 { return none }
  if groups.size > 1 and (first.size > 3 or first.starts_with("0")) { return none }
  if groups[1..].any(group => group.size != 3) { return none }
  Amount.of(Reais.units(try "{groups.join("")}{cents.pad_end(2, fill: '0')}".parse_digits(10)))
}

expect ["1.500,50", "1500.5", "R$ 1500,50", "R$\u{a0}1.500,50", "1,500.50"].all(
  text => read_money(text) == 1500.50
)

expect read_money("1.500") == 1500 and read_money("0") == 0

expect ["", "-5", "1.5000", "12,", "1.50.00", "lots", "9999999999"].all(
  text => read_money(text) is none
)
