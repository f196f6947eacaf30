// A small day for the rules' tests to start from.
import ./day { Day, Room }
import ./hearing { Attendance, HearingId, Listing, Matter, Notes, Record, RoomId }
import ./lawyer { LawyerId }
import ./minutes { Minute, read_time, time_text }

// Two rooms are on the first floor, and one is on the third.
pub const room_1 = RoomId(1)
pub const room_2 = RoomId(2)
pub const upstairs = RoomId(3)

pub const ana = LawyerId(4)
pub const bruno = LawyerId(5)
pub const carla = LawyerId(6)

pub fn at(time: Str) -> Minute { read_time(time) else panic("a test has a bad time") }

pub fn empty_day() -> Day {
  var day = Day()
  _ = day.add_room(Room { name: "Room 1", floor: 1 })
  _ = day.add_room(Room { name: "Room 2", floor: 1 })
  _ = day.add_room(Room { name: "Room 3", floor: 3 })
  for name in ["Ana", "Bruno", "Carla"] { _ = day.add_lawyer(name) }
  day
}

// Lists one of the firm's cases, whose lawyer has read the file.
pub fn add_case(
  edit day: Day,
  room: RoomId,
  time: Str,
  lawyer: LawyerId?,
  client: Str = "Banco Aurora",
) -> HearingId {
  matter = Matter { number: "{day.hearings.size + 1}", client, claimant: "Maria" }
  id = day.add_hearing(Listing { room, time: at(time), matter })
  if lawyer is some(holder) {
    day.hand_over(id, holder, 0)
    day.set_file_read(id, holder, true)
  }

  id
}

// Lists another firm's case.
pub fn add_other(edit day: Day, room: RoomId, time: Str) -> HearingId {
  day.add_hearing(Listing { room, time: at(time) })
}

// Has a room hear another firm's case that was listed for 9:00.
pub fn hear_other(edit day: Day, room: RoomId, from: Str, until: Str) {
  id = add_other(edit day, room, "9:00")
  day.call(id, at(from))
  day.end(id, :no_deal, at(until))
}

// Lists one of the firm's cases for when it's heard, and has it heard.
pub fn hear_case(
  edit day: Day,
  room: RoomId,
  from: Str,
  until: Str,
  lawyer: LawyerId?,
) -> HearingId {
  id = add_case(edit day, room, from, lawyer)
  day.call(id, at(from))
  day.end(id, :no_deal, at(until))
  id
}

// The lawyer is there from the start, unless they `arrived` at another time.
pub fn recorded(since: Str, until: Str, lawyer: LawyerId?, arrived: Str? = none) -> Record {
  attendance = lawyer.map(id => Attendance { lawyer: id, from: at(arrived else since) })
  Record { since: at(since), until: at(until), attendance }
}

pub type Pick = Int where 0 <= it <= 3
pub type Gap = Int where 0 <= it <= 25

pub data Line { room: Pick, lawyer: Pick, gap: Gap, tap: Pick }

// Lists a morning's cases, and has the rooms hear, begin or skip some of them.
pub fn morning(lines: [Line]) -> Day {
  var day = empty_day(), time = at("9:00")
  for line in lines[..min(lines.size, 16)] {
    time += line.gap
    room = [room_1, room_2, upstairs, room_1][line.room]
    lawyer = [some(ana), some(ana), some(bruno), none][line.lawyer]
    _ = add_case(edit day, room, time_text(time), lawyer)
  }

  for i, id in day.hearings.keys() {
    if lines[i].tap == 1 { day.skip(id, at("9:00")) }
    if lines[i].tap == 2 and i < 3 and day.in_session(day.hearings[id].listing.room) is none {
      day.call(id, at("8:55"))
    }
  }

  day
}

// A day with one case of each kind that a report has to tell apart.
pub fn day_to_report() -> Day {
  var day = empty_day()
  settled = add_case(edit day, room_1, "9:00", ana, client: "Voa Sabiá")
  unattended = add_case(edit day, room_2, "9:05", none, client: "Luz do Vale")
  joined = add_case(edit day, room_1, "9:30", none, client: "Conecta")
  skipped = add_case(edit day, room_2, "9:45", bruno)
  other = add_other(edit day, upstairs, "9:00")
  for id in [settled, unattended, other] { day.call(id, at("9:06")) }
  day.end(settled, :settled, at("9:20"))
  day.set_notes(settled, Notes { amount: 1500.50 })
  day.end(unattended, :adjourned, at("9:10"))
  day.end(other, :settled, at("9:10"))
  day.call(joined, at("9:30"))
  day.hand_over(joined, ana, at("9:34"))
  day.end(joined, :settled, at("9:50"))
  day.skip(skipped, at("9:45"))
  day
}
