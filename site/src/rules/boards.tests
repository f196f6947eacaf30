import ./closing { close_room }
import ./hearing { HearingId, RoomId }
import ./lawyer { LawyerId }
import ./list_import { add_lines }
import ./minutes { time_text }
import ./office { Pick, add_other, ana, bruno, carla, empty_day, room_1, room_2, upstairs }
import ./pasted_list { read_list }

type Chore =
  | paste(room: Pick, time: Minute, lawyer: Pick)
  | hand_over(case: Pick, lawyer: Pick)
  | mark_heard(case: Pick)
  | take_break(lawyer: Pick, until: Minute)
  | take_recess(room: Pick, until: Minute)
  | switch(room: Pick, is_watched: Bool)

const team: List<LawyerId> = [ana, bruno, carla, ana]
const rooms: List<RoomId> = [room_1, room_2, upstairs, room_1]

fn march_date(day: Int) -> Date { Date.parse("2027-03-0{day}") else panic("that's a date") }

// Does each chore at its own minute of 2 March. Breaks and recesses belong to the date that they're
// taken on, so `with_pauses` can leave them out.
fn do_chores(edit board: Board, chores: [(Minute, Chore)], with_pauses: Bool) {
  for (minute, chore) in chores {
    now = board.now(WallClock { date: march_date(2), minute })
    seen_at = if board.timekeeping == :real(march_date(2)) { some(now) } else { none }
    edit day = board.day
    cases = day.hearings.keys()
    match chore {
      :paste(room, time, lawyer) => {
        ours = ["Conecta;;;Ana", "Conecta;;;Bruno", "Conecta", ""][lawyer]
        _ = add_lines(edit day, read_list("Room {room};{time_text(time)};{ours}"), now)
      }
      :hand_over(case, lawyer) => if cases.get(case) is some(id) and day.hearings[id].is_ours() {
        day.hand_over(id, team[lawyer], now)
      }
      :mark_heard(case) => if cases.get(case) is some(id) and not day.hearings[id].is_ours() {
        if day.hearings[id].is_pending() { day.mark_heard(id, seen_at) }
      }
      :take_break(lawyer, until) => if with_pauses {
        day.set_presence(team[lawyer], :out_until(until))
      }
      :take_recess(room, until) => if with_pauses { day.set_recess(rooms[room], until, seen_at) }
      :switch(room, is_watched) => day.set_watched(rooms[room], is_watched, seen_at)
    }
  }
}

test "a list that's prepared before its day is the same whether its date is set first or last" (
  chores: List<(Minute, Chore)>,
) {
  // The board's old date is past, today or still to come.
  var date_first = Board { day: empty_day(), timekeeping: :real(march_date(each(1, 2, 4))) }
  var date_last = copy date_first
  date_first.set_date(march_date(3))
  do_chores(edit date_first, chores, with_pauses: false)
  do_chores(edit date_last, chores, with_pauses: true)
  date_last.set_date(march_date(3))
  expect json.encode(date_last) == json.encode(date_first)
}

test "a new date opens every room unless the day has begun, and so does the next day" {
  (date, has_begun) = (each(1, 2), each(false, true))
  var board = Board { day: empty_day(), timekeeping: :real(march_date(1)) }
  cleared = add_other(edit board.day, room_1, "9:00")
  close_room(edit board.day, room_1, 540)
  if has_begun {
    board.day.call(add_other(edit board.day, room_2, "9:00"), 540)
  }

  board.set_date(march_date(date))
  expect board.day.rooms[room_1].is_closed == (has_begun or date == 1)
  expect board.day.hearings[cleared].stage == :already_heard
  expect board.day.next_day().rooms.values().map(room => room.is_closed) == [false, false, false]
}
