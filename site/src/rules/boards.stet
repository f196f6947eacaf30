// What the page saves: a day, and the clock that it runs on.
import json { Json }
import time { Date }
import ./courthouse
import ./day { Day, Room }
import ./hearing { Hearing }
import ./lawyer { Lawyer }
import ./minutes { Minute, last_minute }
import ./tense { Tense, tense_of }

// The practice day has a clock of its own, and a real day follows the device's.
pub type Timekeeping = practice(Minute) | real(Date)

pub data Board { day: Day, timekeeping: Timekeeping }

pub Board is Json

pub data WallClock { date: Date, minute: Minute }

pub fn wall_clock(moment: Moment, utc_offset: Duration) -> WallClock {
  local = moment + utc_offset
  WallClock { date: time.date(local), minute: local.ms().floor_div(60_000).floor_mod(24 * 60) }
}

// The practice day is always today.
pub fn Board.tense(self, wall: WallClock) -> Tense {
  if @timekeeping is :real(date) { tense_of(date, wall.date) } else { :today }
}

// A day that's still to come stands at its first minute, and one that's past at its last.
pub fn Board.now(self, wall: WallClock) -> Minute {
  if @timekeeping is :practice(minute) { return minute }
  match @tense(wall) {
    :past => last_minute
    :today => wall.minute
    :to_come => 0
  }
}

// A day's times are minutes with no date. So those that were noted while it was being prepared
// mustn't move to another date, and those of a day that has begun are its record.
pub fn Board.set_date(edit self, date: Date) {
  spec has_begun = any _, hearing in old @day.hearings {
    hearing.stage is :skipped(_) | :passed_over(_) | :in_session(_) | :ended(_, _, _)
  }

  claim @timekeeping == :real(date)
  claim if has_begun or old @timekeeping == :real(date) {
    identical(@day, old @day)
  } else {
    is_prepared_afresh(old @day, @day) and holds_nobody_up(@day)
  }

  if @timekeeping != :real(date) and not @day.has_begun() { @day.forget_times() }
  @timekeeping = :real(date)
}

// Only the times of the handoffs, the lawyers' absences, the recesses, the closings and when the
// rooms were seen have gone.
spec fn is_prepared_afresh(was: Day, now: Day) -> Bool {
  now.timings == was.timings
    and now.hearings.keys() == was.hearings.keys()
    and now.lawyers.keys() == was.lawyers.keys()
    and now.rooms.keys() == was.rooms.keys()
    and (every id, hearing in was.hearings {
      now.hearings[id] == Hearing { ..hearing, handed_at: 0 }
    })
    and (every id, lawyer in was.lawyers {
      now.lawyers[id] == Lawyer { ..lawyer, presence: :here }
    })
    and (every id, room in was.rooms {
      now.rooms[id] == Room { ..room, resumes_at: 0, seen_at: none, is_closed: false }
    })
}

// At no minute is a lawyer away, a room in recess, or a case still to be handed over.
spec fn holds_nobody_up(day: Day) -> Bool {
  every minute: Minute {
    (every _, lawyer in day.lawyers { not lawyer.is_away(minute) })
      and (every _, room in day.rooms { room.resumes_at <= minute })
      and (every _, hearing in day.hearings { hearing.handed_at <= minute })
  }
}

pub fn practice_board() -> Board {
  day = courthouse.opening_day() catch _ { panic("the practice day keeps the rules") }
  Board { day, timekeeping: :practice(courthouse.opening_minute) }
}

test "a real day goes by the local date and time, which late at night aren't UTC's" {
  wall = wall_clock(time.parse("2027-01-09T01:30:00Z") else panic("that's a time"), -3h)
  (date, tense, now) = each(
    ("2027-01-07", Tense.past, last_minute),
    ("2027-01-08", Tense.today, 22 * 60 + 30),
    ("2027-01-09", Tense.to_come, 0),
  )

  board = Board { day: Day(), timekeeping: :real(Date.parse(date) else panic("that's a date")) }
  expect board.tense(wall) == tense and board.now(wall) == now
}
