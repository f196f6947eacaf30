// What the page saves: a day, and the clock that it runs on.
import json { Json }
import time { Date }
import ./courthouse
import ./day { Day }
import ./minutes { Minute, last_minute }

// The practice day has a clock of its own, and a real day follows the device's.
pub type Timekeeping = practice(Minute) | real(Date)

pub data Board { day: Day, timekeeping: Timekeeping }

pub Board is Json

pub data WallClock { date: Date, minute: Minute }

pub fn wall_clock(moment: Moment, utc_offset: Duration) -> WallClock {
  local = moment + utc_offset
  WallClock { date: time.date(local), minute: local.ms().floor_div(60_000).floor_mod(24 * 60) }
}

// A day that's still to come stands at its first minute, and one that's past at its last.
pub fn Board.now(self, wall: WallClock) -> Minute {
  match @timekeeping {
    :practice(minute) => minute
    :real(date) if date > wall.date => 0
    :real(date) if date < wall.date => last_minute
    :real(_) => wall.minute
  }
}

pub fn practice_board() -> Board {
  day = courthouse.opening_day() catch _ { panic("the practice day keeps the rules") }
  Board { day, timekeeping: :practice(courthouse.opening_minute) }
}

test "a real day goes by the local date and time, which late at night aren't UTC's" {
  wall = wall_clock(time.parse("2027-01-09T01:30:00Z") else panic("that's a time"), -3h)
  (date, expected) =
    each(("2027-01-07", last_minute), ("2027-01-08", 22 * 60 + 30), ("2027-01-09", 0))
  board = Board { day: Day(), timekeeping: :real(Date.parse(date) else panic("that's a date")) }
  expect board.now(wall) == expected
}
