// A hearing day is timed in whole minutes since midnight.
import unicode

pub const last_minute = 24 * 60 - 1

pub type Minute = Int where 0 <= it <= last_minute

// A forecast can run past midnight. This has room for the longest list that a day can hold, with
// every hearing at its slowest, so that no sum of times can overflow.
pub type Estimate = Int where 0 <= it <= 1 << 42

// A forecast can run past midnight, so this takes any number of minutes.
pub fn time_text(minute: Int) -> Text {
  of_day = minute.floor_mod(24 * 60)
  "{(of_day / 60).zero_pad(2)}:{(of_day % 60).zero_pad(2)}"
}

expect time_text(9 * 60 + 5) == "09:05"
expect time_text(24 * 60 + 10) == "00:10"

// Reads "9:05", "09:05:00" or "2:30 PM", and also "9h05", "9h" and "9:05 hs", as Brazilian courts
// write times.
pub fn read_time(text: Str) -> Minute? {
  spelled = text.trim().lower_ascii()
  (hours, after_hours) = unicode.split_prefix_where(spelled, it => it.is_digit())
  rest = after_hours.strip_prefix(":") else try after_hours.strip_prefix("h")
  (figures, words) = unicode.split_prefix_where(rest, it => it is '0'..='9' | ':' | '.')
  (minutes, _) = figures.cut(':')
  hour = try hours.parse_digits(10)
  minute = if minutes.is_empty() { 0 } else { try minutes.parse_digits(10) }
  if hour > 23 or minute > 59 or minutes.size == 1 { return none }

  match unicode.trim(words).replace(".", "") {
    "" | "h" | "hs" | "hr" | "hrs" | "horas" => Minute.of(hour * 60 + minute)
    "am" if hour <= 12 => Minute.of(hour % 12 * 60 + minute)
    "pm" => Minute.of((hour % 12 + 12) * 60 + minute)
    else => none
  }
}

expect read_time(" 9:05 ") == 545 and read_time("09:05:00") == 545
expect read_time("14h30") == 870 and read_time("14H") == 840
expect ["", "9", "24:00", "9:60", "9:5", "-1:00", "noon"].all(text => read_time(text) is none)

test "a time reads back as it was written" (minute: Minute) {
  expect read_time(time_text(minute)) == minute
}

test "a time is read rightly in each way that courts and spreadsheets write it" {
  for time in 0..=last_minute {
    (hour, minutes) = (time / 60, (time % 60).zero_pad(2))
    on_a_dial = "{(hour + 11) % 12 + 1}:{minutes}"
    half = if hour < 12 { "A" } else { "P" }
    for text in [
      "{on_a_dial}:00 {half}M", "{on_a_dial}\u{202f}{half}M", "{on_a_dial}:00 {half}.M.",
      "{hour}:{minutes}:59", "{hour}:{minutes}:00.000", "{hour}:{minutes}h", "{hour}:{minutes} hs",
      "{hour}:{minutes}hrs.", "{hour}:{minutes} horas", "{hour}h{minutes}",
    ] {
      expect read_time(text) == time
    }
  }
}

test "no part of a time is ignored that could change it" {
  time = each("2:30", "2:30:00", "2:30h")
  expect read_time("{time} {each("da tarde", "UTC", "-03:00", "ou 15:00")}") is none
}

// The day's clock stops at midnight.
pub fn later(minute: Minute, by: Size) -> Minute { min(minute + by, last_minute) }

expect later(600, 15) == 615 and later(1430, 15) == last_minute
