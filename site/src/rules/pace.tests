import ./office { add_other, at, empty_day, hear_case, hear_other, recorded, room_1, room_2 }

test "each room learns its own pace, starting from the usual one" {
  var day = empty_day()
  hear_other(edit day, room_1, "9:00", "9:24")
  hear_other(edit day, room_1, "9:29", "9:56")

  // The lengths are 15, 24 and 27, and the pauses are 1 and 5.
  expect pace_of(day, room_1) == Pace { length: 22, pause: 3, hearings_timed: 2 }
  expect pace_of(day, room_2) == Pace { length: 15, pause: 1, hearings_timed: 0 }
}

test "only the last five hearings count" {
  var day = empty_day()
  hear_other(edit day, room_1, "9:00", "9:45")
  for hour in 10..15 { hear_other(edit day, room_1, "{hour}:00", "{hour}:09") }
  expect pace_of(day, room_1).length == 10
}

test "a forgotten tap is capped, and a case that is tapped through teaches nothing" {
  var day = empty_day()
  hear_other(edit day, room_1, "9:00", "12:00")
  hear_other(edit day, room_1, "12:00", "12:00")
  expect pace_of(day, room_1).length == (15 + 45) / 2
  expect pace_of(day, room_1).hearings_timed == 1
}

test "waiting for a case's listed time isn't a pause" {
  var day = empty_day()
  hear_other(edit day, room_1, "9:00", "9:15")
  later = add_other(edit day, room_1, "10:00")
  day.call(later, at("10:00"))
  day.end(later, :no_deal, at("10:15"))
  expect pace_of(day, room_1).pause == 1
}

test "a room isn't pausing while a hearing that was corrected to overlap another goes on" {
  var day = empty_day()
  long = hear_case(edit day, room_1, "9:00", "9:05", none)
  hear_other(edit day, room_1, "9:05", "9:15")
  hear_other(edit day, room_1, "9:32", "9:45")
  day.correct_record(long, recorded("9:00", "9:30", none), at("9:45"))

  // The pauses are 1, 0 and 2.
  expect pace_of(day, room_1).pause == 1
}
