import ./minutes { time_text }
import ./office { add_other, at, empty_day, hear_other, room_1, room_2 }

fn calls(day: Day, now: Str, ids: [HearingId]) -> List<Text> {
  slots = forecast(day, at(now))
  ids.map(id => time_text(slots[id].start))
}

test "a slow room's delay builds up, until a gap in its list absorbs it" {
  var day = empty_day()
  hear_other(edit day, room_1, "9:00", "9:25")
  ids = ["9:15", "9:30", "9:45", "11:00"].map(time => add_other(edit day, room_1, time))
  elsewhere = add_other(edit day, room_2, "9:30")
  expect calls(day, "9:25", ids) == ["09:26", "09:47", "10:08", "11:00"]
  expect calls(day, "9:25", [elsewhere]) == ["09:30"]
}

test "a hearing that overruns keeps pushing the next one back" {
  var day = empty_day()
  current = add_other(edit day, room_1, "9:00")
  next = add_other(edit day, room_1, "9:15")
  day.call(current, at("9:00"))
  expect calls(day, "9:05", [current, next]) == ["09:00", "09:16"]
  expect calls(day, "9:40", [current, next]) == ["09:00", "09:43"]
}

test "skipped cases go to the end of the list, in the order that they were skipped" {
  var day = empty_day()
  ids = ["9:00", "9:10", "9:20"].map(time => add_other(edit day, room_1, time))
  day.skip(ids[1], at("9:01"))
  day.skip(ids[0], at("9:02"))
  expect calls(day, "9:02", ids) == ["09:52", "09:36", "09:20"]
}

test "a recess holds a room's list, until the room calls a case" {
  var day = empty_day()
  ids = ["9:00", "9:15"].map(time => add_other(edit day, room_1, time))
  day.set_recess(room_1, at("10:00"))
  expect calls(day, "9:00", ids) == ["10:00", "10:16"]
  day.call(ids[0], at("9:20"))
  expect calls(day, "9:20", ids) == ["09:20", "09:36"]
}
