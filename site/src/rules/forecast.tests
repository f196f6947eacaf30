import ./busy_days { busy_day, catch_up_at_random, correct_at_random, look_away_at_random }
import ./minutes { time_text }
import ./office { add_case, add_other, ana, at, empty_day, hear_other, recorded, room_1, room_2 }

fn calls(day: Day, now: Str, ids: [HearingId]) -> List<Text> {
  slots = forecast(day, at(now))
  ids.map(id => time_text(slots[id].start))
}

test "a slow room's delay builds up, until a gap in its list absorbs it" {
  var day = empty_day()
  hear_other(edit day, room_1, "9:00", "9:25")
  ids = ["9:15", "9:30", "9:45", "11:00"].map(time => add_other(edit day, room_1, time))
  elsewhere = add_other(edit day, room_2, "9:30")
  expect calls(day, "9:25", ids) == ["09:26", "09:47", "10:08", "11:00"]
  expect calls(day, "9:25", [elsewhere]) == ["09:30"]
}

test "a hearing that overruns keeps pushing the next one back" {
  var day = empty_day()
  current = add_other(edit day, room_1, "9:00")
  next = add_other(edit day, room_1, "9:15")
  day.call(current, at("9:00"))
  expect calls(day, "9:05", [current, next]) == ["09:00", "09:16"]
  expect calls(day, "9:40", [current, next]) == ["09:00", "09:43"]
}

test "skipped cases go to the end of the list, in the order that they were skipped" {
  var day = empty_day()
  ids = ["9:00", "9:10", "9:20"].map(time => add_other(edit day, room_1, time))
  day.skip(ids[1], at("9:01"))
  day.skip(ids[0], at("9:02"))
  expect calls(day, "9:02", ids) == ["09:52", "09:36", "09:20"]
}

test "a recess holds a room's list, until the room calls a case" {
  var day = empty_day()
  ids = ["9:00", "9:15"].map(time => add_other(edit day, room_1, time))
  day.set_recess(room_1, at("10:00"), at("9:00"))
  expect calls(day, "9:00", ids) == ["10:00", "10:16"]
  day.call(ids[0], at("9:20"))
  expect calls(day, "9:20", ids) == ["09:20", "09:36"]
}

test "an unwatched room gets on with other firms' cases, and then waits at ours" {
  var day = empty_day()
  ids = [
    add_other(edit day, room_1, "9:00"),
    add_other(edit day, room_1, "9:15"),
    add_case(edit day, room_1, "9:30", ana),
    add_other(edit day, room_1, "9:45"),
  ]
  day.set_watched(room_1, false, none)
  expect calls(day, "9:20", ids) == ["09:00", "09:16", "09:32", "09:48"]
  expect calls(day, "9:40", ids) == ["09:00", "09:16", "09:40", "09:56"]
  day.call(ids[0], at("9:05"))
  expect calls(day, "9:30", ids) == ["09:05", "09:21", "09:37", "09:53"]
  day.see(room_1, at("9:25"))
  expect calls(day, "9:50", ids) == ["09:05", "09:28", "09:50", "10:06"]
}

test "our hearing in an unwatched room isn't over until it's ended" {
  var day = empty_day()
  day.call(add_case(edit day, room_1, "9:00", ana), at("9:00"))
  day.set_watched(room_1, false, at("9:00"))
  next = add_other(edit day, room_1, "9:15")
  expect calls(day, "9:40", [next]) == ["09:43"]
}

test "an unwatched room calls nothing before an ending that's on record, though it wasn't seen" {
  var day = empty_day()
  heard = add_case(edit day, room_1, "9:00", ana)
  day.pass_over(heard, at("9:10"))
  day.call(add_other(edit day, room_1, "9:10"), at("9:10"))
  day.set_watched(room_1, false, at("9:10"))
  day.answer_heard(heard, :no_deal, recorded("9:25", "9:40", ana), at("9:45"))
  next = add_other(edit day, room_1, "9:15")
  expect calls(day, "9:45", [next]) == ["09:41"]
}

// README.md's rules for the pace and the forecast, which call none of the code.
fn plain_forecast(day: Day, now: Minute, room: RoomId) -> List<(HearingId, Int, Int)> {
  cases = day.hearings.map((id, hearing) => (id, hearing)).filter(it => it.1.listing.room == room)
  heard = cases
    .filter_map(it => if it.1.stage is :ended(since, until, _) {
      some((since, until, it.1.listing.time))
    } else {
      none
    })
    .sorted_by(it => (it.0, it.1))

  var lengths = List<Int>(), pauses = List<Int>(), ends = List<Int>()
  for (since, until, listed) in heard {
    if until > since { lengths.push(min(until - since, 45)) }
    if ends.max() is some(end) and listed <= end { pauses.push(max(0, min(since - end, 10))) }
    ends.push(until)
  }

  (length, pause) = (plain_mean(lengths, 15), plain_mean(pauses, 1))
  var slots = List<(HearingId, Int, Int)>(), waiting = List<(Int, HearingId)>()
  var free_at: Int = ends.max().map(end => end + pause) else 0
  stopped_at = if day.rooms[room].is_watched {
    now
  } else {
    min(now, day.rooms[room].seen_at else 0)
  }

  clocks = Map.of(cases, it => (it.0, if it.1.listing.matter is none { stopped_at } else { now }))
  for (id, hearing) in cases {
    match hearing.stage {
      :in_session(since) => slots.push((id, since, max(since + length, clocks[id] + 2)))
      :waiting => waiting.push((hearing.listing.time, id))
      :skipped(at) | :passed_over(at) =>
        waiting.push((10_000 * (at + 1) + hearing.listing.time, id))
      else => {}
    }
  }

  for (_, id) in waiting.sorted_by(it => it.0) {
    if slots.last() is some((_, _, end)) { free_at = max(free_at, end + pause) }
    start =
      max(max(free_at, clocks[id]), max(day.rooms[room].resumes_at, day.hearings[id].listing.time))
    slots.push((id, start, start + length))
  }

  slots
}

fn plain_mean(samples: [Int], usual: Int) -> Int {
  var all: List<Int> = [usual]
  for sample in reverse samples {
    if all.size < 6 { all.push(sample) }
  }

  (2 * all.sum() + all.size) / (2 * all.size)
}

test "the forecast is the plain one, whatever the rooms have done" (seed: Int) {
  var (day, now) = busy_day(seed)
  if each(false, true) { catch_up_at_random(edit day, now, seed) }
  if each(false, true) { correct_at_random(edit day, now, seed) }
  if each(false, true) { look_away_at_random(edit day, now, seed) }
  slots = forecast(day, now)
  expected = day.rooms.keys().flat_map(room => plain_forecast(day, now, room))
  expect slots.size == expected.size
  for (id, start, end) in expected { expect slots[id] == Slot { start, end } }
}

test "no case is expected later because its room isn't watched" (seed: Int) {
  var (day, now) = busy_day(seed)
  watched = forecast(day, now)
  look_away_at_random(edit day, now, seed)
  for id, slot in forecast(day, now) {
    expect slot.start <= watched[id].start and slot.end <= watched[id].end
  }
}
