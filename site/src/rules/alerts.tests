import ./day { Day }
import ./minutes { time_text }
import ./office {
  add_case, add_other, ana, at, bruno, empty_day, hear_case, recorded, room_1, room_2, upstairs,
}

// Each clash's case, and when its lawyer could be ready.
fn clashes(day: Day, now: Str) -> List<(HearingId, Text)> {
  alerts(Outlook(day, at(now))).filter_map(alert => match alert.problem {
    :clash(clash) => some((alert.hearing, time_text(clash.ready_at)))
    :uncovered | :barred => none
  })
}

test "the walk between two hearings depends on the rooms and their floors" {
  (room, too_soon, in_time) = each((room_2, "09:15", "09:16"), (upstairs, "09:19", "09:20"))
  time = each(too_soon, in_time)
  var day = empty_day()
  _ = add_case(edit day, room_1, "9:00", ana)
  second = add_case(edit day, room, time, ana)
  expect clashes(day, "8:00") == if time == too_soon { [(second, in_time)] } else { [] }
}

test "an unread file takes time too, even in the same room" {
  var day = empty_day()
  _ = add_case(edit day, room_1, "9:00", ana)
  second = add_case(edit day, room_1, "9:15", ana)
  expect clashes(day, "8:00").is_empty()
  day.set_file_read(second, ana, false)
  expect clashes(day, "8:00") == [(second, "09:20")]
}

test "a room that runs late makes a clash out of a list that had none" {
  var day = empty_day()
  slow = add_other(edit day, room_1, "9:00")
  first = add_case(edit day, room_1, "9:15", ana)
  second = add_case(edit day, room_2, "9:45", ana)
  day.call(slow, at("9:00"))
  expect clashes(day, "9:10").is_empty()
  expect clashes(day, "9:30") == [(second, "09:49")]
  expect clashes(day, "9:45") == [(first, "10:01")]
}

test "a lawyer who is on a break comes back by the entrance" {
  var day = empty_day()
  case = add_case(edit day, upstairs, "9:30", ana)
  day.set_presence(ana, :out_until(at("9:25")))
  expect clashes(day, "9:00") == [(case, "09:32")]
}

test "a lawyer who was handed a case has been preparing since then" {
  var day = empty_day()
  case = add_case(edit day, room_1, "9:08", none)
  day.hand_over(case, bruno, at("9:00"))
  expect clashes(day, "9:00").is_empty() and clashes(day, "9:07").is_empty()
}

test "a case with no lawyer is uncovered whether it's waiting, skipped or being heard" {
  var day = empty_day()
  ids = ["9:00", "9:15", "9:30", "9:45"].map(time => add_case(edit day, room_1, time, none))
  _ = add_other(edit day, room_2, "9:00")
  day.call(ids[0], at("9:00"))
  day.end(ids[0], :no_deal, at("9:10"))
  day.skip(ids[1], at("9:15"))
  day.call(ids[2], at("9:15"))
  expect alerts(Outlook(day, at("9:20")))
    == [ids[2], ids[3], ids[1]].map(hearing => Alert { hearing, problem: :uncovered })
}

test "a lawyer who has just come out of a hearing still has to walk from there" {
  var day = empty_day()
  first = add_case(edit day, upstairs, "9:00", ana)
  second = add_case(edit day, room_1, "9:30", ana)
  day.call(first, at("9:00"))
  day.end(first, :no_deal, at("9:28"))
  expect clashes(day, "9:29") == [(second, "09:33")]
}

test "a lawyer sets off from a case that was tapped through, wherever it is on the list" {
  var day = empty_day()
  rooms = each([room_2, upstairs], [upstairs, room_2])
  ids = Map.of(rooms, room => (room, add_case(edit day, room, "9:00", ana)))
  next = add_case(edit day, room_1, "9:30", ana)
  day.call(ids[room_2], at("9:00"))
  day.end(ids[room_2], :no_deal, at("9:28"))
  day.call(ids[upstairs], at("9:28"))
  day.end(ids[upstairs], :no_deal, at("9:28"))
  expect clashes(day, "9:28") == [(next, "09:33")]
}

test "a lawyer sets off from where the corrected record has them" {
  var day = empty_day()
  far = hear_case(edit day, upstairs, "9:00", "9:28", ana)
  next = add_case(edit day, room_1, "9:30", ana)
  day.correct_record(far, recorded("9:00", "9:26", ana), at("9:29"))
  expect clashes(day, "9:29") == [(next, "09:31")]
  day.correct_record(far, recorded("9:00", "9:26", bruno), at("9:29"))
  expect clashes(day, "9:29").is_empty()
}
