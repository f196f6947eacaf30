import ./day { Day }
import ./office { add_case, add_other, ana, at, empty_day, room_1, room_2 }

fn reminders(day: Day, now: Str) -> List<RoomId> { rooms_to_look_in_on(Outlook(day, at(now))) }

test "a reminder waits until the room has been unseen for 20 minutes, and our case is within 15" {
  (seen_at, too_soon, due) = each(
    (some(at("9:30")), "9:49", "9:50"),
    (some(at("9:00")), "9:44", "9:45"),
    (none, "9:44", "9:45"),
  )
  var day = empty_day()
  for room in [room_1, room_2] { _ = add_case(edit day, room, "10:00", ana) }
  day.set_watched(room_2, false, seen_at)
  expect reminders(day, too_soon).is_empty() and reminders(day, due) == [room_2]
}

test "a skipped case of ours needs a reminder, but not another firm's or one that's under way" {
  var day = empty_day()
  _ = add_other(edit day, room_1, "9:00")
  day.call(add_case(edit day, room_1, "9:00", ana), at("9:00"))
  day.skip(add_case(edit day, room_2, "9:00", none), at("9:00"))
  for room in [room_1, room_2] { day.set_watched(room, false, at("9:00")) }
  expect reminders(day, "9:30") == [room_2]
}
