import ./closing { close_room }
import ./office { add_other, at, empty_day, room_1 }

test "the practice day has forty cases for five lawyers, and no clash on paper" {
  day = sample_day()
  expect day.hearings.count((_, hearing) => hearing.is_ours()) == 40 and day.lawyers.size == 5
  expect alerts(Outlook(day, 8 * 60)).is_empty()
}

test "it opens with clashes to solve, and handoffs that solve them" {
  expect Plan(opening_day(), opening_minute).handoffs.size >= 2
}

test "a coordinator who accepts the handoffs gets a lawyer into all forty hearings" {
  var day = opening_day()
  _ = play_to_the_end(edit day, opening_minute)
  expect day.hearings.all((_, hearing) => not hearing.is_unfinished())
  expect day.hearings.count((_, hearing) => hearing.lawyer is not none) == 40
}

test "the practice day is played to the same record, whether or not its rooms are watched" {
  var watched = opening_day(), unwatched = opening_day()
  for room in watched.rooms.keys() { unwatched.set_watched(room, false, opening_minute) }
  expect play_to_the_end(edit unwatched, opening_minute)
    == play_to_the_end(edit watched, opening_minute)
  expect unwatched.hearings == watched.hearings
}

test "a skipped case in a closed room is still heard, so the practice day comes to its end" {
  var day = empty_day()
  case = add_other(edit day, room_1, "9:00")
  day.skip(case, at("9:00"))
  close_room(edit day, room_1, at("9:05"))
  expect play_to_the_end(edit day, at("9:05")) < at("9:30")
  expect not day.hearings[case].is_unfinished() and day.rooms[room_1].is_closed
}
