import json
import ./day { Refusal, Room }
import ./hearing { Listing }
import ./office { add_case, add_other, ana, at, empty_day, hear_case, room_1, room_2 }

test "closing finishes the hearing and clears the waiting cases, but not a skipped one" {
  var day = empty_day()
  _ = hear_case(edit day, room_1, "9:00", "9:10", ana)
  day.skip(add_other(edit day, room_1, "9:10"), at("9:10"))
  day.call(add_other(edit day, room_1, "9:15"), at("9:11"))
  _ = add_other(edit day, room_1, "9:30")
  day.call(add_case(edit day, room_2, "9:15", ana), at("9:15"))
  _ = add_other(edit day, room_2, "9:30")

  // The device's clock may have been set back.
  (now, until) = each(("9:20", "9:20"), ("9:05", "9:11"))
  close_room(edit day, room_1, at(now))
  expect day.rooms.values().map(room => room.is_closed) == [true, false, false]
  expect day.hearings.values().map(hearing => hearing.stage) == [
    :ended(at("9:00"), at("9:10"), :no_deal),
    :skipped(at("9:10")),
    :ended(at("9:11"), at(until), :no_deal),
    :already_heard,
    :in_session(at("9:15")),
    :waiting,
  ]
}

test "an unfinished case of ours keeps its room open, and nothing is cleared" {
  var day = empty_day()
  _ = add_other(edit day, room_1, "9:00")
  case = add_case(edit day, room_1, "9:15", each(some(ana), none))
  tap = each("none", "skip", "pass over", "call")
  match tap {
    "skip" => day.skip(case, at("9:15"))
    "pass over" => day.pass_over(case, at("9:15"))
    "call" => day.call(case, at("9:15"))
    else => {}
  }

  before = json.encode(day)
  expected = if tap == "call" { Refusal.ours_under_way } else { Refusal.ours_pending }
  expect close_room(edit day, room_1, at("9:20")) fails Refusal(it) and it == expected
  expect json.encode(day) == before
}

test "closing ends a recess now, and leaves the end of an earlier one" {
  (until, ended) = each(("10:00", "9:20"), ("9:10", "9:10"))
  var day = empty_day()
  day.set_recess(room_1, at(until), none)
  close_room(edit day, room_1, at("9:20"))
  expect day.rooms[room_1].resumes_at == at(ended)
}

test "reopening keeps the switch, and is seeing the room only on the day itself" {
  (now, seen) = each((some(at("9:25")), "9:25"), (none, "9:20"))
  var day = empty_day()
  day.set_watched(room_1, false, none)
  close_room(edit day, room_1, at("9:20"))
  reopen_room(edit day, room_1, now)
  expect day.rooms[room_1] == Room { name: "Room 1", is_watched: false, seen_at: at(seen) }
}

test "listing a case of ours in a closed room reopens it, but another firm's or a new name doesn't" {
  var day = empty_day()
  ours = add_case(edit day, room_2, "10:00", ana)
  close_room(edit day, room_1, at("9:20"))
  theirs = add_other(edit day, room_1, "9:45")
  day.relist(theirs, Listing { room: room_1, time: at("9:50") })
  day.update_room(room_1, Room { ..day.rooms[room_1], name: "Sala 1" })
  expect day.rooms[room_1].is_closed

  listing = Listing { ..day.hearings[ours].listing, room: room_1 }
  match each(none, some(ours), some(theirs)) {
    some(case) => day.relist(case, listing)
    none => _ = day.add_hearing(listing)
  }

  expect day.rooms[room_1] == Room { name: "Sala 1", seen_at: at("9:20") }
}
