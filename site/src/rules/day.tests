import ./hearing { Matter }
import ./office {
  add_case, add_other, ana, at, bruno, carla, empty_day, hear_case, recorded, room_1, room_2,
}

fn room_with_two_cases() -> (Day, HearingId, HearingId) {
  var day = Day()
  room = day.add_room(Room { name: "Room 1" })
  first = day.add_hearing(Listing { room, time: 540 })
  second = day.add_hearing(Listing { room, time: 555 })
  (day, first, second)
}

test "a room hears one case at a time" {
  var (day, first, second) = room_with_two_cases()
  day.call(first, 541)
  expect day.call(second, 545) fails Refusal.room_is_busy
  day.end(first, :settled, 550)
  day.call(second, 551)
  expect day.hearings[first].stage == :ended(541, 550, :settled)
  expect day.hearings[second].stage == :in_session(551)
}

test "a skipped case can't end until it has been called" {
  var (day, first, _) = room_with_two_cases()
  day.skip(first, 540)
  expect day.hearings[first].is_pending()
  expect day.end(first, :no_deal, 545) fails Refusal.not_in_session
  day.call(first, 560)
  expect day.skip(first, 561) fails Refusal.not_pending
}

test "a hearing never ends before it began, even if the clock goes back" {
  var (day, first, _) = room_with_two_cases()
  day.call(first, 600)
  day.end(first, :no_deal, 540)
  expect day.hearings[first].stage == :ended(600, 600, :no_deal)
}

test "a lawyer in a hearing is neither taken out of it nor given another case" {
  var day = empty_day()
  heard = add_case(edit day, room_1, "9:00", ana)
  later = add_case(edit day, room_2, "11:00", bruno)
  day.call(heard, at("9:00"))
  expect day.hand_over(heard, bruno, at("9:05")) fails Refusal.attended
  expect day.hand_over(later, ana, at("9:05")) fails Refusal.in_hearing
  expect day.set_presence(ana, :gone) fails Refusal.in_hearing
  day.end(heard, :settled, at("9:10"))
  day.hand_over(later, ana, at("9:10"))
  expect day.hearings[later].lawyer == ana
  expect day.hand_over(heard, bruno, at("9:10")) fails Refusal.finished
}

test "a case that is called while its lawyer is elsewhere begins uncovered" {
  var day = empty_day()
  first = add_case(edit day, room_1, "9:00", ana)
  second = add_case(edit day, room_2, "9:00", ana)
  day.call(first, at("9:00"))
  day.call(second, at("9:01"))
  expect day.hearings[first].lawyer == ana and day.hearings[second].lawyer is none
  day.hand_over(second, bruno, at("9:03"))
  expect day.is_in_hearing(bruno)
}

test "a lawyer on a break misses a call, but not once the break is over" {
  minute = each(19, 20)
  var day = empty_day()
  case = add_case(edit day, room_1, "9:00", ana)
  day.set_presence(ana, :out_until(at("9:20")))
  day.call(case, at("9:{minute}"))
  expect day.is_in_hearing(ana) == (minute == 20)
}

test "a new bar uncovers that client's pending cases, however the name is spelled" {
  var day = empty_day()
  heard = add_case(edit day, room_1, "9:00", ana, client: "Viação Ipê S/A")
  barred = add_case(edit day, room_1, "9:30", ana, client: "Viação Ipê S/A")
  other = add_case(edit day, room_1, "10:00", ana)
  day.call(heard, at("9:00"))
  day.set_bars(ana, ["VIACAO IPE S.A."])
  expect [heard, barred, other].map(id => day.hearings[id].lawyer) == [some(ana), none, some(ana)]
  day.end(heard, :no_deal, at("9:10"))
  expect day.hand_over(barred, ana, at("9:10")) fails Refusal.barred
}

test "a lawyer who leaves gives up the pending cases, skipped ones too" {
  var day = empty_day()
  case = add_case(edit day, room_1, "9:00", ana)
  day.skip(case, at("9:00"))
  day.set_presence(ana, :gone)
  expect day.hearings[case].lawyer is none and day.hearings[case].is_pending()
  expect day.hand_over(case, ana, at("9:05")) fails Refusal.away
}

test "correcting a case to a barred client uncovers it, and a skipped case can't be removed" {
  var day = empty_day()
  case = add_case(edit day, room_1, "9:00", ana)
  day.set_bars(ana, ["Voa Sabiá"])
  matter = Matter { number: "1", client: "Voa Sabiá", claimant: "Maria" }
  day.relist(case, Listing { room: room_2, time: at("9:30"), matter })
  expect day.hearings[case].lawyer is none
  day.skip(case, at("9:30"))
  expect day.remove_hearing(case) fails Refusal.not_waiting
  expect day.remove_room(room_2) fails Refusal.room_has_cases
}

test "a lawyer can be removed until they've been in a hearing" {
  var day = empty_day()
  pending = add_case(edit day, room_1, "9:30", bruno)
  day.call(add_case(edit day, room_1, "9:00", ana), at("9:00"))
  expect day.remove_lawyer(ana) fails Refusal.has_attended
  day.remove_lawyer(bruno)
  expect day.hearings[pending].lawyer is none and not day.lawyers.has(bruno)
}

test "the next day keeps the team and its bars, and everyone is back" {
  var day = empty_day()
  _ = add_case(edit day, room_1, "9:00", ana)
  day.set_bars(ana, ["Voa Sabiá"])
  day.set_presence(ana, :gone)
  next = day.next_day()
  expect next.hearings.is_empty() and next.rooms.size == 3
  expect next.lawyers.values()[0] == Lawyer { name: "Ana", barred: ["Voa Sabiá"] }
}

test "a correction's times have to be in order, and not still to come" {
  var day = empty_day()
  case = hear_case(edit day, room_1, "9:00", "9:20", ana)
  now = at("9:25")
  expect day.correct_record(case, recorded("9:21", "9:20", none), now) fails Refusal.ends_too_soon
  expect day.correct_record(case, recorded("9:00", "9:26", none), now) fails Refusal.still_to_come
  outside = recorded("9:00", "9:20", ana, arrived: each("8:59", "9:21"))
  expect day.correct_record(case, outside, now) fails Refusal.arrives_outside
}

test "a correction may keep a barred lawyer on record, but can't name one" {
  var day = empty_day()
  case = hear_case(edit day, room_1, "9:00", "9:20", ana)
  for lawyer in [ana, bruno] { day.set_bars(lawyer, ["Aurora"]) }
  expect day.correct_record(case, recorded("9:00", "9:20", bruno), at("9:25")) fails Refusal.barred
  day.correct_record(case, recorded("9:01", "9:25", ana), at("9:25"))
  day.correct_record(case, recorded("9:25", "9:25", none), at("9:25"))
  expect day.correct_record(case, recorded("9:00", "9:20", ana), at("9:25")) fails Refusal.barred
}

test "a correction may have a lawyer go straight from one hearing to another, but not be in both" {
  var day = empty_day()
  case = hear_case(edit day, room_1, "9:00", "9:10", none)
  _ = hear_case(edit day, room_1, "9:10", "9:20", ana)

  // She has been in this one since 09:40.
  current = add_case(edit day, room_2, "9:30", none)
  day.call(current, at("9:30"))
  day.hand_over(current, ana, at("9:40"))

  now = at("9:50")
  for record in [
    recorded("9:00", "9:11", ana),
    recorded("9:15", "9:15", ana),
    recorded("9:00", "9:40", ana, arrived: "9:19"),
    recorded("9:20", "9:41", ana),
    recorded("9:50", "9:50", ana),
  ] {
    expect day.correct_record(case, record, now) fails Refusal.was_elsewhere
  }

  for record in [recorded("9:00", "9:10", ana), recorded("9:00", "9:40", ana, arrived: "9:20")] {
    expect day.correct_record(case, record, now) succeeds
  }

  expect day.correct_record(current, recorded("9:30", "9:40", none), now) fails Refusal.not_ended
}

fn sightings(day: Day) -> List<Minute?> { day.rooms.values().map(room => room.seen_at) }

test "a room is seen at each tap on it, and no other room is" {
  var day = empty_day()
  [first, second, third] = ["9:00", "9:15", "9:30"].map(time => add_other(edit day, room_2, time))
    else panic("there are three")
  expect sightings(day) == [none, none, none]
  for now in 541..=547 {
    match now {
      541 => day.set_watched(room_2, false, now)
      542 => day.call(first, now)
      543 => day.skip(second, now)
      544 => day.end(first, :no_deal, now)
      545 => day.mark_heard(third, now)
      546 => day.set_recess(room_2, 600, now)
      else => day.see(room_2, now)
    }

    expect sightings(day) == [none, some(Minute(now)), none]
  }
}

test "a room isn't seen by a correction, a handoff, a refused tap or a tap on another date" {
  var day = empty_day()
  heard = hear_case(edit day, room_1, "9:00", "9:10", ana)
  day.correct_record(heard, recorded("9:00", "9:12", ana), at("9:30"))
  day.correct_outcome(heard, :settled)
  day.hand_over(add_case(edit day, room_1, "9:45", ana), bruno, at("9:30"))
  expect day.call(heard, at("9:30")) fails Refusal.not_pending
  day.set_watched(room_1, false, none)
  day.set_recess(room_1, at("10:00"), none)
  day.mark_heard(add_other(edit day, room_1, "9:15"), none)
  expect day.rooms[room_1].seen_at == at("9:10")
}

test "the next day keeps the switches, and forgets when the rooms were seen" {
  var day = empty_day()
  day.set_watched(room_2, false, at("9:00"))
  next = day.next_day()
  expect next.rooms.values().map(room => room.is_watched) == [true, false, true]
  expect sightings(next) == [none, none, none]
}

test "only a waiting case of ours is passed over, and that lasts until it's called or skipped" {
  var day = empty_day()
  case = add_case(edit day, room_1, "9:00", ana)
  expect day.pass_over(add_other(edit day, room_1, "9:15"), at("9:30")) fails Refusal.not_ours
  day.pass_over(case, at("9:30"))
  expect day.hearings[case].is_pending() and day.hearings[case].lawyer == ana
  expect day.remove_hearing(case) fails Refusal.not_waiting
  day.hand_over(case, bruno, at("9:31"))
  expect day.hearings[case].stage == :passed_over(at("9:30"))
  if each(false, true) { day.call(case, at("9:40")) } else { day.skip(case, at("9:40")) }
  expect day.hearings[case].stage is :in_session(580) | :skipped(580)
  expect day.pass_over(case, at("9:45")) fails Refusal.not_pending
}

test "a case that was passed over is answered once, and an ordinary skipped case never" {
  var day = empty_day()
  (first, second) =
    (add_case(edit day, room_1, "9:00", ana), add_case(edit day, room_1, "9:15", ana))
  for case in [first, second] { day.pass_over(case, at("9:30")) }
  day.answer_skipped(first)
  day.answer_heard(second, :settled, recorded("9:15", "9:25", none), at("9:40"))
  expect day.hearings[first].stage == :skipped(at("9:30"))
  expect day.hearings[second].stage == :ended(at("9:15"), at("9:25"), :settled)
  expect day.hearings[second].lawyer is none and day.rooms[room_1].seen_at is none

  case = each(first, second)
  expect day.answer_skipped(case) fails Refusal.not_passed_over
  expect day.answer_heard(
    case,
    :settled,
    recorded("9:00", "9:10", ana),
    at("9:40"),
  ) fails Refusal.not_passed_over
}

test "It was heard has a correction's refusals, and may name a lawyer who is now in a hearing" {
  var day = empty_day()
  case = add_case(edit day, room_1, "9:00", ana)
  day.pass_over(case, at("9:30"))
  day.call(add_case(edit day, room_1, "9:30", carla), at("9:30"))
  day.set_bars(bruno, ["Aurora"])
  now = at("9:40")
  for (record, expected) in [
    (recorded("9:21", "9:20", none), Refusal.ends_too_soon),
    (recorded("9:00", "9:41", none), Refusal.still_to_come),
    (recorded("9:00", "9:20", ana, arrived: "9:21"), Refusal.arrives_outside),
    (recorded("9:00", "9:20", bruno), Refusal.barred),
    (recorded("9:00", "9:31", carla), Refusal.was_elsewhere),
  ] {
    expect day.answer_heard(case, :no_deal, record, now) fails Refusal(it) and it == expected
  }

  day.answer_heard(case, :no_deal, recorded("9:00", "9:30", carla, arrived: "9:05"), now)
  expect day.hearings[case].lawyer == carla and day.hearings[case].handed_at == at("9:05")
  expect day.is_in_hearing(carla)
}
