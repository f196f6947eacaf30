fn room_with_two_cases() -> (Day, HearingId, HearingId) {
  var day = Day()
  room = day.add_room(Room { name: "Room 1" })
  first = day.add_hearing(Listing { room, time: 540 })
  second = day.add_hearing(Listing { room, time: 555 })
  (day, first, second)
}

test "a room hears one case at a time" {
  var (day, first, second) = room_with_two_cases()
  day.call(first, 541)
  expect day.call(second, 545) fails Refusal.room_is_busy
  day.end(first, :settled, 550)
  day.call(second, 551)
  expect day.hearings[first].stage == :ended(541, 550, :settled)
  expect day.hearings[second].stage == :in_session(551)
}

test "a skipped case can't end until it has been called" {
  var (day, first, _) = room_with_two_cases()
  day.skip(first, 540)
  expect day.hearings[first].is_pending()
  expect day.end(first, :no_deal, 545) fails Refusal.not_in_session
  day.call(first, 560)
  expect day.skip(first, 561) fails Refusal.not_pending
}

test "a hearing never ends before it began, even if the clock goes back" {
  var (day, first, _) = room_with_two_cases()
  day.call(first, 600)
  day.end(first, :no_deal, 540)
  expect day.hearings[first].stage == :ended(600, 600, :no_deal)
}
