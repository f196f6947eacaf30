import test_tabs { css, open_tab, wait }
import ../pages { in_room, open_day, tap }
import ../rules/day { Day }
import ../rules/office { add_case, add_other, ana, at, empty_day, hear_other, room_1, room_2 }

with test_tabs

fn two_cases() -> Day {
  var day = empty_day()
  _ = add_other(edit day, room_1, "9:00")
  _ = add_case(edit day, room_1, "9:15", ana)
  day
}

test "a card shows its room's pace and delay, and when our next case should be called" {
  var day = two_cases()
  hear_other(edit day, room_1, "9:00", "9:25")
  tab = open_day(day, "9:25")
  expect in_room(tab, "Room 1", ".pace") == ["Floor 1 · 20 min a case (1 timed)"]
  expect in_room(tab, "Room 1", ".delay") == ["26 min behind"]
  expect in_room(tab, "Room 1", "footer > span") == ["Ours at ~09:47, after 1", "Ana"]
  expect in_room(tab, "Room 1", ".pip.is-finished").size == 1
  expect in_room(tab, "Room 3", ".pace") == ["Floor 3 · 15 min a case (a guess)"]
  expect in_room(tab, "Room 3", ".current") == ["Nothing left to call"]
}

test "a room is tapped through its list" {
  tab = open_day(two_cases(), "9:00")
  expect in_room(tab, "Room 1", ".delay") == ["On time"]
  tap(tab, "Begin in Room 1")
  expect in_room(tab, "Room 1", ".state") == ["In session 0 min · listed 09:00"]
  tap(tab, "Finished in Room 1")
  expect in_room(tab, "Room 1", ".title") == ["Maria × Banco Aurora"]
  tap(tab, "Begin in Room 1")
  expect in_room(tab, "Room 1", ".state .who") == ["Ana"]
  tap(tab, "Settled in Room 1")
  expect in_room(tab, "Room 1", ".current") == ["Nothing left to call"]
}

test "a skipped case comes up again after the rest" {
  tab = open_day(two_cases(), "9:00")
  tap(tab, "Skip in Room 1")
  tap(tab, "Begin in Room 1")
  tab.click("Finished in Room 1")
  tap(tab, "Adjourned")
  expect in_room(tab, "Room 1", ".state") == ["Skipped · listed 09:00"]
}

test "a double tap doesn't act on two cases" {
  tab = open_day(two_cases(), "9:00")
  tab.click("Skip in Room 1")
  wait(150ms)
  tab.click("Skip in Room 1")
  expect tab.count(css(".pip.is-skipped")) == 1
}

test "a case that is called while its lawyer is in another room shows as uncovered" {
  var day = two_cases()
  day.call(add_case(edit day, room_2, "9:00", ana), at("9:00"))
  tab = open_day(day, "9:00")
  tap(tab, "Skip in Room 1")
  tap(tab, "Begin in Room 1")
  expect in_room(tab, "Room 1", ".state .flag") == ["Uncovered"]
  expect in_room(tab, "Room 2", ".state .who") == ["Ana"]
}

test "a room isn't behind just because a skipped case is still to come" {
  var day = empty_day()
  day.skip(add_other(edit day, room_1, "9:00"), at("9:00"))
  tab = open_day(day, "9:40")
  expect in_room(tab, "Room 1", ".skipped") == ["1 skipped, still pending"]
  expect in_room(tab, "Room 1", ".delay").is_empty()
}

test "the outcome that is tapped is the one that is recorded" {
  outcome = each("Settled", "No agreement", "Claimant absent", "Adjourned")
  var day = empty_day()
  day.call(add_case(edit day, room_1, "9:00", ana), at("9:00"))
  tab = open_day(day, "9:10")
  if outcome == "Settled" {
    tab.click("Settled in Room 1")
  } else {
    tab.click("Finished in Room 1")
    tab.click(outcome)
  }

  tab.click("List for Room 1")
  expect tab.texts(css(".docket small")) == ["{outcome}, 09:00–09:10"]
}

test "a hearing's bar fills at its own room's pace" {
  var day = empty_day()
  hear_other(edit day, room_1, "9:00", "9:25")
  day.call(add_other(edit day, room_1, "9:15"), at("9:25"))
  tab = open_day(day, "9:30")
  expect tab.attribute(css(".elapsed span"), "style") is some(style) and style.contains("25%")
}
