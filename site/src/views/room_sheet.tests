import test_tabs { BrowserTab, css, wait }
import ../pages { in_room, open_day, summary, tap }
import ../real_days {
  move_to, open_two_rooms, pass_over_marta, reopen_at, stages_in, tap_in_list, wait_until,
}
import ../rules/office { add_case, add_other, ana, empty_day, room_1 }

with test_tabs

fn open_list() -> BrowserTab {
  var day = empty_day()
  _ = add_case(edit day, room_1, "9:15", ana)
  _ = add_other(edit day, room_1, "9:00")
  _ = add_other(edit day, room_1, "9:30")
  tab = open_day(day, "9:20")
  tab.click("List for Room 1")
  tab
}

fn stages(tab: BrowserTab) -> List<Text> { tab.texts(css(".docket small")) }

test "another firm's case can be marked as heard to catch up, but ours can't" {
  tab = open_list()
  expect stages(tab) == ["Expected ~09:20", "Expected ~09:36", "Expected ~09:52"]
  expect not tab.is_visible("Already heard 09:15")
  tap(tab, "Already heard 09:00")
  expect stages(tab) == ["Already heard", "Expected ~09:20", "Expected ~09:36"]
}

test "a double tap doesn't mark two cases as heard" {
  tab = open_list()
  tab.click("Already heard 09:00")
  wait(150ms)
  tab.click("Already heard 09:30")
  expect stages(tab) == ["Already heard", "Expected ~09:20", "Expected ~09:36"]
}

test "a skipped case keeps its lawyer, and can be called back ahead of its turn" {
  tab = open_list()
  tap(tab, "Skip 09:15")
  expect stages(tab) == ["Expected ~09:20", "Skipped, expected back ~09:52", "Expected ~09:36"]
  expect tab.texts(css(".docket .who")) == ["Ana"]
  tab.click("Close")
  expect in_room(tab, "Room 1", ".skipped") == ["1 skipped, still pending"]

  tab.click("Skipped in Room 1")
  tap(tab, "Begin 09:15")
  expect stages(tab) == ["Expected ~09:36", "In session since 09:20", "Expected ~09:52"]
  expect tab.is_disabled("Begin 09:00")
}

test "a recess pushes the list back until it's ended" {
  tab = open_list()
  tab.click("30 min")
  expect stages(tab)[0] == "Expected ~09:50"
  tab.click("End the recess")
  expect stages(tab)[0] == "Expected ~09:20"
}

test "On now shares out the time since the call, and one Undo takes it all back" {
  first = open_two_rooms()
  tap(first, "Begin in Sala 1")
  tab = reopen_at(first, 1, "09:45")
  tap_in_list(tab, "Sala 1", "On now 09:30")
  expect stages_in(tab, "Sala 1")[..4] == [
    "Finished, 09:00–09:18",
    "Finished, 09:18–09:36",
    "In session since 09:36",
    "Expected ~09:54",
  ]
  expect in_room(tab, "Sala 1", ".pace") == ["Floor 1 · 17 min a case (2 timed)"]
  tab.click("Undo")
  expect stages_in(tab, "Sala 1")[..3]
    == ["In session since 09:00", "Expected ~09:48", "Expected ~10:04"]
}

test "On now begins our case now, and is refused until that has been ended" {
  tab = reopen_at(open_two_rooms(), 1, "09:50")
  tap_in_list(tab, "Sala 1", "On now 09:45")
  caught_up: List<Text> = [
    "Finished, 09:00–09:16",
    "Finished, 09:16–09:33",
    "Finished, 09:33–09:50",
    "In session since 09:50",
  ]
  expect stages_in(tab, "Sala 1")[..4] == caught_up
  expect in_room(tab, "Sala 1", ".pace") == ["Floor 1 · 16 min a case (3 timed)"]
  expect in_room(tab, "Sala 1", ".state .who") == ["Ana"]

  tap_in_list(tab, "Sala 1", "On now 10:00")
  expect tab.is_visible("One of our cases is being heard in that room. Give its outcome first.")
  tab.click("Watching Sala 1")
  later = reopen_at(tab, 1, "10:30")
  expect stages_in(later, "Sala 1") == caught_up + ["Expected ~10:32", "Expected ~10:48"]
  expect in_room(later, "Sala 1", ".state .who") == ["Ana"]
}

test "On now begins our case uncovered if its lawyer is in another room" {
  tab = reopen_at(open_two_rooms(), 1, "09:50")
  tap(tab, "Begin in Sala 2")
  tap_in_list(tab, "Sala 1", "On now 09:45")
  expect in_room(tab, "Sala 1", ".state .flag") == ["Uncovered"]
}

test "On now leaves a skipped case alone, and passes over ours with a warning" {
  tab = pass_over_marta()
  tab.reload()
  expect summary(tab).ends_with("0 uncovered · 1 passed over")
  tab.click("List for Sala 1")
  expect stages(tab) == [
    "Finished, 09:00–09:24", "Skipped, expected back ~10:37", "Finished, 09:24–09:48",
    "Passed over, expected back ~10:59", "In session since 09:48", "Expected ~10:15",
  ]
  expect tab.texts(css(".docket .who")) == ["Ana", "Bruno"]
  expect ["09:15", "09:45", "10:15"].filter(time => tab.is_visible("On now {time}")) == ["10:15"]
}

test "On now is refused on another date" {
  tab = open_two_rooms("18:00")
  move_to(tab, 2)
  tap_in_list(tab, "Sala 1", "On now 09:30")
  expect tab.is_visible("This list isn’t today’s. Its date is under Setup.")
  expect stages_in(tab, "Sala 1").all(stage => stage.starts_with("Expected"))
}

test "On now counts from the end of a recess that was ended early" {
  tab = open_two_rooms()
  tap_in_list(tab, "Sala 1", "60 min")
  wait_until(1, "09:20")
  tap_in_list(tab, "Sala 1", "End the recess")
  wait_until(1, "09:35")
  tap_in_list(tab, "Sala 1", "On now 09:15")
  expect stages_in(tab, "Sala 1")[..2] == ["Finished, 09:20–09:30", "In session since 09:30"]
}
