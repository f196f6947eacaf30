import test_tabs { BrowserTab, css }
import ../pages { in_room, open_day, tap }
import ../rules/office { add_case, add_other, ana, empty_day, room_1 }

with test_tabs

fn open_list() -> BrowserTab {
  var day = empty_day()
  _ = add_case(edit day, room_1, "9:15", ana)
  _ = add_other(edit day, room_1, "9:00")
  _ = add_other(edit day, room_1, "9:30")
  tab = open_day(day, "9:20")
  tab.click("List for Room 1")
  tab
}

fn stages(tab: BrowserTab) -> List<Text> { tab.texts(css(".docket small")) }

test "another firm's case can be passed over to catch up, but ours can't" {
  tab = open_list()
  expect stages(tab) == ["Expected ~09:20", "Expected ~09:36", "Expected ~09:52"]
  expect not tab.is_visible("Already heard 09:15")
  tap(tab, "Already heard 09:00")
  expect stages(tab) == ["Already heard", "Expected ~09:20", "Expected ~09:36"]
}

test "a skipped case keeps its lawyer, and can be called back ahead of its turn" {
  tab = open_list()
  tap(tab, "Skip 09:15")
  expect stages(tab) == ["Expected ~09:20", "Skipped, expected back ~09:52", "Expected ~09:36"]
  expect tab.texts(css(".docket .who")) == ["Ana"]
  tab.click("Close")
  expect in_room(tab, "Room 1", ".skipped") == ["1 skipped, still pending"]

  tab.click("Skipped in Room 1")
  tap(tab, "Begin 09:15")
  expect stages(tab) == ["Expected ~09:36", "In session since 09:20", "Expected ~09:52"]
  expect tab.is_disabled("Begin 09:00")
}

test "a recess pushes the list back until it's ended" {
  tab = open_list()
  tab.click("30 min")
  expect stages(tab)[0] == "Expected ~09:50"
  tab.click("End the recess")
  expect stages(tab)[0] == "Expected ~09:20"
}
