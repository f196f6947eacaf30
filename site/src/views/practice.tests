import test_tabs { BrowserTab, css, open_tab, wait }
import ../pages { in_room, open_day }
import ../rules/office { day_to_report }

with test_tabs

fn clock(tab: BrowserTab) -> Text { tab.texts(css(".clock"))[0] }

test "the rooms run a minute at a time, until they're paused" {
  tab = open_tab("/")
  tab.click("Let the rooms run")
  wait(2200ms)
  expect clock(tab) == "10:08"
  expect in_room(tab, "Room 4", ".state > span:first-child") == ["In session 2 min · listed 09:45"]
  tab.click("Pause")
  wait(5s)
  expect clock(tab) == "10:08"
}

test "the day holds still while a sheet is open, and Undo stops it and goes back" {
  tab = open_tab("/")
  tab.click("Let the rooms run")
  wait(800ms)
  tab.click("Choose a lawyer for Room 3, 10:30")
  wait(5s)
  tab.click("Close")
  expect clock(tab) == "10:06"
  tab.click("Undo")
  wait(5s)
  expect clock(tab) == "10:05"
}

test "+5 min moves the clock, and leaves the taps to the coordinator" {
  tab = open_tab("/")
  tab.click("+5 min")
  expect clock(tab) == "10:10" and tab.is_visible("Begin in Room 4")
}

test "the day can be skipped to its end, and started over" {
  tab = open_tab("/")
  tab.click("Skip to the end")
  expect tab.count(css(".current.is-done")) == 6 and tab.is_disabled("Let the rooms run")
  tab.click("Start over")
  expect clock(tab) == "10:05" and tab.count(css(".current.is-done")) == 0
}

test "the bar says that every case has been heard only if it has" {
  tab = open_day(day_to_report(), "23:59")
  expect tab.texts(css(".notice-bar p")) == ["Practice day. The clock has stopped at midnight."]
  tab.click("Start over")
  tab.click("Skip to the end")
  expect tab.has_text(css(".notice-bar p"), "Every case has been heard.")
}
