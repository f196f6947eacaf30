import test_tabs { css }
import ../pages { enter, open_day, show_board }
import ../rules/office { add_case, empty_day, upstairs }

with test_tabs

test "the timings change how long a handoff needs, and a bad one is turned down" {
  var day = empty_day()
  _ = add_case(edit day, upstairs, "10:00", none)
  tab = open_day(day, "9:00")
  tab.click("Setup")
  for (field, minutes) in [
    ("Minutes to read a file", "10"),
    ("Minutes to change rooms", "2"),
    ("Extra minutes per floor", "3"),
    ("Minutes for a usual hearing", "0"),
  ] {
    enter(tab, field, minutes)
  }

  show_board(tab)
  expect tab.texts(css(".advice small")) == ["Ready by 09:21: 11 min to walk, 10 min to read."]
  expect tab.is_visible("Room 3, 10:00–10:15, uncovered")
}
