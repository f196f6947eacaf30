import test_tabs { css, open_tab }
import ./pages { in_room, tap }

with test_tabs

test "the page opens on the practice day, in mid-morning" {
  tab = open_tab("/")
  expect tab.count(css(".room")) == 6 and tab.count(css(".pip.is-ours")) == 40
  expect tab.texts(css(".clock")) == ["10:05"]
}

test "a tap can be undone and redone, and outlasts a reload" {
  tab = open_tab("/")
  before = in_room(tab, "Room 2", ".current")
  expect tab.is_disabled("Undo")
  tap(tab, "Finished in Room 2")
  after = in_room(tab, "Room 2", ".current")
  expect after != before

  tab.click("Undo")
  expect in_room(tab, "Room 2", ".current") == before
  expect tab.is_visible("Undone: ended Room 2, 09:45")
  tab.click("Redo")
  tab.reload()
  expect in_room(tab, "Room 2", ".current") == after
}

test "Undo never erases what another tab has tapped" {
  (first, second) = (open_tab("/"), open_tab("/"))
  tap(first, "Finished in Room 2")
  tap(second, "Begin in Room 2")
  expect first.is_visible("Finished in Room 2") and first.is_disabled("Undo")
}

test "every screen fits a phone, and its tab can be reached" {
  tab = open_tab("/")
  tab.resize(360, 740)
  for screen in ["Report", "Setup", "Board"] {
    tab.click(screen)
    box = tab.bounding_box(screen)
    expect box.x >= 0.0 and box.x + box.width <= 360.5 and box.width > 80.0
    expect not tab.overflows_horizontally(css("html"))
  }
}

test "no run of clicks and typing breaks the page" {
  set_time_limit(120s)
  tab = open_tab("/")
  if each(false, true) { tab.click("Use my own day") }
  tab.run_random_steps(60)
}
