import test_tabs { BrowserTab, css, open_blank_tab, open_tab, wait }
import ../pages { in_room, show_board, store_board, tap }
import ../rules/boards { wall_clock }
import ../rules/minutes { time_text }
import ../rules/office { add_case, ana, empty_day, room_1 }

with test_tabs

// Opens a real day that's this many days from today and has one case.
fn open_in_sao_paulo(days_ahead: Int) -> BrowserTab {
  var day = empty_day()
  _ = add_case(edit day, room_1, "9:00", ana)
  date = wall_clock(Clock.now(), -3h).date.plus_days(days_ahead) else panic("that's a date")
  tab = open_blank_tab()
  tab.set_time_zone("America/Sao_Paulo")
  tab.visit("/")
  store_board(tab, Board { day, timekeeping: :real(date) })
  tab.click("Use my own day")
  tab
}

test "a real day follows the device's clock, and is still there after a reload" {
  tab = open_in_sao_paulo(0)
  tap(tab, "Begin in Room 1")
  wait(7m + 3s)
  expect tab.texts(css(".clock")) == [time_text(wall_clock(Clock.now(), -3h).minute)]
  tab.reload()
  expect in_room(tab, "Room 1", ".state > span:first-child") == ["In session 7 min · listed 09:00"]
}

test "another day's rooms can't be tapped" {
  tab = open_in_sao_paulo(each(-1, 1))
  tap(tab, "Begin in Room 1")
  expect tab.is_visible("This list isn’t today’s. Its date is under Setup.")
  expect tab.is_visible("Begin in Room 1")
}

test "practicing doesn't touch the real day, and Undo doesn't cross between them" {
  tab = open_in_sao_paulo(0)
  tap(tab, "Begin in Room 1")
  saved = tab.stored(:unsent, "own-day")
  tab.click("Practice day")
  expect tab.is_disabled("Undo")
  tab.click("Let the rooms run")
  wait(2s)
  tab.click("Use my own day")
  wait(2s)
  expect tab.stored(:unsent, "own-day") == saved and tab.is_disabled("Undo")
}

test "a new day asks first, and can be undone" {
  tab = open_in_sao_paulo(-1)
  tab.click("New day…")
  tab.click("Start a new day")
  show_board(tab)
  expect tab.is_visible("Set up the day")
    and tab.has_text(css(".notice-bar"), "Saved in this browser")
  tab.click("Undo")
  expect tab.count(css(".pip")) == 1 and tab.has_text(css(".notice-bar"), "This day is over.")
}

test "a saved day that breaks the rules isn't shown" {
  tab = open_in_sao_paulo(0)
  saved = tab.stored(:unsent, "own-day") else panic("the day was saved")
  tab.store(:unsent, "own-day", saved.replace(`"barred":[]`, `"barred":["Banco Aurora"]`))
  tab.reload()
  expect tab.has_text(css(".notice-bar"), "couldn’t be read")
}

test "a day that was saved when a bar was missed is shown, with that case uncovered" {
  tab = open_in_sao_paulo(0)
  saved = tab.stored(:unsent, "own-day") else panic("the day was saved")
  tab.store(:unsent, "own-day", saved.replace(`"barred":[]`, `"barred":["Banco Aurora (S.A.)"]`))
  tab.reload()
  tap(tab, "Skip in Room 1")
  expect in_room(tab, "Room 1", ".state > span") == ["Skipped · listed 09:00", "Uncovered"]
}

// A test can't kill its browser. This is the area whose texts Stet puts back after a crash.
test "a real day's taps are saved where a browser that's killed can't lose them" {
  tab = open_in_sao_paulo(0)
  tap(tab, "Begin in Room 1")
  expect tab.stored(:unsent, "own-day")?.contains("in_session") == true
}

test "a day that an earlier version saved is taken over, but never put in place of a newer one" {
  tab = open_in_sao_paulo(0)
  earlier = tab.stored(:unsent, "own-day") else panic("the day was saved")
  upgraded = open_tab("/", browser: "another")
  upgraded.store(:local, "own-day", earlier)
  upgraded.store(:local, "shows-own-day", "true")
  upgraded.reload()
  tap(upgraded, "Begin in Room 1")
  expect upgraded.stored(:local, "own-day") is none

  upgraded.store(:local, "own-day", earlier)
  upgraded.reload()
  expect upgraded.is_visible("Settled in Room 1")
}
