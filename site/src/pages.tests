// Helpers for the page tests.
import json
import test_tabs { BrowserTab, css, open_tab, wait }
import ./rules/boards { Board }
import ./rules/day { Day }
import ./rules/office { add_case, ana, at, empty_day, room_1 }

// Saves a board where the page would. A page that's open hears it as another tab's change.
pub fn store_board(tab: BrowserTab, board: Board) {
  match board.timekeeping {
    :practice(_) => tab.store(:local, "practice-day", json.encode(board))
    :real(_) => tab.store(:unsent, "own-day", json.encode(board))
  }
}

pub fn open_board(board: Board) -> BrowserTab {
  tab = open_tab("/")
  store_board(tab, board)
  if board.timekeeping is :real(_) { tab.store(:local, "shows-own-day", "true") }
  tab.reload()
  tab
}

// Opens the page on a day of the test's own, with the practice clock stopped at this time.
pub fn open_day(day: Day, time: Str) -> BrowserTab {
  open_board(Board { day, timekeeping: :practice(at(time)) })
}

// Opens Setup at 09:00, on a day when Ana has one case, in Room 1 at 10:00.
pub fn open_setup(client: Str = "Banco Aurora") -> BrowserTab {
  var day = empty_day()
  _ = add_case(edit day, room_1, "10:00", ana, client: client)
  tab = open_day(day, "9:00")
  tab.click("Setup")
  tab
}

pub fn saved_day(tab: BrowserTab) -> Day {
  json.decode<Board>(tab.stored(:local, "practice-day") else panic("the day was saved")).day
}

// Clicks, and then pauses for long enough that the next click isn't taken for a double tap.
pub fn tap(tab: BrowserTab, target: Str) {
  tab.click(target)
  wait(500ms)
}

pub fn enter(tab: BrowserTab, field: Str, text: Str) {
  tab.type(field, text)
  tab.press("enter")
}

// The texts of some part of a room's card.
pub fn in_room(tab: BrowserTab, room: Str, selector: Str) -> List<Text> {
  tab.texts(css("[aria-label='{room}'] {selector}"))
}

pub fn show_board(tab: BrowserTab) { tab.click(css("[role=tab]:first-child")) }

// What the heading of Needs you says.
pub fn summary(tab: BrowserTab) -> Text { tab.texts(css(".alerts [role=status]")).join("") }

pub const all_clear = "0 clashes · 0 uncovered"
