// Helpers for the page tests.
import json
import test_tabs { BrowserTab, css, open_tab, wait }
import ./rules/boards { Board }
import ./rules/day { Day }
import ./rules/office { at }

// Opens the page on a day of the test's own, with the practice clock stopped at this time.
pub fn open_day(day: Day, time: Str) -> BrowserTab {
  tab = open_tab("/")
  tab.store(:local, "practice-day", json.encode(Board { day, timekeeping: :practice(at(time)) }))
  tab.reload()
  tab
}

pub fn saved_day(tab: BrowserTab) -> Day {
  json.decode<Board>(tab.stored(:local, "practice-day") else panic("the day was saved")).day
}

// Clicks, and then pauses for long enough that the next click isn't taken for a double tap.
pub fn tap(tab: BrowserTab, target: Str) {
  tab.click(target)
  wait(500ms)
}

// The texts of some part of a room's card.
pub fn in_room(tab: BrowserTab, room: Str, selector: Str) -> List<Text> {
  tab.texts(css("[aria-label='{room}'] {selector}"))
}
