// Helpers for page tests of a real day, on a device whose clock starts at 09:00 UTC on 1 March
// 2027.
import json
import test_tabs { BrowserTab, css, open_blank_tab, open_tab, wait }
import time
import ./pages { enter, show_board, tap }
import ./rules/boards { Board }
import ./rules/day { Day }

pub fn march(day: Int) -> Text { "2027-03-{day.zero_pad(2)}" }

pub fn wait_until(day: Int, clock: Str) {
  wait((time.parse("{march(day)}T{clock}:05Z") else panic("that's a time")) - Clock.now())
}

pub fn open_own_day(browser: Str = "tab") -> BrowserTab {
  tab = open_tab("/", browser: browser)
  if tab.is_visible("Use my own day") { tab.click("Use my own day") }
  tab
}

pub fn open_at(day: Int, clock: Str) -> BrowserTab {
  // Time that passes before a test's first tab is opened counts twice on the page's clock.
  open_blank_tab().close()
  wait_until(day, clock)
  open_own_day()
}

pub fn reopen_at(tab: BrowserTab, day: Int, clock: Str) -> BrowserTab {
  tab.close()
  open_at(day, clock)
}

pub fn saved_own_day(tab: BrowserTab) -> Day {
  json.decode<Board>(tab.stored(:unsent, "own-day") else panic("the day was saved")).day
}

pub fn add_to_team(tab: BrowserTab, name: Str) {
  tab.click("Setup")
  tab.type("New lawyer", name)
  tab.click("Add lawyer")
}

pub fn bar(tab: BrowserTab, lawyer: Str, client: Str) {
  tab.click("Setup")
  enter(tab, "Clients that {lawyer} is barred from", client)
  show_board(tab)
}

// Leaves the dialog open, and returns what it says would be added, followed by its notes.
pub fn preview(tab: BrowserTab, rows: Str) -> ignorable List<Text> {
  tab.click("Setup")
  tab.click("Paste a list")
  tab.type("The list", rows)
  tab.texts(css(".summary p, .summary li"))
}

// Returns the notes that the preview had.
pub fn paste(tab: BrowserTab, rows: Str) -> ignorable List<Text> {
  said = preview(tab, rows)
  tab.click("Add to the day")
  show_board(tab)
  said[1..]
}

pub fn download(tab: BrowserTab) -> Text {
  tab.click("Report")
  tab.click("Download CSV")
  tab.downloads().last()?.text() else panic("the report was downloaded")
}

const anas_cases = """
  Sala 1;09:00;Banco Aurora;Marta Souza;0801;Ana;0
  Sala 2;09:10;Voa Sabiá;João Lima;0802;Ana;4
  """

// Ana is in the first of her two hearings, and the second is nine minutes' walk away.
pub fn begin_anas_day() -> BrowserTab {
  tab = open_at(1, "09:00")
  paste(tab, anas_cases)
  tap(tab, "Begin in Sala 1")
  tab
}

const two_rooms = """
  Sala 1;09:00
  Sala 1;09:15
  Sala 1;09:30
  Sala 1;09:45;Banco Aurora;Marta Souza;0801;Ana
  Sala 1;10:00
  Sala 1;10:15;Luz do Vale;Rita Nunes;0803;Bruno
  Sala 2;09:50;Voa Sabiá;João Lima;0802;Ana
  """

// Marta's case is the fourth of six in Sala 1, and Rita's is the last. Nothing has been tapped.
pub fn open_two_rooms(clock: Str = "09:00") -> BrowserTab {
  tab = open_at(1, clock)
  paste(tab, two_rooms)
  tab
}

pub const three_rooms = """
  Sala 1;09:00;Banco Aurora;Marta Souza;0801;Ana
  Sala 1;09:15
  Sala 1;09:30
  Sala 1;09:45
  Sala 2;09:00
  Sala 2;09:15
  Sala 3;09:00
  Sala 3;09:15
  Sala 3;09:30;Voa Sabiá;João Lima;0802;Ana
  """

// Ana has the first case in Sala 1 and the last in Sala 3. It's 09:00, and nothing has been tapped.
pub fn open_three_rooms() -> BrowserTab {
  tab = open_at(1, "09:00")
  paste(tab, three_rooms)
  tab
}

// Where each of a room's cases stands, in the order of its list.
pub fn stages_in(tab: BrowserTab, room: Str) -> List<Text> {
  tab.click("List for {room}")
  found = tab.texts(css(".docket small"))
  tab.click("Close")
  found
}

pub fn tap_in_list(tab: BrowserTab, room: Str, button: Str) {
  tab.click("List for {room}")
  tap(tab, button)
  tab.click("Close")
}

pub fn move_to(tab: BrowserTab, day: Int) {
  tab.click("Setup")
  tab.type("Date", march(day))
  show_board(tab)
}

// At 10:00, On now for the 10:00 case passes over Marta's. The 09:15 case has been skipped.
pub fn pass_over_marta() -> BrowserTab {
  first = open_two_rooms()
  tap(first, "Begin in Sala 1")
  tap_in_list(first, "Sala 1", "Skip 09:15")
  tab = reopen_at(first, 1, "10:00")
  tap_in_list(tab, "Sala 1", "On now 10:00")
  tab
}
