// Changing a real day's date.
import test_tabs { BrowserTab, css }
import ../pages { all_clear, in_room, show_board, summary, tap }
import ../real_days {
  add_to_team, download, march, move_to, open_at, open_own_day, paste, reopen_at, tap_in_list,
  wait_until,
}

with test_tabs

const list = """
  Sala 1;09:00;Banco Aurora;Marta Souza;0801;Ana;1
  Sala 2;09:30;Voa Sabiá;João Lima;0802;Bruno;2
  """

fn set_whereabouts(tab: BrowserTab, lawyer: Str, choice: Str) {
  tab.click("Where {lawyer} is")
  tab.click(choice)
}

fn hand_over(tab: BrowserTab, case: Str, lawyer: Str) {
  tab.click(css(".room button", text: case))
  tap(tab, css("dialog button", text: "Hand to {lawyer}"))
  tab.click("Close")
}

fn paste_then_set_date() -> BrowserTab {
  tab = open_at(1, "18:00")
  paste(tab, list)
  move_to(tab, 2)
  tab
}

fn settle_first_case() -> BrowserTab {
  tab = reopen_at(paste_then_set_date(), 2, "09:00")
  tap(tab, "Begin in Sala 1")
  wait_until(2, "09:12")
  tap(tab, "Settled in Sala 1")
  tab
}

fn pause_then_set_date() -> BrowserTab {
  tab = open_at(1, "18:00")
  paste(tab, list)
  set_whereabouts(tab, "Ana", "Out for 30 min")
  tap_in_list(tab, "Sala 2", "15 min")
  move_to(tab, 2)
  tab
}

test "setting the date after pasting tomorrow's list makes nobody late" {
  tab = paste_then_set_date()
  expect summary(tab) == all_clear
  expect summary(reopen_at(tab, 2, "08:30")) == all_clear
}

test "a lawyer who was given a case the evening before attends all of it" {
  tab = settle_first_case()
  expect download(tab).contains(`;"09:00–09:12";"Ana";"Settled";`)
  expect tab.texts(css("td > div > span"))[..2] == ["Ana", "Settled"]
  expect tab.has_text(css("main"), "09:00–09:12")
}

test "correcting an earlier date after pasting in the morning makes nobody late" {
  evening = open_at(1, "18:00")
  add_to_team(evening, "Ana")
  tab = reopen_at(evening, 2, "08:30")
  paste(tab, list)
  move_to(tab, 2)
  expect summary(tab) == all_clear
}

test "a break and a recess don't carry over to the new date" {
  tab = reopen_at(pause_then_set_date(), 2, "09:00")
  expect tab.texts(css(".whereabouts")) == ["Free", "Free"]
  expect in_room(tab, "Sala 2", ".recess").is_empty()
  expect in_room(tab, "Sala 2", "footer > span:first-child") == ["Ours at ~09:30, next up"]
  tap(tab, "Begin in Sala 1")
  expect tab.texts(css(".whereabouts")) == ["In Sala 1", "Free"]
}

test "a lawyer who had left is back on the new date, and the case they gave up is still uncovered" {
  tab = open_at(1, "18:00")
  paste(tab, list)
  set_whereabouts(tab, "Ana", "Has left for the day")
  move_to(tab, 2)
  expect tab.texts(css(".whereabouts")) == ["Free", "Free"]
  expect summary(tab) == "0 clashes · 1 uncovered"
}

test "one Undo takes back a change of date, with all that it did" {
  tab = pause_then_set_date()
  tab.click("Undo")
  expect tab.texts(css(".whereabouts")) == ["Out until 18:30", "Free"]
  expect in_room(tab, "Sala 2", ".recess") == ["In recess until 18:15"]
  tab.click("Setup")
  expect tab.value("Date") == march(1)
}

test "a handoff on the day counts walking and reading from when it was made" {
  tab = reopen_at(paste_then_set_date(), 2, "08:58")
  hand_over(tab, "Marta Souza × Banco Aurora", "Bruno")
  expect summary(tab) == "1 clash · 0 uncovered"
  expect tab.texts(css(".why")) == ["Bruno is still on the way, and would be 6 min late."]
}

test "once a case has been called, changing the date changes only the date" {
  tab = settle_first_case()
  tap_in_list(tab, "Sala 2", "30 min")
  report = download(tab)
  move_to(tab, 3)
  expect tab.has_text(css(".notice-bar"), "March 3, 2027")
  move_to(tab, 2)
  expect in_room(tab, "Sala 2", ".recess") == ["In recess until 09:42"]
  expect download(tab) == report
}

test "a case that's skipped or being heard is enough for the day to keep its times" {
  tab = open_at(1, "09:05")
  paste(tab, list)
  set_whereabouts(tab, "Bruno", "Out for 60 min")
  tap(tab, each("Skip in Sala 1", "Begin in Sala 1"))
  shown = tab.texts(css("main"))
  move_to(tab, 2)
  move_to(tab, 1)
  expect tab.texts(css("main")) == shown and tab.is_visible("Out until 10:05")
}

// Does all that can be done to a list before its day. Breaks and recesses belong to the date that
// they're taken on, so `with_pauses` can leave them out.
fn prepare(tab: BrowserTab, with_pauses: Bool) {
  add_to_team(tab, "Carla")
  paste(tab, "{list}\nSala 2;09:45")
  hand_over(tab, "João Lima × Voa Sabiá", "Ana")
  tap_in_list(tab, "Sala 2", "Already heard 09:45")
  paste(tab, "Sala 3;09:05;Conecta;Rui Alves;0803;Ana;3")
  if not with_pauses { return }
  set_whereabouts(tab, "Ana", "Out for 60 min")
  set_whereabouts(tab, "Bruno", "Has left for the day")
  set_whereabouts(tab, "Bruno", "Is back")
  set_whereabouts(tab, "Carla", "Has left for the day")
  tap_in_list(tab, "Sala 1", "60 min")
}

// All that the board shows as the first case is due, and then the report once it has been heard.
fn board_and_report(tab: BrowserTab) -> List<Text> {
  shown = tab.texts(css("main"))
  tap(tab, "Begin in Sala 1")
  tap(tab, "Settled in Sala 1")
  shown + [download(tab)]
}

test "a list that's prepared before its day shows the same whether its date is set first or last" {
  set_time_limit(120s)
  date_last = open_at(2, "18:00")
  date_first = open_own_day(browser: "another")
  move_to(date_first, 3)
  prepare(date_first, with_pauses: false)

  // The board's old date is past, today or still to come.
  move_to(date_last, each(1, 2, 4))
  prepare(date_last, with_pauses: true)
  move_to(date_last, 3)

  date_first.close()
  date_last.close()
  wait_until(3, "09:00")
  expect board_and_report(open_own_day()) == board_and_report(open_own_day(browser: "another"))
}

test "a date counts at once, and each one that's entered has its own Undo" {
  tab = open_at(1, "18:00")
  tab.click("Setup")
  for day in [2, 3] {
    tab.type("Date", march(day))
    expect tab.has_text(css(".notice-bar"), "March {day}, 2027")
    if each(true, false) { tab.press("enter") } else { tab.focus("New lawyer") }
  }

  tab.click("Undo")
  expect tab.value("Date") == march(2)
}

// Presses these keys in the Date field, which begins with the month.
fn key_in_date(tab: BrowserTab, keys: Str) {
  tab.click("Setup")

  // Measuring moves the test to Chromium, whose date field takes keys.
  _ = tab.bounding_box("Date")
  tab.focus("Date")
  for key in keys.words() { tab.press(key) }
}

test "one Undo takes back a date that was typed a key at a time" {
  tab = open_at(1, "18:00")
  paste(tab, list)
  set_whereabouts(tab, "Ana", "Out for 30 min")
  key_in_date(tab, "0 3 2 5 enter")
  expect tab.has_text(css(".notice-bar"), "March 25, 2027")
  tab.click("Undo")
  expect tab.value("Date") == march(1)
  show_board(tab)
  expect tab.texts(css(".whereabouts")) == ["Out until 18:30", "Free"]
}

test "however a date is typed, only the last whole date counts" {
  set_time_limit(120s)
  (keys, date) = each(
    ("1 2 2 5 2 0 2 8 enter", "2028-12-25"),
    ("up up enter", "2027-05-01"),
    ("0 3 2 5", "2027-03-25"),
    ("up down enter", march(1)),
    ("0 3 0 1 2 0 2 7", march(1)),
    ("up up backspace", "2027-05-01"),
  )

  tab = open_at(1, "18:00")
  paste(tab, list)
  saved = tab.stored(:unsent, "own-day")
  key_in_date(tab, keys)
  tab.focus("New lawyer")
  expect tab.value("Date") == if keys.ends_with("backspace") { "" } else { date }
  expect tab.is_disabled("Redo")
  if date != march(1) {
    expect tab.stored(:unsent, "own-day")?.contains(date) == true
    tab.click("Undo")
  }

  expect tab.stored(:unsent, "own-day") == saved and tab.value("Date") == march(1)
  tab.click("Undo")
  expect tab.is_visible("Undone: pasted a list")
}
