// A day whose date has passed has its record and its warnings, and nothing that's forecast.
import test_tabs { BrowserTab, css }
import ../pages { in_room, tap }
import ../real_days {
  download, move_to, open_at, paste, reopen_at, show_board, stages_in, summary, wait_until,
}

with test_tabs

const five_cases = """
  Sala 1;09:00;Voa;João;1;Ana
  Sala 2;09:30;Luz;Rui;2;Ana
  Sala 3;10:00;Luz;Eva;3;Ana
  Sala 4;11:00;Voa;Ivo;4;Bruno
  Sala 4;11:30;Luz;Gil;5
  """

fn cards(tab: BrowserTab) -> List<Text> { tab.texts(css(".problem :is(.when > span, h3, .who)")) }

test "the next morning, a day has its warning and its record, and no forecast" {
  first = open_at(2, "08:50")
  paste(first, five_cases)
  wait_until(2, "09:00")
  tap(first, "Begin in Sala 1")
  wait_until(2, "09:10")
  tap(first, "Settled in Sala 1")
  report = download(first)

  tab = reopen_at(first, 3, "08:00")
  expect cards(tab) == ["Uncovered", "Sala 4 · listed 11:30", "Gil × Luz"]
  expect summary(tab) == "1 uncovered" and tab.count(css(".delay, .fallback, .flag.clash")) == 0
  expect in_room(tab, "Sala 2", ":is(.pace, footer > span)")
    == ["Floor 1", "Ours listed for 09:30", "Ana"]
  expect stages_in(tab, "Sala 2") == ["Not called"]
  expect tab.count(css(".track .bar")) == 1 and tab.is_visible("Sala 1, 09:00–09:10, heard")

  tab.click("Rui × Luz")
  expect tab.texts(css(".facts dd")) == ["Sala 2 at 09:30", "Not called", "Ana"]
  expect tab.texts(css(".choices p")) == ["AnaHas this case.", "Bruno"]
  expect tab.count(css("dialog :is(.alert, .primary)")) == 0
  tab.click("Close")
  expect download(tab) == report

  show_board(tab)
  tab.click("Choose a lawyer for Sala 4, 11:30")
  tap(tab, "Hand to Bruno")
  tab.click("Close")
  expect cards(tab).is_empty() and tab.texts(css(".all-clear")) == ["Every case has a lawyer."]
}

fn is_forecast(tab: BrowserTab) -> Bool {
  cards(tab) == ["Uncovered", "Sala 4 · ~11:30", "Gil × Luz", "Bruno"]
    and in_room(tab, "Sala 2", "footer > span") == ["Ours at ~09:30, next up", "Ana"]
}

test "a day to come is forecast, a date that has passed isn't, and Undo brings the forecast back" {
  tab = open_at(2, "08:50")
  paste(tab, five_cases)
  move_to(tab, 3)
  expect is_forecast(tab)
  move_to(tab, 1)
  expect cards(tab) == ["Uncovered", "Sala 4 · listed 11:30", "Gil × Luz"]
  expect in_room(tab, "Sala 2", "footer > span") == ["Ours listed for 09:30", "Ana"]
  tab.click("Undo")
  expect is_forecast(tab)
}

test "a board that's left open is forecast until midnight, and no longer" {
  tab = open_at(2, "23:58")
  paste(tab, five_cases)
  wait_until(2, "23:59")
  expect in_room(tab, "Sala 2", ".delay") == ["14 h 29 behind"]
  wait_until(3, "00:00")
  expect in_room(tab, "Sala 2", ".delay").is_empty() and summary(tab) == "1 uncovered"
}
