import test_tabs { BrowserTab, css }
import ../pages { in_room, tap }
import ../real_days { begin_anas_day, download, reopen_at, show_board, wait_until }

with test_tabs

const first = "Marta Souza × Banco Aurora"
const second = "João Lima × Voa Sabiá"
const check_default = "Check whether a default (revelia) was entered"

fn open_form(tab: BrowserTab, case: Str) {
  tab.click("Report")
  tab.click(case)
  tab.click("Correct its times or attendance")
}

fn correct(tab: BrowserTab, case: Str, entries: [(Str, Str)]) {
  open_form(tab, case)
  for (field, text) in entries { tab.type(field, text) }
  tab.click("Save the correction")
  tab.click("Close")
}

// Each row's attendance, and its times if it has ended.
fn record(tab: BrowserTab) -> List<Text> {
  tab.click("Report")
  tab.texts(css("td:nth-child(4) > div > *")).filter(text => not text.is_empty())
}

fn has_task(tab: BrowserTab, task: Str) -> Bool { tab.texts(css(".tasks span")).has(task) }

test "a lawyer who couldn't have got there is taken off the record, and one Undo puts her back" {
  tab = begin_anas_day()
  wait_until(1, "09:10")
  tap(tab, "Settled in Sala 1")
  tap(tab, "Begin in Sala 2")
  wait_until(1, "09:13")
  tab.click("Finished in Sala 2")
  tap(tab, "No agreement")
  tab.reload()

  correct(tab, second, [("Attended by", "Nobody")])
  expect record(tab) == ["Ana", "09:00–09:10", "Nobody attended", "09:10–09:13"]
  expect download(tab).contains(`;"09:10–09:13";"Nobody attended";"No agreement";`)
  expect has_task(tab, check_default) and tab.texts(css(".figures dd"))[1] == "1 of 2"

  tab.click("Undo")
  expect record(tab) == ["Ana", "09:00–09:10", "Ana", "09:10–09:13"]
  expect not has_task(tab, check_default)
}

test "after a late tap, a lawyer is named for a hearing once the one before it has been corrected" {
  set_time_limit(120s)
  tab = begin_anas_day()
  wait_until(1, "09:10")
  tap(tab, "Begin in Sala 2")
  wait_until(1, "09:20")
  for room in ["Sala 1", "Sala 2"] { tap(tab, "Settled in {room}") }
  wait_until(1, "09:25")
  expect in_room(tab, "Sala 1", ".pace") == ["Ground floor · 18 min a case (1 timed)"]

  for (case, entry, reason) in [
    (second, ("Attended by", "Ana"), "That lawyer was in another hearing at the time."),
    (first, ("Ended", "08:59"), "A hearing can’t end before it began."),
    (first, ("Ended", "09:26"), "That time is still to come."),
  ] {
    correct(tab, case, [entry])
    expect tab.is_visible(reason)
    expect record(tab) == ["Ana", "09:00–09:20", "Nobody attended", "09:10–09:20"]
  }

  correct(tab, first, [("Ended", "09:10")])
  show_board(tab)
  expect in_room(tab, "Sala 1", ".pace") == ["Ground floor · 13 min a case (1 timed)"]

  correct(tab, second, [("Attended by", "Ana")])
  expect record(tab) == ["Ana", "09:00–09:10", "Ana", "09:10–09:20"]
  expect not has_task(tab, check_default)

  for arrival in ["09:19", "09:21"] {
    correct(tab, second, [("Arrived", arrival)])
    expect record(tab)[2..] == ["Ana (from 09:19)", "09:10–09:20"]
  }

  expect tab.is_visible("A lawyer’s arrival has to be between the hearing’s start and its end.")
}

test "a hearing that was left open overnight is corrected the next morning" {
  tab = reopen_at(begin_anas_day(), 2, "08:00")
  tap(tab, "Settled in Sala 1")
  expect record(tab)[..2] == ["Ana", "09:00–23:59"]
  correct(tab, first, [("Ended", "09:14")])
  if each(false, true) { tab.reload() }
  expect record(tab)[..2] == ["Ana", "09:00–09:14"]
}
