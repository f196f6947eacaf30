import test_tabs { BrowserTab, css, open_tab }
import ../pages { in_room, open_day, saved_day, show_board, tap }
import ../real_days { bar, begin_anas_day, download, reopen_at, wait_until }
import ../rules/day { Day }
import ../rules/office { add_case, ana, at, bruno, carla, empty_day, room_1, room_2 }
import ../rules/report { rows }

with test_tabs

const first = "Marta Souza × Banco Aurora"
const second = "João Lima × Voa Sabiá"
const check_default = "Check whether a default (revelia) was entered"

fn open_form(tab: BrowserTab, case: Str) {
  tab.click("Report")
  tab.click(case)
  tab.click("Correct its times or attendance")
}

fn correct(tab: BrowserTab, case: Str, entries: [(Str, Str)]) {
  open_form(tab, case)
  for (field, text) in entries { tab.type(field, text) }
  tab.click("Save the correction")
  tab.click("Close")
}

// Each row's attendance, and its times if it has ended.
fn record(tab: BrowserTab) -> List<Text> {
  tab.click("Report")
  tab.texts(css("td:nth-child(4) > div > *")).filter(text => not text.is_empty())
}

fn has_task(tab: BrowserTab, task: Str) -> Bool { tab.texts(css(".tasks span")).has(task) }

test "a lawyer who couldn't have got there is taken off the record, and one Undo puts her back" {
  set_time_limit(120s)
  tab = begin_anas_day()
  wait_until(1, "09:10")
  tap(tab, "Settled in Sala 1")
  tap(tab, "Begin in Sala 2")
  wait_until(1, "09:13")
  tab.click("Finished in Sala 2")
  tap(tab, "No agreement")
  tab.reload()

  correct(tab, second, [("Attended by", "Nobody")])
  expect record(tab) == ["Ana", "09:00–09:10", "Nobody attended", "09:10–09:13"]
  expect download(tab).contains(`;"09:10–09:13";"Nobody attended";"No agreement";`)
  expect has_task(tab, check_default) and tab.texts(css(".figures dd"))[1] == "1 of 2"

  tab.click("Undo")
  expect record(tab) == ["Ana", "09:00–09:10", "Ana", "09:10–09:13"]
  expect not has_task(tab, check_default)
}

test "after a late tap, a lawyer is named for a hearing once the one before it has been corrected" {
  set_time_limit(120s)
  tab = begin_anas_day()
  wait_until(1, "09:10")
  tap(tab, "Begin in Sala 2")
  wait_until(1, "09:20")
  for room in ["Sala 1", "Sala 2"] { tap(tab, "Settled in {room}") }
  wait_until(1, "09:25")
  expect in_room(tab, "Sala 1", ".pace") == ["Ground floor · 18 min a case (1 timed)"]

  for (case, entry, reason) in [
    (second, ("Attended by", "Ana"), "That lawyer was in another hearing at the time."),
    (first, ("Ended", "08:59"), "A hearing can’t end before it began."),
    (first, ("Ended", "09:26"), "That time is still to come."),
  ] {
    correct(tab, case, [entry])
    expect tab.is_visible(reason)
    expect record(tab) == ["Ana", "09:00–09:20", "Nobody attended", "09:10–09:20"]
  }

  correct(tab, first, [("Ended", "09:10")])
  show_board(tab)
  expect in_room(tab, "Sala 1", ".pace") == ["Ground floor · 13 min a case (1 timed)"]

  correct(tab, second, [("Attended by", "Ana")])
  expect record(tab) == ["Ana", "09:00–09:10", "Ana", "09:10–09:20"]
  expect not has_task(tab, check_default)

  for arrival in ["09:19", "09:21"] {
    correct(tab, second, [("Arrived", arrival)])
    expect record(tab)[2..] == ["Ana (from 09:19)", "09:10–09:20"]
  }

  expect tab.is_visible("A lawyer’s arrival has to be between the hearing’s start and its end.")
}

test "a hearing that was left open overnight is corrected the next morning" {
  set_time_limit(120s)
  tab = reopen_at(begin_anas_day(), 2, "08:00")
  tap(tab, "Settled in Sala 1")
  expect record(tab)[..2] == ["Ana", "09:00–23:59"]
  correct(tab, first, [("Ended", "09:14")])
  if each(false, true) { tab.reload() }
  expect record(tab)[..2] == ["Ana", "09:00–09:14"]
}

test "a lawyer who is barred in mid-hearing stays, with a warning and then a task" {
  set_time_limit(120s)
  tab = begin_anas_day()
  wait_until(1, "09:05")
  bar(tab, "Ana", "Banco Aurora")
  warning = ".problem[aria-label='Sala 1, 09:00']"
  expect in_room(tab, "Sala 1", ".state .who") == ["Ana"]
  expect tab.texts(css("{warning} .why")) == ["Ana is barred from representing this client."]
  expect tab.count(css("{warning} button, {warning} .advice")) == 0

  tap(tab, "Settled in Sala 1")
  expect tab.count(css(warning)) == 0
  correct(tab, first, [("Ended", "09:04")])
  expect record(tab)[..2] == ["Ana", "09:00–09:04"]
  expect tab.texts(css(".tasks span")) == [
    "Send the agreement to the client",
    "Calendar the payment date",
    "Review the attendance of a barred lawyer",
    "Ask the clerk when it will be heard",
  ]
}

// Room 1 heard a case from 09:05 to 09:20, which Ana joined at this time, if at all. Since then
// Bruno has left, and Carla has gone into a hearing.
fn day_after_a_hearing(joined: Str?) -> Day {
  var day = empty_day()
  case = add_case(edit day, room_1, "9:00", none)
  day.call(case, at("9:05"))
  if joined is some(time) { day.hand_over(case, ana, at(time)) }
  day.end(case, :no_deal, at("9:20"))
  day.set_presence(bruno, :gone)
  day.call(add_case(edit day, room_2, "9:25", carla), at("9:25"))
  day
}

fn open_first_form(tab: BrowserTab) {
  tab.click("Room 1, 09:05–09:20, heard")
  tab.click("Correct its times or attendance")
}

test "whatever was tapped, the record can be made to say what happened" {
  set_time_limit(120s)
  joined = each(none, some("9:05"), some("9:10"))
  who = each("Nobody", "Ana", "Bruno", "Carla")
  (began, arrived) = each(("09:00", ""), ("09:08", ""), ("09:00", "09:05"))

  tab = open_day(day_after_a_hearing(joined), "9:30")
  open_first_form(tab)
  tab.type("Began", began)
  tab.type("Ended", "09:25")
  tab.type("Attended by", who)
  if who != "Nobody" and not arrived.is_empty() { tab.type("Arrived", arrived) }
  tab.click("Save the correction")

  // Only a lawyer who was already on record as late stays late without being asked.
  row = rows(saved_day(tab))[0]
  expect row.heard == "{began}–09:25" and row.outcome == "No agreement"
  expect row.attendance == match (who, arrived) {
    ("Nobody", _) => "Nobody attended"
    ("Ana", "") if joined == "9:10" => "Ana (from 09:10)"
    (_, "") => "{who}"
    else => "{who} (from {arrived})"
  }
}

test "the form says which hearing is in the way, and which times it can't read" {
  tab = open_day(day_after_a_hearing(none), "9:30")
  open_first_form(tab)
  expect tab.is_disabled("Save the correction")
  tab.type("Attended by", "Carla")
  tab.type("Ended", "9h26")
  expect tab.texts(css(".correction .alert"))
    == ["They’re on record in Room 2 at that time (In session since 09:25)."]

  tab.type(each("Began", "Ended", "Arrived"), "soon")
  tab.click("Save the correction")
  expect tab.texts(css(".correction .alert")) == ["Give each time as 09:30."]
  expect tab.is_disabled("Undo")
}

test "a barred lawyer is refused, and what was typed is still there to be mended" {
  var day = day_after_a_hearing(none)
  day.set_bars(bruno, ["Aurora"])
  tab = open_day(day, "9:30")
  open_first_form(tab)
  tab.type("Attended by", "Bruno")
  tab.type("Arrived", "09:07")
  tab.click("Save the correction")
  expect tab.is_visible("That lawyer is barred from representing this client.")
  tab.type("Attended by", "Ana")
  tab.click("Save the correction")
  expect rows(saved_day(tab))[0].attendance == "Ana (from 09:07)"
}

test "two tabs that correct different fields of one case keep each other's work" {
  tab = open_day(day_after_a_hearing("9:05"), "9:30")
  other = open_tab("/")
  for each_tab in [tab, other] { open_first_form(each_tab) }
  tab.type("Ended", "09:15")
  other.type("Attended by", "Bruno")
  other.click("Save the correction")
  tab.click("Save the correction")
  row = rows(saved_day(tab))[0]
  expect row.attendance == "Bruno" and row.heard == "09:05–09:15"
  expect other.value("Ended") == "09:15"
}
