// Answering for a case that On now has passed over.
import test_tabs { BrowserTab, css }
import ../pages { in_room, show_board, tap }
import ../real_days {
  bar, download, pass_over_marta, reopen_at, stages_in, tap_in_list, wait_until,
}

with test_tabs

const martas = "Marta Souza × Banco Aurora"

fn warnings(tab: BrowserTab) -> List<Text> {
  tab.texts(css(".problem[aria-label^='Sala 1, 09:45'] .flag"))
}

fn answer_heard(tab: BrowserTab, ended: Str, lawyer: Str) {
  for (field, text) in [
    ("Outcome", "No agreement"),
    ("Began", "09:40"),
    ("Ended", ended),
    ("Attended by", lawyer),
  ] {
    tab.type(field, text)
  }

  tab.click("Save the hearing")
}

test "It was skipped leaves an ordinary skipped case in the same place, with its other alert" {
  set_time_limit(120s)
  tab = pass_over_marta()
  tab.click("Where Ana is")
  tab.click("Has left for the day")
  expect warnings(tab) == ["Passed over", "Uncovered"]
  tap(tab, "It was skipped")
  expect warnings(tab) == ["Uncovered"]
  expect stages_in(tab, "Sala 1")[3] == "Skipped, expected back ~10:59"
  expect download(tab).contains(`;"Uncovered";"Skipped, pending";`)
  tab.click(martas)
  expect not tab.is_visible("It was heard") and not tab.is_visible("It was skipped")
}

test "It was heard is refused as a correction is, works while the room is busy, and can be undone" {
  set_time_limit(120s)
  tab = pass_over_marta()
  bar(tab, "Bruno", "Aurora")
  tab.click("It was heard")
  expect tab.is_disabled("Save the hearing") and tab.value("Attended by") == ""
  for (ended, lawyer, reason) in [
    ("09:48", "Bruno", "That lawyer is barred from representing this client."),
    ("10:01", "Nobody", "That time is still to come."),
    ("", "Nobody", "Give each time as 09:30."),
  ] {
    answer_heard(tab, ended, lawyer)
    expect tab.is_visible(reason)
  }

  answer_heard(tab, "09:48", "Nobody")
  tab.click("Close")
  expect warnings(tab).is_empty()
  expect stages_in(tab, "Sala 1")[3..5] == ["No agreement, 09:40–09:48", "In session since 09:48"]
  expect download(tab).contains(`;"09:40–09:48";"Nobody attended";"No agreement";`)
  expect tab.is_visible("Check whether a default (revelia) was entered")

  tab.click("Undo")
  expect download(tab).contains(`;"Ana (assigned)";"Passed over, pending";`)
  show_board(tab)
  expect warnings(tab) == ["Passed over"]
}

test "either answer can be given from the report the next morning" {
  set_time_limit(120s)
  tab = reopen_at(pass_over_marta(), 2, "08:00")
  expect warnings(tab).has("Passed over")
  tab.click("Report")
  tab.click(martas)
  (answer, row) = each(
    ("It was heard", `;"09:40–09:48";"Ana";"No agreement";`),
    ("It was skipped", `;"Ana (assigned)";"Skipped, pending";`),
  )
  tab.click(answer)
  if answer == "It was heard" { answer_heard(tab, "09:48", "Ana") }
  tab.click("Close")
  expect download(tab).contains(row)
}

test "neither answer is seeing the room" {
  tab = pass_over_marta()
  tab.click("Watching Sala 1")
  wait_until(1, "10:05")
  answer = each("It was heard", "It was skipped")
  tab.click(answer)
  if answer == "It was heard" {
    answer_heard(tab, "09:48", "Ana")
    tab.click("Close")
  }

  expect not warnings(tab).has("Passed over")
    and in_room(tab, "Sala 1", ".seen") == ["Last seen at 10:00"]
}

test "the warning goes once the case is called or skipped" {
  tab = pass_over_marta()
  tap(tab, "Finished in Sala 1")
  expect warnings(tab).has("Passed over")
  tap_in_list(tab, "Sala 1", each("Begin 09:45", "Skip 09:45"))
  expect not warnings(tab).has("Passed over")
}
