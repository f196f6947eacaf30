import json
import test_tabs { BrowserTab, open_tab }
import ../pages { open_day, saved_day }
import ../rules/office { day_to_report }

with test_tabs

type Entry = note | amount | task

fn open_settled_case(tab: BrowserTab) { tab.click("Room 1, 09:30–09:50, heard") }

test "each entry in a case's sheet is one step for Undo, whatever came before it" {
  set_time_limit(120s)
  tab = open_day(day_to_report(), "10:00")
  var before = List<Text>()
  open_settled_case(tab)
  for i, entry in [each(Entry.all), each(Entry.all)] {
    if i > 0 and each(false, true) {
      tab.press("escape")
      open_settled_case(tab)
    }

    tab.focus("Close")
    before.push(json.encode(saved_day(tab)))
    match entry {
      :note => for text in ["a", "a{i}"] { tab.type("Note", text) }
      :amount => for text in ["1", "1{i}"] { tab.type("Amount agreed", text) }
      :task => tab.click("Calendar the payment date")
    }
  }

  tab.press("escape")
  for day in reverse before {
    tab.click("Undo")
    expect json.encode(saved_day(tab)) == day
  }
}

test "each field of an open sheet follows what another tab enters" {
  (field, first, second) = each(("Amount agreed", "10", "R$ 2.000,00"), ("Note", "a", "b"))
  tab = open_day(day_to_report(), "10:00")
  other = open_tab("/")
  open_settled_case(tab)
  open_settled_case(other)
  if each(false, true) { tab.type(field, first) }
  other.type(field, second)
  expect tab.value(field) == second
}
