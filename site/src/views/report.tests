import test_tabs { BrowserTab, css, in_row, open_tab }
import ../pages { open_day }
import ../rules/office { day_to_report, empty_day }

with test_tabs

fn open_report() -> BrowserTab {
  tab = open_day(day_to_report(), "10:00")
  tab.click("Report")
  tab
}

fn figures(tab: BrowserTab) -> List<Text> { tab.texts(css(".figures dd")) }

test "the report adds up the day, and lists what has to be done for each case" {
  tab = open_report()
  expect tab.texts(css(".standing")) == ["1 case is still open."]
  expect figures(tab) == ["3 of 4", "2 of 3", "R$ 1.500,50 1 amount not entered", "0 of 7"]
  expect tab.texts(css("[aria-label=Outcomes] b")) == ["2", "0", "0", "1"]
  expect tab.texts(css("[aria-label='Hearings attended'] b")) == ["2", "0", "0"]
  expect tab.texts(css("td > div > span")) == [
    "Ana", "Settled", "Nobody attended", "Adjourned", "Ana (from 09:34)", "Settled",
    "Bruno (assigned)", "Skipped, pending",
  ]
  expect tab.texts(css(".tasks span")) == [
    "Send the agreement to the client",
    "Calendar the payment date",
    "Check whether a default (revelia) was entered",
    "Calendar the new date and tell the client",
    "Send the agreement to the client",
    "Calendar the payment date",
    "Ask the clerk when it will be heard",
  ]
}

test "a task that is ticked is counted, and is in the download" {
  tab = open_report()
  tab.click("Calendar the new date and tell the client")
  expect figures(tab)[3] == "1 of 7"
  tab.click("Download CSV")
  expect tab.downloads()[0].text().contains("Calendar the new date and tell the client (done)")
}

test "an amount and a note are kept even if the sheet is closed while they're being typed" {
  tab = open_report()
  tab.click("Maria × Conecta")
  tab.type("Amount agreed", "two thousand")
  expect tab.has_text(css("dialog"), "That isn’t an amount")
  tab.type("Amount agreed", "2.000")
  tab.type("Note", "Pay in 15 days")
  tab.press("escape")
  expect figures(tab)[2] == "R$ 3.500,50" and tab.texts(css(".note")) == ["Pay in 15 days"]
}

test "Undo brings back a note that was typed over" {
  tab = open_report()
  for note in ["Pay in 15 days", "x"] {
    tab.click("Maria × Conecta")
    tab.type("Note", note)
    tab.press("escape")
  }

  tab.click("Undo")
  expect tab.texts(css(".note")) == ["Pay in 15 days"]
}

test "one digit too many after the comma doesn't make an amount a thousand times as large" {
  tab = open_report()
  tab.click("Maria × Conecta")
  tab.type("Amount agreed", "2.000,000")
  expect tab.has_text(css("dialog"), "That isn’t an amount")
  tab.press("escape")
  expect figures(tab)[2] == "R$ 1.500,50 1 amount not entered"
}

test "correcting an outcome changes the tasks and the total" {
  tab = open_report()
  tab.click("Maria × Voa Sabiá")
  expect tab.value("Amount agreed") == "R$ 1.500,50"
  tab.type(css("dialog select"), "claimant_absent")
  expect tab.texts(css("dialog .tasks span")) == ["Check that the case was dismissed"]
  tab.click("Close")
  expect figures(tab)[2] == "R$ 0,00 1 amount not entered"
}

test "the practice day ends with all forty cases in the report" {
  tab = open_tab("/")
  tab.click("Skip to the end")
  tab.click("See the report")
  expect figures(tab)[..2] == ["40 of 40", "40 of 40"]
  expect tab.count(css(".tasks")) == 40
}

test "an empty day has an empty report" {
  tab = open_day(empty_day(), "9:00")
  tab.click("Report")
  expect tab.is_visible("None of our cases is listed yet.")
}
