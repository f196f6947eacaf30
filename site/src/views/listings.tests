import test_tabs { BrowserTab, css, open_tab }
import ../pages { in_room, open_day }
import ../rules/office { add_case, ana, empty_day, room_1 }

with test_tabs

const list = "Sala 1\t9h00\nSala 1\t9h15\tVoa Sabiá\tMaria\t12\tAna\nSala 2\t9h15\tLuz do Vale\tRui"

fn open_setup() -> BrowserTab {
  var day = empty_day()
  _ = add_case(edit day, room_1, "10:00", ana)
  tab = open_day(day, "9:00")
  tab.click("Setup")
  tab
}

test "a real day is set up from a pasted list, which can't be added twice" {
  tab = open_tab("/")
  tab.click("Use my own day")
  tab.click("Paste a list")
  tab.type("The list", list)
  expect tab.texts(css(".summary p, .summary li"))
    == ["This adds 2 of our cases and 1 of other firms’.", "Ana joins the team, with no bars yet."]
  tab.click("Add to the day")
  expect tab.texts(css("td .who, td .flag")) == ["Ana", "Uncovered"]

  tab.click("Paste a list")
  tab.add_file("list.csv", "text/csv", list.bytes)
  tab.type("Open a CSV file", "list.csv")
  expect tab.has_text(css(".summary"), "It leaves out 3") and tab.is_disabled("Add to the day")
}

test "a list with a mistake adds nothing, and is still there when the dialog is reopened" {
  tab = open_setup()
  tab.click("Paste a list")
  tab.type("The list", "Room 1,9:00\nRoom 1,25:00")
  expect tab.is_visible("Row 2: “25:00” isn’t a time such as 09:30.")
    and tab.is_disabled("Add to the day")
  tab.press("escape")
  tab.click("Paste a list")
  expect tab.value("The list") == "Room 1,9:00\nRoom 1,25:00"
}

test "a case is added by hand once its form is complete" {
  tab = open_setup()
  tab.click("Add a case")
  tab.click("Save")
  expect tab.is_visible("Give the time as 09:30.")
  tab.type("Listed for", "11h")
  tab.click("Save")
  expect tab.is_visible("Name our client, so that bars can be checked.")
  tab.type("Our client", "Conecta")
  tab.type(css("dialog select"), "Room 2")
  tab.click("Save")
  tab.click(css("[role=tab]:first-child"))
  expect in_room(tab, "Room 2", "footer > span") == ["Ours at ~11:00, next up", "Uncovered"]
}

test "a corrected case keeps its lawyer, and a removed one goes" {
  tab = open_setup()
  tab.click("Correct Room 1, 10:00")
  expect tab.value("Our client") == "Banco Aurora"
  tab.type("Listed for", "10:30")
  tab.click("Save")
  expect tab.texts(css("td .who")) == ["Ana"]
  tab.click("Correct Room 1, 10:30")
  tab.click("Remove")
  expect tab.count(css("td")) == 0
}
