import test_tabs { css, open_tab }
import ../pages { in_room, open_setup, show_board, summary }
import ../real_days { open_at, paste, preview, saved_own_day }

with test_tabs

const list = "Sala 1\t9h00\nSala 1\t9h15\tVoa Sabiá\tMaria\t12\tAna\nSala 2\t9h15\tLuz do Vale\tRui"

test "a real day is set up from a pasted list, which can't be added twice" {
  tab = open_tab("/")
  tab.click("Use my own day")
  expect tab.is_visible("Paste a list")
  expect preview(tab, list)
    == ["This adds 2 of our cases and 1 of other firms’.", "Ana joins the team, with no bars yet."]
  tab.click("Add to the day")
  expect tab.texts(css("td .who, td .flag")) == ["Ana", "Uncovered"]

  tab.click("Paste a list")
  tab.add_file("list.csv", "text/csv", list.bytes)
  tab.type("Open a CSV file", "list.csv")
  expect tab.has_text(css(".summary"), "It leaves out 3") and tab.is_disabled("Add to the day")
}

test "a list with a mistake adds nothing, and is still there when the dialog is reopened" {
  tab = open_setup()
  preview(tab, "Room 1,9:00\nRoom 1,25:00")
  expect tab.is_visible("Row 2: “25:00” isn’t a time such as 09:30.")
    and tab.is_disabled("Add to the day")
  tab.press("escape")
  tab.click("Paste a list")
  expect tab.value("The list") == "Room 1,9:00\nRoom 1,25:00"
}

test "a case is added by hand once its form is complete" {
  tab = open_setup()
  tab.click("Add a case")
  tab.click("Save")
  expect tab.is_visible("Give the time as 09:30.")
  tab.type("Listed for", "11h")
  tab.click("Save")
  expect tab.is_visible("Name our client, so that bars can be checked.")
  tab.type("Our client", "Conecta")
  tab.type(css("dialog select"), "Room 2")
  tab.click("Save")
  show_board(tab)
  expect in_room(tab, "Room 2", "footer > span") == ["Ours at ~11:00, next up", "Uncovered"]
}

test "a corrected case keeps its lawyer, and a removed one goes" {
  tab = open_setup()
  tab.click("Correct Room 1, 10:00")
  expect tab.value("Our client") == "Banco Aurora"
  tab.type("Listed for", "10:30")
  tab.click("Save")
  expect tab.texts(css("td .who")) == ["Ana"]
  tab.click("Correct Room 1, 10:30")
  tab.click("Remove")
  expect tab.count(css("td")) == 0
}

const courts_list = "Sala 1;09:00\nSala 1;09:15\nSala 1;09:30"
const our_list = "Sala 1;09:15;Banco Aurora;Marta Souza;0801;Ana"

test "a hearing that's on both the court's list and ours is listed once, whichever comes first" {
  set_time_limit(120s)
  lists = each([courts_list, our_list], [our_list, courts_list])
  tab = open_at(1, "09:00")
  for rows in lists { paste(tab, rows) }
  expect in_room(tab, "Sala 1", ".pip").size == 3
  expect in_room(tab, "Sala 1", "footer > span") == ["Ours at ~09:16, after 1", "Ana"]

  for rows in lists {
    expect preview(tab, rows)[0].starts_with("This adds 0 of our cases and 0 of other firms’.")
    expect tab.is_disabled("Add to the day")
    tab.click("Cancel")
  }
}

test "two rows of one paste are two cases, and a later lawyer or floor is only pointed out" {
  rows = "Sala 1;09:15\nSala 1;09:15;Banco Aurora;Marta Souza;0801"
  tab = open_at(1, "09:00")
  paste(tab, "{rows};Ana;1")
  expect in_room(tab, "Sala 1", ".pip").size == 2
  expect preview(tab, "{rows};Bruno;3") == [
    "This adds 0 of our cases and 0 of other firms’. It leaves out 2 that the day already has.",
    "Sala 1 stays on floor 1, though the list gives floor 3.",
    "The case at Sala 1, 09:15 stays with Ana, though the list gives Bruno.",
  ]

  expect tab.is_disabled("Add to the day")
}

const unassigned = """
  Sala 1;10:00;Voa;João;1;A definir
  Sala 2;11:00;Luz;Rui;2;?
  Sala 3;12:00;Luz;Eva;3;(a confirmar)
  Sala 4;13:00;Luz;Gil;4;Ana
  """

test "a cell that says nobody is assigned yet leaves its case uncovered, and adds no lawyer" {
  tab = open_at(2, "08:50")
  expect paste(tab, unassigned) == ["Ana joins the team, with no bars yet."]
  expect summary(tab) == "0 clashes · 3 uncovered"
  expect tab.texts(css(".is-uncovered .primary")) == ["Hand to Ana", "Hand to Ana", "Hand to Ana"]

  expect paste(tab, "Sala 5;14:00;Luz;Ivo;5;Estagiário")
    == ["Estagiário joins the team, with no bars yet."]
  expect saved_own_day(tab).lawyers.values().map(lawyer => lawyer.name) == ["Ana", "Estagiário"]
}

const two_anas = """
  Sala 1;10:00;Voa;João;1;Ana Souza
  Sala 2;11:00;Luz;Rui;2;Ana Lima
  Sala 3;12:00;Luz;Eva;3;Bruno Reis
  """

test "a first name stands for a lawyer only if nobody shares it, on the timeline and in a paste" {
  tab = open_at(1, "09:00")
  paste(tab, two_anas)
  expect tab.texts(css(".lane .who")) == ["Ana Souza", "Ana Lima", "Bruno"]

  expect paste(tab, "Sala 3;13:00;Luz;Gil;4;Ana\nSala 3;14:00;Luz;Ivo;5;bruno") == [
    "Sala 3, 13:00 is left uncovered, since “Ana” may be Ana Souza or Ana Lima. Spell the name as the team has it, or first add them to the team.",
  ]

  day = saved_own_day(tab)
  expect day.lawyers.size == 3
  expect day.hearings.values()[3..].map(case => case.lawyer.map(id => day.lawyers[id].name))
    == [none, some("Bruno Reis")]
}

test "a list is refused if it lacks a room or a Client column, or has a floor that can't be" {
  (rows, reason) = each(
    ("Sala 1;10:00\n;10:15;Voa", "Row 2: the room is missing."),
    ("Sala 1;10:00;Voa;João;1;Ana;100", "Row 1: “100” isn’t a floor’s number."),
    (
      "Sala;Hora;Empresa\nSala 1;10:00;Voa",
      "There’s no Client column, which is how our cases are told from the rest.",
    ),
  )

  tab = open_at(1, "09:00")
  expect preview(tab, rows).is_empty()
  expect tab.texts(css("dialog .alert")) == [reason] and tab.is_disabled("Add to the day")
}

test "a pasted room can be on floor -9" {
  tab = open_at(1, "09:00")
  paste(tab, "Sala 1;10:00;Voa;João;1;Ana;-9")
  expect in_room(tab, "Sala 1", ".pace") == ["Floor -9 · 15 min a case (a guess)"]
}
