import test_tabs { css, open_tab }
import ../pages { in_room, open_day, show_board, tap }
import ../real_days { open_at, paste }
import ../rules/office { add_case, ana, at, bruno, carla, empty_day, room_1, room_2, upstairs }

with test_tabs

test "a barred lawyer and one in a hearing can't be chosen, even by hand" {
  var day = empty_day()
  _ = add_case(edit day, room_1, "10:00", none, client: "Voa Sabiá")
  day.call(add_case(edit day, room_2, "9:00", ana), at("9:00"))
  day.set_bars(bruno, ["Voa Sabiá"])
  tab = open_day(day, "9:00")
  tab.click("Choose a lawyer for Room 1, 10:00")
  expect tab.texts(css(".reason")) == [
    "In a hearing.",
    "Barred from this client.",
    "Ready by 09:08: 3 min to walk, 5 min to read.",
  ]
  expect tab.texts(css(".choices button")) == ["Hand to Carla"]
  tap(tab, css(".choices button"))
  expect tab.texts(css(".facts dd")) == ["Room 1 at 10:00", "Expected ~10:00", "Carla"]
}

test "a lawyer who would be late is marked, and knowing the file saves the reading time" {
  var day = empty_day()
  _ = add_case(edit day, room_1, "9:05", ana, client: "Voa Sabiá")
  _ = add_case(edit day, upstairs, "9:20", carla)
  tab = open_day(day, "9:00")
  tab.click("Maria × Voa Sabiá")
  expect tab.texts(css(".reason"))
    == ["Has this case.", "Would be 3 min late.", "Collides with Room 3 at ~09:20."]
  tab.click("Bruno has read the file")
  expect tab.texts(css(".reason"))[1] == "Ready by 09:03: 3 min to walk, knows the file."
}

test "a lawyer is sent into a hearing that began uncovered, and then stays" {
  var day = empty_day()
  day.call(add_case(edit day, room_1, "9:00", none), at("9:00"))
  tab = open_day(day, "9:01")
  expect tab.texts(css(".why")) == ["It has begun, and none of our lawyers is in the room."]
  tab.click("Choose a lawyer for Room 1, 09:00")
  tap(tab, "Send Bruno")
  expect tab.is_visible("Bruno stays in this hearing until it ends.")
  expect tab.count(css(".choices")) == 0
  tab.press("escape")
  expect in_room(tab, "Room 1", ".state .who") == ["Bruno"]
}

test "an open sheet follows another tab that removes a lawyer, and then calls the case" {
  var day = empty_day()
  _ = add_case(edit day, room_1, "9:30", ana)
  tab = open_day(day, "9:00")
  other = open_tab("/")
  tab.click("Maria × Banco Aurora")
  other.click("Setup")
  other.click("Remove Ana")
  expect tab.texts(css(".facts .flag")) == ["Uncovered"]
  expect tab.texts(css(".choices button")) == ["Hand to Bruno", "Hand to Carla"]

  tap(tab, "Hand to Carla")
  show_board(other)
  tap(other, "Begin in Room 1")
  expect tab.is_visible("Carla stays in this hearing until it ends.")
}

const joao_uncovered = """
  Sala 1;09:00;Voa;João;1;;2
  Sala 2;11:00;Luz;Rui;2;Ana
  Sala 2;12:00;Luz;Eva;3;Bruno
  """

test "a lawyer who is away can't be sent into a hearing, and the one who is sent stays on the team" {
  set_time_limit(120s)
  tab = open_at(1, "09:00")
  paste(tab, joao_uncovered)
  tab.click("Where Bruno is")
  tab.click("Out for 30 min")
  tap(tab, "Begin in Sala 1")
  expect tab.texts(css(".problem[aria-label='Sala 1, 09:00'] :is(.when > span, .fallback)"))
    == ["Uncovered", "Sala 1 · being heard now", "Send whoever is nearest."]

  tab.click("João × Voa")
  expect tab.texts(css(".reason")) == ["Would join it late, after a 5 min walk.", "Away."]
  expect tab.texts(css(".choices button")) == ["Send Ana"]
  tap(tab, "Send Ana")
  tab.click("Close")

  tab.click("Report")
  expect tab.texts(css("td > div > span"))[..2] == ["Ana", "In session"]
  expect tab.texts(css(".tasks span"))[0] == "Record the outcome"
  tab.click("Setup")
  tab.click("Remove Ana")
  expect tab.is_visible("That lawyer has been in a hearing today, so the report needs them.")
  expect tab.count(css(".lawyer")) == 2
}
