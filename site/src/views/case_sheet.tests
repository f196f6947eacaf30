import test_tabs { css, open_tab }
import ../pages { in_room, open_day, tap }
import ../rules/office { add_case, ana, at, bruno, carla, empty_day, room_1, room_2, upstairs }

with test_tabs

test "a barred lawyer and one in a hearing can't be chosen, even by hand" {
  var day = empty_day()
  _ = add_case(edit day, room_1, "10:00", none, client: "Voa Sabiá")
  day.call(add_case(edit day, room_2, "9:00", ana), at("9:00"))
  day.set_bars(bruno, ["Voa Sabiá"])
  tab = open_day(day, "9:00")
  tab.click("Choose a lawyer for Room 1, 10:00")
  expect tab.texts(css(".reason")) == [
    "In a hearing.",
    "Barred from this client.",
    "Ready by 09:08: 3 min to walk, 5 min to read.",
  ]
  expect tab.texts(css(".choices button")) == ["Hand to Carla"]
  tap(tab, css(".choices button"))
  expect tab.texts(css(".facts dd")) == ["Room 1 at 10:00", "Expected ~10:00", "Carla"]
}

test "a lawyer who would be late is marked, and knowing the file saves the reading time" {
  var day = empty_day()
  _ = add_case(edit day, room_1, "9:05", ana, client: "Voa Sabiá")
  _ = add_case(edit day, upstairs, "9:20", carla)
  tab = open_day(day, "9:00")
  tab.click("Maria × Voa Sabiá")
  expect tab.texts(css(".reason"))
    == ["Has this case.", "Would be 3 min late.", "Collides with Room 3 at ~09:20."]
  tab.click("Bruno has read the file")
  expect tab.texts(css(".reason"))[1] == "Ready by 09:03: 3 min to walk, knows the file."
}

test "a lawyer is sent into a hearing that began uncovered, and then stays" {
  var day = empty_day()
  day.call(add_case(edit day, room_1, "9:00", none), at("9:00"))
  tab = open_day(day, "9:01")
  expect tab.texts(css(".why")) == ["It has begun, and none of our lawyers is in the room."]
  tab.click("Choose a lawyer for Room 1, 09:00")
  tap(tab, "Send Bruno")
  expect tab.is_visible("Bruno stays in this hearing until it ends.")
  expect tab.count(css(".choices")) == 0
  tab.press("escape")
  expect in_room(tab, "Room 1", ".state .who") == ["Bruno"]
}

test "an open sheet follows another tab that removes a lawyer, and then calls the case" {
  var day = empty_day()
  _ = add_case(edit day, room_1, "9:30", ana)
  tab = open_day(day, "9:00")
  other = open_tab("/")
  tab.click("Maria × Banco Aurora")
  other.click("Setup")
  other.click("Remove Ana")
  expect tab.texts(css(".facts .flag")) == ["Uncovered"]
  expect tab.texts(css(".choices button")) == ["Hand to Bruno", "Hand to Carla"]

  tap(tab, "Hand to Carla")
  other.click(css("[role=tab]", showing: "Board"))
  tap(other, "Begin in Room 1")
  expect tab.is_visible("Carla stays in this hearing until it ends.")
}
