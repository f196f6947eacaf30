// Adding, renaming and removing rooms under Setup.
import test_tabs { BrowserTab, css }
import ../pages { enter, in_room, open_setup, show_board, summary }
import ../real_days { open_at, paste, saved_own_day }

with test_tabs

test "a room can be renamed and moved, but not removed while it has cases" {
  tab = open_setup()
  enter(tab, "Name of Room 1", "Sala A")
  enter(tab, "Floor of Sala A", "0")
  tab.click("Remove Sala A")
  expect tab.is_visible("That room still has cases on its list.")
  tab.click("Remove Room 2")
  show_board(tab)
  expect tab.texts(css(".room h3")) == ["Sala A", "Room 3"]
  expect in_room(tab, "Sala A", ".pace") == ["Ground floor · 15 min a case (a guess)"]
}

fn room_names(tab: BrowserTab) -> List<Text> {
  saved_own_day(tab).rooms.values().map(room => room.name)
}

test "rooms whose digits are grouped differently are two rooms, pasted, added or renamed" {
  tab = open_at(2, "08:50")
  paste(tab, "Sala 1.11;10:00;Voa;João;1;Ana;1\nSala 11.1;10:00;Luz;Rui;2;Ana;11")
  expect tab.texts(css(".room h3")) == ["Sala 1.11", "Sala 11.1"]
  expect tab.texts(css(".pace")).map(text => text.cut_text(" ·").0) == ["Floor 1", "Floor 11"]
  expect summary(tab) == "1 clash · 0 uncovered"
  expect tab.texts(css(".problem :is(h3, .why)"))
    == ["Rui × Luz", "Ana has Sala 1.11 until ~10:15, and would be 36 min late."]

  paste(tab, "sala 1-11;11:00\nSala 111;11:00")
  expect room_names(tab).map(room => in_room(tab, room, ".pip").size) == [2, 1, 1]

  tab.click("Setup")
  for name in ["Sala 1.1.1", "SALA11 1"] { enter(tab, "New room", name) }
  expect tab.is_visible("There’s already one named SALA11 1.")
  expect room_names(tab) == ["Sala 1.11", "Sala 11.1", "Sala 111", "Sala 1.1.1"]

  enter(tab, "Name of Sala 1.1.1", "Sala 11.11")
  enter(tab, "Name of Sala 111", "Sala 1111")
  enter(tab, "Name of Sala 1111", "sala 1/11")
  expect room_names(tab) == ["Sala 1.11", "Sala 11.1", "Sala 1111", "Sala 11.11"]
}
