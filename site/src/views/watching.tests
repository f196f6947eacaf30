import test_tabs { BrowserTab, css }
import ../pages { all_clear, enter, in_room, show_board, summary, tap }
import ../real_days {
  move_to, open_at, open_three_rooms, open_two_rooms, pass_over_marta, paste, reopen_at, stages_in,
  tap_in_list, wait_until,
}

with test_tabs

const look_in = "Look in on Sala 1"

fn begin_and_look_away() -> BrowserTab {
  tab = open_two_rooms()
  tap(tab, "Begin in Sala 1")
  tab.click("Watching Sala 1")
  tab
}

fn martas_stage(tab: BrowserTab) -> Text { stages_in(tab, "Sala 1")[3] }

fn known(tab: BrowserTab) -> List<Text> { in_room(tab, "Sala 1", ".unwatched p") }

test "a watched room that isn't tapped stands still" {
  first = open_two_rooms()
  tap(first, "Begin in Sala 1")
  tab = reopen_at(first, 1, "09:40")
  expect tab.is_checked("Watching Sala 1") and known(tab).is_empty()
  expect martas_stage(tab) == "Expected ~10:15" and summary(tab) == all_clear
}

test "an unwatched room is taken to get on, so its clash stays, and nothing is recorded" {
  set_time_limit(120s)
  tab = reopen_at(begin_and_look_away(), 1, "09:40")
  expect in_room(tab, "Sala 1", ".watching") == ["Not watching"]
  expect known(tab) == ["Last seen at 09:00", "Has probably reached the 09:30 case (a guess)"]
  expect martas_stage(tab) == "Expected ~09:48"
  expect tab.texts(css(".problem h3")) == ["João Lima × Voa Sabiá", look_in]
  expect tab.texts(css(".problem .why")) == [
    "Ana has Sala 1 until ~10:03, and would be 14 min late.",
    "Last seen at 09:00, and a case of ours is expected within 15 min.",
  ]
  expect tab.is_visible("Hand to Bruno") and tab.is_visible("Sala 1, 09:48–10:03, expected")

  later = reopen_at(tab, 1, "09:55")
  expect stages_in(later, "Sala 1")[3..]
    == ["Expected ~09:55", "Expected ~10:11", "Expected ~10:27"]
  expect known(later)[1] == "Has probably reached the 09:45 case (a guess)"
  later.click("Report")
  expect later.texts(css(".figures dd"))[0] == "0 of 3"
}

test "the reminder comes once our case is within 15 minutes, and leads to the room's list" {
  tab = reopen_at(begin_and_look_away(), 1, "09:32")
  expect not tab.is_visible(look_in)
  wait_until(1, "09:33")
  expect tab.is_visible(look_in)
  tab.click("Open the list for Sala 1")
  expect tab.count(css(".docket li")) == 6
}

test "a reminder takes the place of the all-clear, and only on the day itself" {
  first = open_at(1, "09:00")
  paste(first, "Sala 1;09:30;Banco Aurora;Marta Souza;0801;Ana")
  first.click("Watching Sala 1")
  (date, cards) = each((1, 1), (2, 0))
  tab = reopen_at(first, date, "09:20")
  expect tab.count(css(".is-reminder")) == cards and tab.count(css(".all-clear")) == 1 - cards
}

test "Still on moves an unwatched room's clock on to now, and watching it starts that again" {
  tab = reopen_at(begin_and_look_away(), 1, "09:40")
  tap(tab, "Still on 09:00 in Sala 1")
  expect known(tab) == ["Last seen at 09:40", "Has probably reached the 09:00 case (a guess)"]
  expect martas_stage(tab) == "Expected ~10:15" and summary(tab) == all_clear
  expect not tab.is_visible(look_in)
  wait_until(1, "09:50")
  expect martas_stage(tab) == "Expected ~10:15"
  tab.click("Watching Sala 1")
  expect martas_stage(tab) == "Expected ~10:25"
  tab.click("Undo")
  expect not tab.is_checked("Watching Sala 1") and known(tab)[0] == "Last seen at 09:40"
}

test "a tap in a room's list is seeing the room" {
  tab = reopen_at(begin_and_look_away(), 1, "09:10")
  tap_in_list(tab, "Sala 1", each("Already heard 09:15", "Skip 09:15", "15 min"))
  expect known(tab)[0] == "Last seen at 09:10"
}

test "the switch outlasts a new date and a new day, and when the room was seen doesn't" {
  evening = open_two_rooms("18:00")
  if each(false, true) {
    evening.click("Watching Sala 1")
    move_to(evening, 2)
  } else {
    move_to(evening, 2)
    evening.click("Watching Sala 1")
  }

  tap(evening, "Nothing new called in Sala 1")
  expect known(evening) == ["Hasn’t been seen", "Probably hasn’t called its next case (a guess)"]
  expect not evening.is_visible(look_in)

  tab = reopen_at(evening, 2, "09:40")
  expect tab.is_visible(look_in)
  expect known(tab)[0] == "Hasn’t been seen" and martas_stage(tab) == "Expected ~09:48"

  tap(tab, "Nothing new called in Sala 1")
  tab.click("New day…")
  tab.click("Start a new day")
  paste(tab, "Sala 1;11:00")
  expect known(tab)[0] == "Hasn’t been seen" and tab.is_checked("Watching Sala 2")
}

test "editing a room under Setup leaves its switch, and when it was seen" {
  tab = reopen_at(begin_and_look_away(), 1, "09:10")
  tab.click("Setup")
  enter(tab, "Floor of Sala 1", "3")
  show_board(tab)
  expect in_room(tab, "Sala 1", ".pace")[0].starts_with("Floor 3")
  expect known(tab)[0] == "Last seen at 09:00"
}

test "the heading counts the reminders, and each room's button says what's on record" {
  first = open_three_rooms()
  tap(first, "Begin in Sala 3")
  for room in ["Sala 2", "Sala 3"] { first.click("Watching {room}") }
  expect first.texts(css(".unwatched button")) == ["Nothing new called", "Still on 09:00"]

  tab = reopen_at(first, 1, "09:19")
  expect summary(tab) == "1 clash · 0 uncovered"
  wait_until(1, "09:20")
  expect summary(tab) == "1 clash · 0 uncovered · 1 to look in on"
  expect in_room(tab, "Sala 3", "footer b") == ["~09:32"]
  tap(tab, "Still on 09:00 in Sala 3")
  expect in_room(tab, "Sala 3", "footer b") == ["~09:39"] and summary(tab) == all_clear
}

test "the reminders are counted last, and Still on has the listed time, not the call's or the guess's" {
  first = pass_over_marta()
  for room in ["Sala 1", "Sala 2"] { first.click("Watching {room}") }
  tab = reopen_at(first, 1, "10:20")
  expect summary(tab).ends_with(" · 0 uncovered · 1 passed over · 2 to look in on")
  expect known(tab)[1] == "Has probably reached the 10:15 case (a guess)"
  expect stages_in(tab, "Sala 1")[4] == "In session since 09:48"
  expect in_room(tab, "Sala 1", ".unwatched button") == ["Still on 10:00"]
}

test "Nothing new called clears the reminder, and Undo and Redo say what it was" {
  tab = open_at(1, "09:00")
  paste(tab, "Sala 1;09:00\nSala 1;09:30;Voa;João;1;Ana")
  tab.click("Watching Sala 1")
  wait_until(1, "09:25")
  expect tab.is_visible(look_in)

  tap(tab, "Nothing new called in Sala 1")
  expect not tab.is_visible(look_in) and known(tab)[0] == "Last seen at 09:25"
  expect in_room(tab, "Sala 1", "footer > span:first-child") == ["Ours at ~09:41, after 1"]
  tab.click("Undo")
  expect tab.is_visible("Undone: no change in Sala 1") and tab.is_visible(look_in)
  tab.click("Redo")
  expect tab.is_visible("Redone: no change in Sala 1") and not tab.is_visible(look_in)
}

test "on a day to come, a case can be marked Heard without seeing its room, but not skipped" {
  tab = open_at(1, "09:00")
  paste(tab, "Sala 1;09:00\nSala 1;09:15;Voa;João;1;Ana")
  move_to(tab, 2)
  expect tab.has_text(
    css(".notice-bar"),
    "You can plan this day now, and tap its rooms when it comes.",
  )
  tab.click("Watching Sala 1")
  tap_in_list(tab, "Sala 1", "Already heard 09:00")
  expect known(tab)[0] == "Hasn’t been seen"

  tap_in_list(tab, "Sala 1", "Skip 09:15")
  expect tab.is_visible("This list isn’t today’s. Its date is under Setup.")
  expect stages_in(tab, "Sala 1") == ["Already heard", "Expected ~09:15"]
}
