// Closing a room for the day, and reopening it.
import test_tabs { BrowserTab, css }
import ../pages { in_room, summary, tap }
import ../real_days {
  download, move_to, open_own_day, open_three_rooms, paste, reopen_at, stages_in, tap_in_list,
  three_rooms, wait_until,
}

with test_tabs

const every_room: List<Text> = ["Sala 1", "Sala 2", "Sala 3"]

fn open_rooms(tab: BrowserTab) -> List<Text> { tab.texts(css(".room h3")) }

fn closed(tab: BrowserTab) -> List<Text> { tab.texts(css(".closed-rooms b")) }

fn close(tab: BrowserTab, room: Str) {
  tab.click("List for {room}")
  tap(tab, "Close for the day")
}

// Marta's case settles at 09:10, and Sala 1 is closed at 09:20, during its next hearing.
fn close_sala_1(tab: BrowserTab) {
  tap(tab, "Begin in Sala 1")
  wait_until(1, "09:10")
  tap(tab, "Settled in Sala 1")
  wait_until(1, "09:11")
  tap(tab, "Begin in Sala 1")
  wait_until(1, "09:20")
  expect in_room(tab, "Sala 3", "footer b") == ["~09:52"]
  close(tab, "Sala 1")
}

test "a closed room's card leaves the board, and what was heard there stays on record" {
  set_time_limit(120s)
  tab = open_three_rooms()
  close_sala_1(tab)
  if each(false, true) { tab.reload() }
  expect open_rooms(tab) == ["Sala 2", "Sala 3"] and closed(tab) == ["Sala 1"]
  expect in_room(tab, "Sala 3", "footer b") == ["~09:52"]
  expect tab.count(css("[aria-label='Ana’s cases'] [aria-label^='Sala 1, 09:00–09:10']")) == 1
  expect download(tab).contains(`;"09:00–09:10";"Ana";"Settled";`)
}

test "one Undo takes back all of a closing" {
  set_time_limit(120s)
  tab = open_three_rooms()
  close_sala_1(tab)
  tab.click("Undo")
  expect open_rooms(tab) == every_room and tab.count(css(".closed-rooms")) == 0
  expect stages_in(tab, "Sala 1")[1..]
    == ["In session since 09:11", "Expected ~09:30", "Expected ~09:45"]
  tab.click("Redo")
  expect open_rooms(tab) == ["Sala 2", "Sala 3"] and closed(tab) == ["Sala 1"]
}

test "Reopen brings the card back in its place, and cleared cases stay cleared" {
  set_time_limit(120s)
  tab = open_three_rooms()
  close_sala_1(tab)
  wait_until(1, "09:30")
  tap(tab, "Reopen Sala 1")
  expect open_rooms(tab) == every_room
    and in_room(tab, "Sala 1", ".current") == ["Nothing left to call"]
  expect in_room(tab, "Sala 1", ".pace") == ["Floor 1 · 11 min a case (2 timed)"]
  expect stages_in(tab, "Sala 1")[1..]
    == ["Finished, 09:11–09:20", "Already heard", "Already heard"]
  tab.click("Undo")
  expect closed(tab) == ["Sala 1"]
}

test "closed rooms are named in their usual order, and one comes back with its switch and no recess" {
  set_time_limit(120s)
  tab = open_three_rooms()
  tab.click("Watching Sala 2")
  tap_in_list(tab, "Sala 2", "60 min")
  expect in_room(tab, "Sala 2", ".recess") == ["In recess until 10:00"]
  close(tab, "Sala 2")
  close_sala_1(tab)
  expect closed(tab) == ["Sala 1", "Sala 2"]
  wait_until(1, "09:25")
  tap(tab, "Reopen Sala 2")
  expect not tab.is_checked("Watching Sala 2")
  expect in_room(tab, "Sala 2", ".seen") == ["Last seen at 09:25"]
  expect in_room(tab, "Sala 2", ".recess").is_empty() and closed(tab) == ["Sala 1"]
}

test "a closed room's record can be corrected, and the next morning rooms can only be reopened" {
  set_time_limit(120s)
  first = open_three_rooms()
  close_sala_1(first)
  first.click("Report")
  first.click("Marta Souza × Banco Aurora")
  first.click("Correct its times or attendance")
  first.type("Ended", "09:08")
  first.click("Save the correction")
  first.click("Close")
  expect download(first).contains(`;"09:00–09:08";"Ana";"Settled";`)

  tab = reopen_at(first, 2, "08:00")
  tap_in_list(tab, "Sala 2", "Close for the day")
  expect tab.is_visible("This list isn’t today’s. Its date is under Setup.")
  expect stages_in(tab, "Sala 2") == ["Not called", "Not called"]
  expect closed(tab) == ["Sala 1"] and tab.is_disabled("Undo")
  tap(tab, "Reopen Sala 1")
  expect open_rooms(tab) == every_room
  tab.click("Undo")
  expect closed(tab) == ["Sala 1"]
  tab.click("New day…")
  tab.click("Start a new day")
  paste(tab, three_rooms)
  expect open_rooms(tab) == every_room
}

test "Reopen on another date isn't seeing the room" {
  first = open_three_rooms()
  first.click("Watching Sala 2")
  close(first, "Sala 2")
  tab = reopen_at(first, 2, "08:00")
  tap(tab, "Reopen Sala 2")
  expect in_room(tab, "Sala 2", ".seen") == ["Last seen at 09:00"]
}

test "a new date opens a closed room, unless the day has begun" {
  tab = open_three_rooms()
  close(tab, "Sala 2")
  has_begun = each(false, true)
  if has_begun { tap(tab, "Begin in Sala 3") }
  move_to(tab, 2)
  if has_begun {
    expect open_rooms(tab) == ["Sala 1", "Sala 3"] and closed(tab) == ["Sala 2"]
  } else {
    expect open_rooms(tab) == every_room
    expect stages_in(tab, "Sala 2") == ["Already heard", "Already heard"]
  }
}

test "a room with an unfinished case of ours says why it can't be closed" {
  tab = open_three_rooms()
  tap(tab, "Begin in Sala 1")
  for (room, reason) in [
    ("Sala 1", "One of our cases is being heard in that room. Give its outcome first."),
    ("Sala 3", "One of our cases is still pending in that room, so it can’t be closed."),
  ] {
    before = stages_in(tab, room)
    tap_in_list(tab, room, "Close for the day")
    expect tab.is_visible(reason)
      and open_rooms(tab) == every_room
      and stages_in(tab, room) == before
  }
}

test "a room's list goes when another tab closes the room, and doesn't come back with it" {
  first = open_three_rooms()
  second = open_own_day()
  second.click("List for Sala 2")
  expect second.count(css(".docket")) == 1
  close(first, "Sala 2")
  expect closed(second) == ["Sala 2"] and second.count(css(".docket")) == 0
  tap(first, "Reopen Sala 2")
  expect open_rooms(second) == every_room and second.count(css(".docket")) == 0
}

test "pasting a case of ours reopens its room, as the preview says, and another firm's doesn't" {
  set_time_limit(120s)
  tab = open_three_rooms()
  close(tab, "Sala 2")
  paste(tab, "{three_rooms}\nSala 2;09:30")
  expect closed(tab) == ["Sala 2"] and summary(tab) == "1 clash · 0 uncovered"

  // The first row is new, or else takes the place of another firm's.
  notes = paste(tab, "Sala 2;{each("09:45", "09:30")};Conecta;Rui\nSala 2;11:00;Conecta;Rita")
  expect notes.filter(note => note.contains("reopened"))
    == ["Sala 2 is reopened, since it gains a case of ours."]
  expect open_rooms(tab) == every_room and summary(tab) == "1 clash · 2 uncovered"
  tab.click("Undo")
  expect closed(tab) == ["Sala 2"] and summary(tab) == "1 clash · 0 uncovered"
}
