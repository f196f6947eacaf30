// A day whose date has passed has its record and its warnings, and nothing that's forecast.
import test_tabs { BrowserTab, css }
import time { Date }
import ../pages { in_room, open_board, show_board, summary, tap }
import ../real_days {
  bar, download, march, move_to, open_at, paste, reopen_at, stages_in, tap_in_list, wait_until,
}
import ../rules/boards { Board }
import ../rules/busy_days { busy_day, catch_up_at_random, look_away_at_random }
import ../rules/day { Day }
import ../rules/minutes { read_time, time_text }
import ../rules/timings { Timings }

with test_tabs

const five_cases = """
  Sala 1;09:00;Voa;João;1;Ana
  Sala 2;09:30;Luz;Rui;2;Ana
  Sala 3;10:00;Luz;Eva;3;Ana
  Sala 4;11:00;Voa;Ivo;4;Bruno
  Sala 4;11:30;Luz;Gil;5
  """

fn alert_texts(tab: BrowserTab) -> List<Text> {
  tab.texts(css(".problem :is(.when > span, h3, .who)"))
}

test "the next morning, a day has its warning and its record, and no forecast" {
  first = open_at(2, "08:50")
  paste(first, five_cases)
  wait_until(2, "09:00")
  tap(first, "Begin in Sala 1")
  wait_until(2, "09:10")
  tap(first, "Settled in Sala 1")
  report = download(first)

  tab = reopen_at(first, 3, "08:00")
  expect alert_texts(tab) == ["Uncovered", "Sala 4 · listed 11:30", "Gil × Luz"]
  expect summary(tab) == "1 uncovered" and tab.count(css(".delay, .fallback, .flag.clash")) == 0
  expect in_room(tab, "Sala 2", ":is(.pace, footer > span)")
    == ["Floor 1", "Ours listed for 09:30", "Ana"]
  expect stages_in(tab, "Sala 2") == ["Not called"]
  expect tab.count(css(".track .block")) == 1 and tab.is_visible("Sala 1, 09:00–09:10, heard")

  tab.click("Rui × Luz")
  expect tab.texts(css(".facts dd")) == ["Sala 2 at 09:30", "Not called", "Ana"]
  expect tab.texts(css(".choices p")) == ["Ana Has this case.", "Bruno"]
  expect tab.count(css("dialog :is(.alert, .primary)")) == 0
  tab.click("Close")
  expect download(tab) == report

  show_board(tab)
  tab.click("Choose a lawyer for Sala 4, 11:30")
  tap(tab, "Hand to Bruno")
  tab.click("Close")
  expect alert_texts(tab).is_empty()
    and tab.texts(css(".all-clear")) == ["Every case has a lawyer."]
}

fn is_forecast(tab: BrowserTab) -> Bool {
  alert_texts(tab) == ["Uncovered", "Sala 4 · ~11:30", "Gil × Luz", "Bruno"]
    and in_room(tab, "Sala 2", "footer > span") == ["Ours at ~09:30, next up", "Ana"]
}

test "a day to come is forecast, a date that has passed isn't, and Undo brings the forecast back" {
  tab = open_at(2, "08:50")
  paste(tab, five_cases)
  move_to(tab, 3)
  expect is_forecast(tab)
  move_to(tab, 1)
  expect alert_texts(tab) == ["Uncovered", "Sala 4 · listed 11:30", "Gil × Luz"]
  expect in_room(tab, "Sala 2", "footer > span") == ["Ours listed for 09:30", "Ana"]
  expect tab.count(css(".track .block, .axis .now")) == 0 and tab.texts(css(".tick"))[0] == "09:00"
  tab.click("Undo")
  expect is_forecast(tab)
}

test "a board that's left open is forecast until midnight, and no longer" {
  tab = open_at(2, "23:58")
  paste(tab, five_cases)
  wait_until(2, "23:59")
  expect in_room(tab, "Sala 2", ".delay") == ["14 h 29 behind"]
  wait_until(3, "00:00")
  expect in_room(tab, "Sala 2", ".delay").is_empty() and summary(tab) == "1 uncovered"
}

// A day that was left in mid-morning, with cases at every stage and warnings of every kind.
fn abandoned_day(seed: Int) -> Day {
  var (day, now) = busy_day(seed)
  catch_up_at_random(edit day, now, seed)
  look_away_at_random(edit day, now, seed)
  if day.hearings.keys().last_where(id => day.hearings[id].stage == :waiting) is some(last) {
    day.skip(last, now)
  }

  for _, hearing in copy day.hearings {
    if hearing.is_in_session() and hearing.lawyer is some(lawyer) {
      day.set_bars(lawyer, [hearing.listing.matter?.client else panic("it has a lawyer")])
    }
  }

  day
}

// Today is 1 March.
fn open_dated(day: Day, date: Str) -> BrowserTab {
  open_board(Board { day, timekeeping: :real(Date.parse(date) else panic("that's a date")) })
}

// What the board, the timeline's blocks, each room's list, each case's sheet and the list in Setup
// say.
fn all_that_shows(tab: BrowserTab, day: Day) -> List<Text> {
  var shown = tab.texts(css(".alerts, .room, .lanes header, .lane"))
  for lane in 2..tab.count(css(".lane")) + 2 {
    track = ".lane:nth-child({lane}) .track"
    for block in 1..=tab.count(css("{track} .block")) {
      shown.push(tab.attribute(css("{track} .block:nth-child({block})"), "aria-label") else "")
    }
  }

  for id, room in day.rooms {
    lines = day.hearings.values().filter(hearing => hearing.listing.room == id)
    tab.click("List for {room.name}")
    shown += tab.texts(css("dialog"))
    tab.click("Close")
    for i, hearing in lines {
      if not (hearing.is_ours() and hearing.is_unfinished()) { continue }
      tab.click("List for {room.name}")
      tab.click(css(".docket li:nth-child({i + 1}) .case-link"))
      shown += tab.texts(css("dialog"))
      tab.click("Close")
    }
  }

  tab.click("Setup")
  shown + tab.texts(css("td .flag"))
}

const forecast_words: List<Text> = [
  "~", "behind", "on time", "expected", "guess", "probably", "clash", "proposed", "handoff",
  "takes", "due now", "be late", "min late", "ready by", "collides", "next up", "min a case",
  "minutes",
]

fn times_in(text: Str) -> List<Int> {
  var found = List<Int>()
  for at in 2..text.size - 2 {
    if text[at] == ':' and read_time(text.bytes[at - 2..at + 3].utf8() else "") is some(time) {
      found.push(time)
    }
  }

  found
}

fn times_on_record(day: Day) -> List<Int> {
  var times = List<Int>()
  for _, room in day.rooms {
    if room.seen_at is some(seen) { times.push(seen) }
  }

  for _, hearing in day.hearings {
    times.push(hearing.listing.time)
    if hearing.stage is :in_session(since) { times.push(since) }
    if hearing.stage is :ended(since, until, _) { times += [since, until] }
  }

  times
}

test "whatever a past day holds, it shows only times on record, and none follows from the timings" {
  set_time_limit(120s)
  var day = abandoned_day(each(0..3))
  shown = all_that_shows(open_dated(day, "2027-02-28"), day)
  for text in shown {
    expect forecast_words.filter(word => text.lower_ascii().contains(word)) == []
    expect times_in(text).filter(time => not times_on_record(day).has(time)) == []
  }

  day.set_timings(Timings { hearing: 40, reading: 20, corridor: 9, per_floor: 5 })
  expect all_that_shows(open_dated(day, "2027-02-28"), day) == shown
}

test "on any date, each uncovered, barred or passed-over case has its warning" {
  set_time_limit(120s)
  day = abandoned_day(each(0..6))
  date = each("2026-03-01", "2027-02-28", "2027-03-01", "2027-03-02")
  tab = open_dated(day, date)
  unfinished =
    day.hearings.values().filter(hearing => hearing.is_ours() and hearing.is_unfinished())
  for (kind, cases) in [
    ("uncovered", unfinished.filter(hearing => hearing.lawyer is none)),
    ("barred", unfinished.filter(hearing => day.has_barred_lawyer(hearing))),
    ("passed-over", unfinished.filter(hearing => hearing.stage is :passed_over(_))),
  ] {
    shown = tab.texts(css(".problem.is-{kind} .when > span:last-child"))
    expect shown.size == cases.size
    if date < march(1) {
      listed =
        cases.map(it => "{day.rooms[it.listing.room].name} · listed {time_text(it.listing.time)}")
      expect shown.sorted() == listed.sorted()
      expect shown == shown.sorted_by(text => times_in(text))
    }
  }
}

test "the first few of those days have every kind of warning, and unwatched rooms" {
  days = List.filled_by(3, abandoned_day)
  expect days.any(
    day => day.hearings.any((_, it) => it.is_in_session() and day.has_barred_lawyer(it))
  )
  expect days.any(day => day.rooms.any((_, room) => not room.is_watched))
  ours = days.flat_map(day => day.hearings.values().filter(hearing => hearing.is_ours()))
  expect ours.any(hearing => hearing.is_in_session() and hearing.lawyer is none)
  expect ours.any(hearing => hearing.is_pending() and hearing.lawyer is none)
  expect ours.any(hearing => hearing.stage is :skipped(_))
  expect ours.any(hearing => hearing.stage is :passed_over(_))
}

const four_cases = """
  Sala 1;09:00;Voa;João;1;Ana
  Sala 2;09:00;Luz;Rui;2
  Sala 2;09:15
  Sala 3;08:45;Luz;Eva;3
  """

test "the next morning, the warnings keep their order, and a hearing that was left open runs on" {
  set_time_limit(120s)
  first = open_at(1, "09:00")
  paste(first, four_cases)
  tap(first, "Begin in Sala 1")
  tap(first, "Skip in Sala 3")
  tap_in_list(first, "Sala 2", "On now 09:15")
  bar(first, "Ana", "Voa")

  tab = reopen_at(first, 2, "08:00")
  expect tab.texts(css(".clock")) == ["––:––"]
  expect summary(tab) == "2 uncovered · 1 barred · 1 passed over"
  expect tab.texts(css(".problem :is(.flag, h3)")) == [
    "Barred", "João × Voa", "Passed over", "Rui × Luz", "Uncovered", "Eva × Luz", "Uncovered",
    "Rui × Luz",
  ]

  expect in_room(tab, "Sala 1", ".state > span:first-child")
    == ["In session 14 h 59 · listed 09:00"]
  expect tab.count(css(".track .block")) == 1 and tab.is_visible("Sala 1, since 09:00, in session")
  expect stages_in(tab, "Sala 2")[0] == "Passed over" and stages_in(tab, "Sala 3") == ["Skipped"]
}
