import random
import test_tabs { BrowserTab, css }
import ../pages { all_clear, open_day, saved_day, summary, tap }
import ../real_days { open_at, paste, wait_until }
import ../rules/busy_days { busy_day }
import ../rules/minutes { time_text }
import ../rules/office {
  Line, morning, add_case, add_other, ana, at, bruno, carla, empty_day, room_1, room_2, upstairs,
}

with test_tabs

test "a clash is explained, and one tap hands the case over" {
  var day = empty_day()
  _ = add_case(edit day, upstairs, "9:15", ana)
  day.call(add_case(edit day, room_1, "9:00", ana), at("9:00"))
  tab = open_day(day, "9:02")
  expect summary(tab) == "1 clash · 0 uncovered"
  expect tab.texts(css(".problem .when > span")) == ["Clash", "Room 3 · ~09:15, in 13 min"]
  expect tab.texts(css(".why")) == ["Ana has Room 1 until ~09:15, and would be 5 min late."]
  expect tab.texts(css(".advice small")) == ["Ready by 09:14: 7 min to walk, 5 min to read."]

  tap(tab, "Hand to Bruno")
  expect summary(tab) == all_clear
  expect tab.texts(css("[aria-label='Room 3'] .state .who")) == ["Bruno"]
  expect tab.count(css(".all-clear")) == 1
}

test "a relay makes both of its handoffs, and one Undo takes both back" {
  var day = empty_day()
  _ = add_case(edit day, room_1, "10:00", ana, client: "Voa Sabiá")
  _ = add_case(edit day, room_2, "10:00", ana, client: "Voa Sabiá")
  _ = add_case(edit day, upstairs, "10:05", bruno)
  day.set_bars(carla, ["Voa Sabiá"])
  tab = open_day(day, "9:00")
  expect tab.has_text(css(".advice"), "Carla takes Bruno’s case in Room 3 at ~10:05.")
  tap(tab, "Make both handoffs")
  expect tab.texts(css(".room .state .who")) == ["Ana", "Bruno", "Carla"]
  tab.click("Undo")
  expect tab.texts(css(".room .state .who")) == ["Ana", "Ana", "Bruno"]
}

test "a distant clash is folded away, but a distant uncovered case is in plain sight" {
  var day = empty_day()
  _ = add_case(edit day, room_1, "14:00", ana)
  _ = add_case(edit day, room_2, "14:00", ana)
  _ = add_case(edit day, upstairs, "16:00", none)
  tab = open_day(day, "9:00")
  expect summary(tab) == "1 clash · 1 uncovered"
  expect tab.texts(css(".why")) == ["No lawyer has this case."]
  expect tab.count(css(".all-clear")) == 0
  tab.click("1 clash later in the day")
  expect tab.count(css(".why")) == 2
}

test "a clash is in plain sight from 90 minutes before its case" {
  var day = empty_day()
  _ = add_case(edit day, room_1, "14:00", ana)
  _ = add_case(edit day, room_2, "14:00", ana)
  (now, cards) = each(("12:29", 0), ("12:30", 1))
  expect open_day(day, now).texts(css(".why")).size == cards
}

test "with no time to walk and read, nobody is proposed" {
  var day = empty_day()
  _ = add_case(edit day, room_1, "9:05", none)
  tab = open_day(day, "9:00")
  expect tab.texts(css(".fallback")) == ["No handoff fits. You could ask the clerk to skip it."]
  expect tab.count(css(".advice")) == 0
}

test "a list with no lawyers is shared out in one tap" {
  var day = empty_day()
  for time in ["10:00", "11:00", "12:00"] {
    for room in [room_1, room_2] { _ = add_case(edit day, room, time, none) }
  }

  tab = open_day(day, "9:00")
  tap(tab, "Make all 6 direct handoffs")
  expect summary(tab) == all_clear
  for name in ["Ana", "Bruno", "Carla"] {
    expect tab.count(css("[aria-label='{name}’s cases'] .block")) == 2
  }
}

test "every unfinished case with no lawyer has a warning on the page" {
  var dice = random.new(each(0..6))
  day = morning(List.filled_by(12, _ => Line {
    room: dice.below(4),
    lawyer: dice.below(4),
    gap: dice.below(26),
    tap: dice.below(4),
  }))

  tab = open_day(day, "9:00")
  expect tab.texts(css(".problem.is-uncovered h3")).size
    == day.hearings.count((_, hearing) => hearing.lawyer is none)
}

// Reads the page back against the day that it has saved, without asking the rules what to expect.
fn warns_of_each_uncovered_case(tab: BrowserTab) -> Bool {
  day = saved_day(tab)
  names = day.hearings.values()
    .filter(
      it => it.listing.matter is not none and it.lawyer is none and it.stage is not :ended(_, _, _)
    )
    .map(it => "{day.rooms[it.listing.room].name}, {time_text(it.listing.time)}")

  tab.texts(css(".problem.is-uncovered h3")).size == names.size
    and names.all(name => tab.texts(css(".problem[aria-label='{name}'] .flag")) == ["Uncovered"])
    and summary(tab).contains("· {names.size} uncovered")
    and tab.texts(css(".top-bar .flag"))
      == if names.is_empty() { [] } else { ["{names.size} uncovered"] }
}

test "each uncovered case has its own warning in sight, through a busy day's changes" {
  set_time_limit(120s)
  (day, now) = busy_day(each(0..4))
  tab = open_day(day, time_text(now))
  expect warns_of_each_uncovered_case(tab)

  for room in ["Room 1", "Room 2", "Room 3"] {
    tap(
      tab,
      if tab.is_visible("Begin in {room}") { "Begin in {room}" } else { "Settled in {room}" },
    )
    expect warns_of_each_uncovered_case(tab)
  }

  free = ["Ana", "Bruno", "Carla", "Diego"].first_where(name => tab.is_enabled("Where {name} is"))
  tab.click("Where {free else panic("three rooms can't hold four lawyers")} is")
  tab.click("Has left for the day")
  expect warns_of_each_uncovered_case(tab)
  tab.click("Undo")
  expect warns_of_each_uncovered_case(tab)
}

test "a long list's uncovered cases all have warnings, and their count is on every screen" {
  var day = empty_day()
  for i in 0..40 {
    _ = add_case(edit day, [room_1, room_2][i % 2], time_text(540 + i * 10), none)
  }

  tab = open_day(day, "8:00")
  expect warns_of_each_uncovered_case(tab)
  for screen in ["Report", "Setup"] {
    tab.click(screen)
    expect tab.texts(css(".top-bar .flag")) == ["40 uncovered"]
  }
}

test "a barred lawyer in a hearing comes first, is no clash, and is never all clear" {
  var day = empty_day()
  day.call(add_case(edit day, room_1, "9:00", ana), at("9:00"))
  day.set_bars(ana, ["Aurora"])
  tab = open_day(day, "9:05")
  expect tab.count(css(".all-clear")) == 0
  expect summary(tab) == "0 clashes · 0 uncovered · 1 barred"
  expect tab.texts(css(".fallback")) == ["Ana stays in this hearing until it ends."]
  expect tab.texts(css(".room .flag")) == ["Barred"]

  day.call(add_case(edit day, room_2, "8:55", none), at("8:55"))
  expect open_day(day, "9:05").texts(css(".problem .flag")) == ["Barred", "Uncovered"]
}

test "a case that was passed over is warned of after barred lawyers, besides its other alert" {
  var day = empty_day()
  day.pass_over(add_case(edit day, room_1, "9:00", none), at("9:30"))
  day.set_watched(room_1, false, at("9:00"))
  for room in [room_2, upstairs] { _ = add_case(edit day, room, "10:30", bruno) }
  day.call(add_case(edit day, upstairs, "9:30", ana), at("9:30"))
  day.set_bars(ana, ["Aurora"])
  tab = open_day(day, "9:30")
  expect tab.texts(css(".problem .flag, .is-reminder h3"))
    == ["Barred", "Passed over", "Uncovered", "Clash", "Look in on Room 1"]
  expect summary(tab) == "1 clash · 1 uncovered · 1 barred · 1 passed over · 1 to look in on"
  expect tab.texts(css("[aria-label='Room 1'] :is(.state b, .skipped)"))
    == ["Passed over", "1 passed over, still pending"]
}

test "a case that was passed over is in plain sight however far off it is, and in the report" {
  var day = empty_day()
  day.pass_over(add_case(edit day, room_1, "9:00", ana), at("9:30"))
  _ = add_other(edit day, room_1, "16:00")
  tab = open_day(day, "9:30")
  expect tab.texts(css(".problem .when > span")) == ["Passed over", "Room 1 · listed 09:00"]
  expect tab.count(css(".all-clear")) == 0
  tab.click("Report")
  expect tab.texts(css("td > div > span")) == ["Ana (assigned)", "Passed over, pending"]
}

test "a card says that a lawyer may come out of a hearing, and proposes her once she has" {
  tab = open_at(1, "09:00")
  paste(tab, "Sala 1;09:00;Voa;João;1;Ana\nSala 2;11:00;Luz;Rui;2")
  tap(tab, "Begin in Sala 1")
  expect tab.texts(css(".problem :is(h3, .fallback)")) == [
    "Rui × Luz",
    "No handoff fits yet. Lawyers who are in a hearing are considered once they’re out.",
  ]

  wait_until(1, "09:10")
  tap(tab, "Settled in Sala 1")
  expect tab.texts(css(".advice :is(.who, small)"))
    == ["Ana", "Ready by 09:16: 1 min to walk, 5 min to read."]
}

test "a card keeps the focus when its case goes from uncovered to a clash" {
  var day = empty_day()
  _ = add_case(edit day, room_1, "9:05", none)
  tab = open_day(day, "9:00")
  tab.click("Choose a lawyer for Room 1, 09:05")
  tap(tab, "Hand to Ana")
  tab.click("Close")
  expect tab.texts(css(".problem .flag")) == ["Clash"]
  expect tab.is_focused("Choose a lawyer for Room 1, 09:05")
}
