import test_tabs { BrowserTab, css }
import ../pages { open_day }
import ../rules/day { Day }
import ../rules/office { add_case, ana, at, bruno, empty_day, room_1, room_2, upstairs }

with test_tabs

fn blocks_in(tab: BrowserTab, lane_name: Str) -> List<Text> {
  tab.texts(css("[aria-label='{lane_name}'] .block"))
}

fn day_for_every_lane() -> Day {
  var day = empty_day()
  _ = add_case(edit day, room_2, "9:10", ana)
  _ = add_case(edit day, upstairs, "10:05", none)
  _ = add_case(edit day, room_1, "15:00", bruno)
  day.call(add_case(edit day, room_1, "9:00", ana), at("9:00"))
  day
}

test "each lane has its lawyer's cases, clashes and proposals" {
  tab = open_day(day_for_every_lane(), "9:00")
  expect blocks_in(tab, "Ana’s cases") == ["R1", "R2"]
  expect blocks_in(tab, "Bruno’s cases") == ["R3"]
  expect blocks_in(tab, "Carla’s cases") == ["R2"]
  expect blocks_in(tab, "Cases with no lawyer") == ["R3"]
  expect tab.texts(css(".whereabouts")) == ["In Room 1", "Free", "Free"]
  for label in [
    "Room 1, 09:00–09:15, in session",
    "Room 2, 09:10–09:25, clash",
    "Room 2, 09:10–09:25, proposed",
    "Room 3, 10:05–10:20, uncovered",
  ] {
    expect tab.is_visible(label)
  }

  tab.click("Whole day")
  expect blocks_in(tab, "Bruno’s cases") == ["R3", "R1"]
}

test "blocks are drawn to the clock's scale, and those that overlap don't hide each other" {
  tab = open_day(day_for_every_lane(), "9:10")
  track = tab.bounding_box(css("[aria-label='Ana’s cases'] .track"))
  first = tab.bounding_box("Room 1, 09:00–09:15, in session")
  second = tab.bounding_box("Room 2, 09:10–09:25, clash")

  // The track runs for 180 minutes, from 08:45.
  minute = track.width / 180.0
  expect (first.x - track.x - 15.0 * minute).abs() < 1.0
    and (first.width - 15.0 * minute).abs() < 1.0
  expect (second.x - tab.bounding_box(css(".now")).x).abs() < 1.0
  expect not first.overlaps(second)
}

test "a break makes a clash, and leaving uncovers a lawyer's cases" {
  var day = empty_day()
  _ = add_case(edit day, room_1, "9:20", ana)
  tab = open_day(day, "9:00")
  tab.click("Where Ana is")
  tab.click("Out for 30 min")
  expect tab.texts(css(".why")) == ["Ana is out until 09:30, and would be 13 min late."]
  tab.click("Where Ana is")
  tab.click("Is back")
  expect tab.count(css(".why")) == 0
  tab.click("Where Ana is")
  tab.click("Has left for the day")
  expect tab.texts(css(".why")) == ["No lawyer has this case."]
  expect tab.texts(css(".whereabouts")) == ["Has left", "Free", "Free"]
}

test "a case that has been heard is drawn when it really was" {
  var day = empty_day()
  case = add_case(edit day, room_1, "9:00", ana)
  day.call(case, at("9:20"))
  day.end(case, :no_deal, at("9:28"))
  expect open_day(day, "9:30").is_visible("Room 1, 09:20–09:28, heard")
}
