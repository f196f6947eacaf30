// On a phone, the cards of Needs you are in a row that's swiped.
import random
import test_tabs { BrowserTab, css, wait }
import ../pages { open_day, store_board }
import ../real_days { open_at, paste, tap_in_list, wait_until }
import ../rules/boards { Board }
import ../rules/day { Day, Refusal }
import ../rules/minutes { Minute, later, time_text }
import ../rules/office { add_case, ana, at, bruno, empty_day, room_1, room_2, upstairs }

with test_tabs

const phone_width = 390

const pressing = ".alerts > .cards"

// Each card of a row, by its kind and its case or room.
fn cards_in_row(tab: BrowserTab, row: Str = pressing) -> List<Text> {
  List.filled_by(tab.count(css("{row} > .problem")), i => {
    card = "{row} > :nth-child({i + 1})"
    kind = tab.texts(css("{card} .flag")).first() else "Reminder"
    "{kind}: {tab.attribute(css(card), "aria-label") else ""}"
  })
}

// The card that's wholly on the screen, which has room for only one.
fn card_in_view(tab: BrowserTab, row: Str = pressing) -> Text? {
  wait(1s)
  all = cards_in_row(tab, row)
  if all.is_empty() { return none }
  boxes = tab.bounding_boxes(css("{row} > .problem"))
  all[try boxes.find_where(box => box.x >= 0.0 and box.x + box.width <= F64(phone_width))]
}

const six_rows = """
  Sala 1;09:00;Voa;João;1;Bruno
  Sala 1;09:15
  Sala 2;10:00;Luz;Rui;2;Ana
  Sala 3;10:00;Luz;Eva;3;Ana
  Sala 4;10:00;Luz;Gil;4;Ana
  Sala 5;09:30;Voa;Ivo;5;Bruno
  """

test "a new first card comes into view, and until then the row stays where it was swiped to" {
  set_time_limit(120s)
  tab = open_at(2, "08:50")
  tab.resize(phone_width, 800)
  paste(tab, six_rows)
  expect card_in_view(tab) == "Clash: Sala 3, 10:00"

  wait_until(2, "09:15")
  expect card_in_view(tab) == "Clash: Sala 5, 09:30"
  expect tab.texts(css(".problem .when"))[0].contains("~09:30")

  tab.scroll_by(css(pressing), 2000.0, 0.0)
  expect card_in_view(tab) == "Clash: Sala 4, 10:00"
  wait_until(2, "09:16")
  expect card_in_view(tab) == "Clash: Sala 4, 10:00"

  tap_in_list(tab, "Sala 1", "On now 09:15")
  expect card_in_view(tab) == "Passed over: Sala 1, 09:00, passed over"
}

fn change_in_another_tab(tab: BrowserTab, day: Day, now: Minute) {
  store_board(tab, Board { day, timekeeping: :practice(now) })
  wait(1s)
}

test "through any changes and swipes, the first card is in view unless it was swiped away" {
  set_time_limit(120s)
  rooms = [room_1, room_2, upstairs]
  var dice = random.new(each(0..3)), day = empty_day(), now = at("9:00")
  for room in rooms { _ = add_case(edit day, room, "10:20", ana) }
  tab = open_day(day, time_text(now))
  tab.resize(phone_width, 800)

  for step in 0..16 {
    if dice.below(3) == 0 and not cards_in_row(tab).is_empty() {
      tab.scroll_by(css(pressing), 332.0 * F64(dice.between(1, 3)), 0.0)
    }

    (left_at, was_first) = (card_in_view(tab), cards_in_row(tab).first())
    (room, case) = (rooms[dice.below(3)], day.hearings.keys()[dice.below(day.hearings.size)])
    time = time_text(at("10:15") - 4 * step)
    {
      match dice.below(8) {
        0 => _ = add_case(edit day, room, time, none)
        1 => _ = add_case(edit day, room, time, ana)
        2 => day.pass_over(case, now)
        3 => day.set_watched(room, false, none)
        4 => day.set_bars(bruno, ["Banco Aurora"])
        5 => day.hand_over(case, bruno, now)
        6 => day.call(case, now)
        else => now = later(now, 10)
      }
    } catch Refusal(_) {}

    change_in_another_tab(tab, day, now)
    shown = cards_in_row(tab)
    if shown.first() != was_first {
      expect card_in_view(tab) == shown.first()
    } else if left_at is some(card) and shown.has(card) {
      expect card_in_view(tab) == card
    }
  }
}

test "the row of later clashes starts at its first card too" {
  set_time_limit(120s)
  row = "details > .cards"
  var day = empty_day()
  for room in [room_1, room_2, upstairs] { _ = add_case(edit day, room, "15:00", ana) }
  tab = open_day(day, "9:00")
  tab.resize(phone_width, 800)
  tab.click("2 clashes later in the day")
  expect card_in_view(tab, row) == "Clash: Room 2, 15:00"

  is_folded = each(false, true)
  if is_folded { tab.click("2 clashes later in the day") }
  for room in [room_1, room_2] { _ = add_case(edit day, room, "14:00", bruno) }
  change_in_another_tab(tab, day, at("9:00"))
  if is_folded { tab.click("3 clashes later in the day") }
  expect card_in_view(tab, row) == "Clash: Room 2, 14:00"
}

test "a card's own buttons don't hold the row when another card becomes the first" {
  set_time_limit(120s)
  tab = open_at(2, "08:50")
  tab.resize(phone_width, 800)
  paste(tab, six_rows)
  expect card_in_view(tab) == "Clash: Sala 3, 10:00"
  tab.click("Choose a lawyer for Sala 3, 10:00")
  wait_until(2, "09:15")
  tab.click("Close")
  expect card_in_view(tab) == "Clash: Sala 5, 09:30"
}
