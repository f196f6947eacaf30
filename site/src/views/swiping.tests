// On a phone, the cards of Needs you are in a row that's swiped.
import test_tabs { BrowserTab, css, wait }
import ../real_days { open_at, paste, tap_in_list, wait_until }

with test_tabs

const phone_width = 390

// The flag and the case of each card that's wholly on the screen.
fn cards_in_view(tab: BrowserTab, row: Str = ".alerts > .cards") -> List<Text> {
  wait(1s)
  (flags, titles) = (tab.texts(css("{row} .flag")), tab.texts(css("{row} h3")))
  var found = List<Text>()
  for i, box in tab.bounding_boxes(css("{row} .problem")) {
    if box.x >= 0.0 and box.x + box.width <= F64(phone_width) {
      found.push("{flags[i]}: {titles[i]}")
    }
  }

  found
}

const six_rows = """
  Sala 1;09:00;Voa;João;1;Bruno
  Sala 1;09:15
  Sala 2;10:00;Luz;Rui;2;Ana
  Sala 3;10:00;Luz;Eva;3;Ana
  Sala 4;10:00;Luz;Gil;4;Ana
  Sala 5;09:30;Voa;Ivo;5;Bruno
  """

test "a new first card comes into view, and until then the row stays where it was swiped to" {
  set_time_limit(120s)
  tab = open_at(2, "08:50")
  tab.resize(phone_width, 800)
  paste(tab, six_rows)
  expect cards_in_view(tab) == ["Clash: Eva × Luz"]

  wait_until(2, "09:15")
  expect cards_in_view(tab) == ["Clash: Ivo × Voa"]
  expect tab.texts(css(".problem .when"))[0].contains("~09:30")

  tab.scroll_by(css(".alerts > .cards"), 2000.0, 0.0)
  expect cards_in_view(tab) == ["Clash: Gil × Luz"]
  wait_until(2, "09:16")
  expect cards_in_view(tab) == ["Clash: Gil × Luz"]

  tap_in_list(tab, "Sala 1", "On now 09:15")
  expect cards_in_view(tab) == ["Passed over: João × Voa"]
}
