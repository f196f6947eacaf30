// The example in README.md, step by step. If this changes, so must that.
import test_tabs { BrowserTab, css, open_tab }
import ./pages { all_clear, in_room, summary, tap }
import ./real_days { paste }

with test_tabs

const example = """
  Sala 1;14:45
  Sala 1;15:00;Padaria Sol;João Lima;101;Ana
  Sala 2;15:25;Padaria Sol;Rita Nunes;102;Ana
  """

fn pass_20_minutes(tab: BrowserTab) {
  for _ in 0..4 { tab.click("+5 min") }
}

test "the example in README.md runs as it's shown" {
  set_time_limit(120s)
  tab = open_tab("/")
  for button in ["Start over", "Skip to the end"] { tap(tab, button) }
  expect tab.texts(css(".clock")) == ["14:48"]

  expect paste(tab, example).is_empty()
  tap(tab, "Begin in Sala 1")
  expect in_room(tab, "Sala 1", "footer > span") == ["Ours at ~15:04, next up", "Ana"]
  expect summary(tab) == all_clear

  pass_20_minutes(tab)
  tap(tab, "Finished in Sala 1")
  tap(tab, "Begin in Sala 1")
  expect in_room(tab, "Sala 1", ".pace") == ["Floor 1 · 18 min a case (1 timed)"]
  expect tab.texts(css(".problem :is(.when, h3, .why, .advice)")) == [
    "Clash Sala 2 · ~15:25, in 17 min",
    "Rita Nunes × Padaria Sol",
    "Ana has Sala 1 until ~15:26, and would be 2 min late.",
    "Diego takes this case. Ready by 15:14: 1 min to walk, 5 min to read.",
  ]

  tap(tab, "Hand to Diego")
  expect summary(tab) == all_clear

  pass_20_minutes(tab)
  for button in ["Settled in Sala 1", "Begin in Sala 2"] { tap(tab, button) }
  pass_20_minutes(tab)
  for button in ["Finished in Sala 2", "No agreement"] { tap(tab, button) }

  tab.click("See the report")
  tab.type(css("input[type=search]"), "Padaria")
  expect tab.texts(css("td > div > *")).filter(text => not text.is_empty()) == [
    "João Lima × Padaria Sol",
    "101",
    "Ana Ribeiro",
    "15:08–15:28",
    "Settled",
    "Send the agreement to the client",
    "Calendar the payment date",
    "Rita Nunes × Padaria Sol",
    "102",
    "Diego Nakamura",
    "15:28–15:48",
    "No agreement",
    "Calendar the next hearing or the judgment",
  ]
}
