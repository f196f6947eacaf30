// Entering a lawyer's bars under Setup.
import random
import test_tabs { BrowserTab, css }
import ../pages { enter, open_day, open_setup, saved_day, show_board, summary }
import ../real_days { add_to_team, open_at, paste, preview, saved_own_day }
import ../rules/office { add_case, ana, carla, empty_day, room_1 }

with test_tabs

test "barring a lawyer uncovers their case, with a warning that shows from any screen" {
  tab = open_setup(client: "Voa Sabiá")
  expect tab.count(css(".top-bar .flag")) == 0
  enter(tab, "Clients that Ana is barred from", "voa sabia")
  expect tab.texts(css(".top-bar .flag")) == ["1 uncovered"]
}

test "a bar covers a client whose name goes on after it" {
  client = "Banco Aurora S.A. - em recuperação judicial"
  tab = open_at(1, "09:00")
  add_to_team(tab, "Ana")
  enter(tab, "Clients that Ana is barred from", "Banco Aurora")
  expect preview(tab, "Sala 1;11:00;{client};Marta Souza;0801;Ana")[1..] == [
    "Sala 1, 11:00 is left uncovered, and not given to Ana. That lawyer is barred from representing this client.",
  ]

  tab.click("Add to the day")
  expect tab.texts(css(".lawyer small")) == ["Covers on this day’s list: {client}"]
  show_board(tab)
  expect tab.texts(css(".why")) == ["No lawyer has this case."] and tab.count(css(".advice")) == 0
  tab.click("Choose a lawyer for Sala 1, 11:00")
  expect tab.texts(css("[data-standing=ruled_out] .reason")) == ["Barred from this client."]
}

test "each lawyer is shown the clients that their own bars cover, in each spelling" {
  var day = empty_day()
  for client in ["BancoAurora Seguros", "Serasa", "Banco Aurora Seguros", "Sera S.A.", "Serasa"] {
    _ = add_case(edit day, room_1, "10:00", none, client: client)
  }

  day.set_bars(ana, ["Banco Aurora", "Conecta"])
  day.set_bars(carla, ["Sera S.A."])
  tab = open_day(day, "9:00")
  tab.click("Setup")
  expect [1, 2, 3].map(color => tab.texts(css(".lawyer.team-{color} small"))) == [
    [
      "Covers on this day’s list: Banco Aurora Seguros",
      "Not on this day’s list: Conecta. If it should be, check the spelling.",
    ],
    [],
    ["Covers on this day’s list: Serasa; Sera S.A."],
  ]
}

test "Enter keeps a bar as it's typed, whether that's whole words or half of one" {
  var day = empty_day()
  for client in ["Banco Aurora Seguros", "Banco Aurora S.A. - em recuperação", "Voa Sabiá"] {
    _ = add_case(edit day, room_1, "10:00", ana, client: client)
  }

  (typed, kept) = each(
    ("Banco Aurora", "Banco Aurora"),
    ("aurora ", "aurora"),
    ("Voa Sab", "Voa Sab"),
    ("voa sabia", "voa sabia"),
  )

  tab = open_day(day, "9:00")
  tab.click("Setup")
  enter(tab, "Clients that Ana is barred from", typed)
  expect saved_day(tab).lawyers[ana].barred == [kept]
}

const anas_bars = "Clients that Ana is barred from"

fn saved_bars(tab: BrowserTab) -> List<Text> { saved_own_day(tab).lawyers.values()[0].barred }

test "a short bar isn't swapped for a client whose name has its letters" {
  tab = open_at(2, "08:50")
  paste(tab, "Sala 1;10:00;Lojas Boitatá;João;1;Ana\nSala 2;13:00;Golden Cross;Rui;2;Ana")
  tab.click("Setup")
  for typed in ["Oi", "Gol"] { enter(tab, anas_bars, typed) }
  expect saved_bars(tab) == ["Oi", "Gol"]
  expect tab.texts(css(".lawyer small"))
    == ["Not on this day’s list: Oi, Gol. If it should be, check the spelling."]
  show_board(tab)
  expect tab.texts(css(".room .state .who")) == ["Ana", "Ana"]

  expect paste(tab, "Sala 1;11:00;Oi S.A.;Rita;3\nSala 2;12:00;Gol Linhas Aéreas;Eva;4;Ana") == [
    "Sala 2, 12:00 is left uncovered, and not given to Ana. That lawyer is barred from representing this client.",
  ]

  expect tab.texts(css(".is-uncovered h3")) == ["Rita × Oi S.A.", "Eva × Gol Linhas Aéreas"]
  expect tab.count(css(".advice")) == 0
}

test "half a word is kept as a bar, unless a suggestion is picked" {
  tab = open_at(2, "08:50")
  paste(tab, "Sala 1;10:00;Banco Aurora;João;1;Ana")
  tab.click("Setup")
  enter(tab, anas_bars, "Auro")
  expect saved_bars(tab) == ["Auro"] and tab.count(css(".top-bar .flag")) == 0
  expect tab.texts(css(".lawyer small"))
    == ["Not on this day’s list: Auro. If it should be, check the spelling."]

  tab.click("Undo")
  tab.type(anas_bars, "Auro")
  if each(false, true) {
    tab.click(css("[role=option]", text: "Banco Aurora"))
  } else {
    for key in ["down", "enter"] { tab.press(key) }
  }

  expect saved_bars(tab) == ["Banco Aurora"]
  show_board(tab)
  expect summary(tab) == "0 clashes · 1 uncovered"
}

test "a bar that matches no client is pointed out" {
  tab = open_setup(client: "Voa Sabiá")
  enter(tab, "Clients that Ana is barred from", "Voa Sábio")
  expect tab.texts(css(".lawyer small"))
    == ["Not on this day’s list: Voa Sábio. If it should be, check the spelling."]
}

const listed_clients: List<Text> = [
  "Lojas Boitatá",
  "Golden Cross",
  "Banco Aurora",
  "Banco Aurora Seguros",
  "Zenite Crédito, Financiamento S.A.",
]

// Nothing, parts of those names, whole words, a whole name, and names that aren't listed.
const typed_bars: List<Text> = [
  "",
  " ",
  "Oi",
  "Gol",
  "Auro",
  "aurora ",
  "Banco Aurora",
  "Zenite",
  "Conecta",
  `"Luz, Gás e Água"`,
]

test "the bars are just those that were typed or picked, however each was entered" {
  set_time_limit(120s)
  var dice = random.new(each(0..4)), day = empty_day(), wanted = List<Text>()
  for client in listed_clients {
    _ = add_case(edit day, room_1, "10:00", none, client: client)
  }

  tab = open_day(day, "9:00")
  tab.click("Setup")

  for _ in 0..16 {
    typed = typed_bars[dice.below(typed_bars.size)]
    tab.click(anas_bars)
    if not typed.is_empty() { tab.type(anas_bars, typed) }
    offered = tab.texts(css("[role=option]")).filter(text => listed_clients.has(text))
    var bar: Text = typed.trim()
    match (dice.below(7), offered.last()) {
      (0, some(client)) => {
        tab.click(css("[role=option]:last-child"))
        bar = client
      }
      (1, some(client)) => {
        for _ in 0..=offered.size {
          if tab.texts(css("[role=option][aria-selected=true]")) != [client] { tab.press("down") }
        }

        tab.press("enter")
        bar = client
      }
      (2, _) => tab.click("New lawyer")
      (3, _) => for key in [",", "enter"] { tab.press(key) }
      // Backspace puts the last bar back in the field.
      (4, _) if not bar.is_empty() => for key in ["enter", "backspace", "enter"] { tab.press(key) }
      else => for key in ["enter", "enter"] { tab.press(key) }
    }

    if not bar.is_empty() and not wanted.has(bar) { wanted.push(bar) }
    expect saved_day(tab).lawyers[ana].barred == wanted
  }
}

const three_clients = """
  Sala 1;10:00;Oi S.A.;João;1;Ana
  Sala 2;11:00;Gol Linhas Aéreas;Rui;2;Ana
  Sala 2;12:00;Luz;Eva;3;Ana
  """

test "a semicolon separates two bars, and each uncovers its client's case" {
  tab = open_at(1, "09:00")
  paste(tab, three_clients)
  tab.click("Setup")
  enter(tab, anas_bars, "Oi; Gol")
  expect saved_bars(tab) == ["Oi", "Gol"]
  expect tab.texts(css(".lawyer small"))
    == ["Covers on this day’s list: Gol Linhas Aéreas; Oi S.A."]
  expect tab.texts(css("td .who, td .flag")) == ["Uncovered", "Uncovered", "Ana"]
}
