import json
import ./day { Refusal }
import ./office { Pick, add_case, add_other, ana, at, empty_day, room_1 }
import ./pasted_list { read_list }

fn add_rows(edit day: Day, rows: [Text]) -> Imported {
  add_lines(edit day, read_list(rows.join("\n")), 0)
}

test "a list that is pasted twice is added once, though two of its lines are alike" {
  var day = Day()
  rows: List<Text> = ["Room 1,9:00", "room 1,9:00", "Room 2,9:00,Voa,Maria,1,Ana,3"]
  expect add_rows(edit day, rows)
    == Imported { ours: 1, others: 2, notes: ["Ana joins the team, with no bars yet."] }
  expect add_rows(edit day, rows) == Imported { repeated: 3 }
  expect day.rooms.values().map(room => room.floor) == [1, 3] and day.hearings.size == 3
}

test "a list can't give a case to a barred lawyer, even by first name alone" {
  var day = empty_day()
  day.rename_lawyer(ana, "Ana Ribeiro")
  day.set_bars(ana, ["Voa Sabiá"])
  imported = add_rows(edit day, ["Room 1,9:00,VOA SABIA,Maria,1,ana"])
  expect day.hearings.values()[0].lawyer is none and day.lawyers.size == 3
  expect imported.notes.size == 1
}

test "a barred lawyer isn't taken for someone new because the list gives her title" {
  var day = empty_day()
  day.set_bars(ana, ["Voa Sabiá"])
  imported = add_rows(edit day, ["Room 1,9:00,Voa Sabiá,Maria,1,Dra. Ana"])
  expect day.hearings.values()[0].lawyer is none and day.lawyers.size == 3
  expect imported.notes == [
    "Room 1, 09:00 is left uncovered, since “Dra. Ana” may be Ana. Spell the name as the team has it, or first add them to the team.",
  ]
}

const forms_of_one_name: List<Text> = [
  "Ana", "Ana Ribeiro", "Ribeiro", "Ribeiro, Ana", "Ana R.", "A. L. Ribeiro", "A.Ribeiro",
  "ANA LUCIA", "Ana Lúcia Ribeiro (OAB 1234)",
]

const titles_used: List<Text> = ["", "Dra. ", "Dra.", "Drª ", "Dr(a). ", "Doutora ", "Adv. "]

test "one person is never on the team twice, however the list and the team name her" {
  form = "{each(titles_used)}{each(forms_of_one_name)}"
  (on_team, on_list) = each(("Ana Lúcia Ribeiro", form[..]), (form[..], "Ana Lúcia Ribeiro"))
  var day = empty_day()
  day.rename_lawyer(ana, on_team)
  day.set_bars(ana, ["Voa"])
  if each(false, true) { _ = day.add_lawyer("Ana Souza") }
  team = day.lawyers.keys()
  imported = add_rows(edit day, ["Room 1;9:00;Voa;Maria;1;{on_list}"])
  expect day.lawyers.keys() == team
  expect day.hearings.values()[0].lawyer is none and imported.notes.size == 1
}

test "someone who only shares part of a name joins the team, and gets the case" {
  name = each("Ana Souza", "Paulo Ribeiro", "Dra. Anabela", "Ana S.", "Dr. Diego")
  var day = empty_day()
  day.rename_lawyer(ana, "Dra. Ana Ribeiro")
  _ = add_rows(edit day, ["Room 1;9:00;Voa;Maria;1;{name}"])
  expect day.hearings.values()[0].lawyer.map(id => day.lawyers[id].name) == name
}

test "a case that the court has moved isn't listed a second time" {
  var day = Day()
  _ = add_rows(edit day, ["Room 1,9:00,Voa,Maria,12"])
  imported = add_rows(edit day, ["Room 1,9:30,Voa,Maria,12"])
  expect day.hearings.size == 1 and imported.repeated == 1 and imported.notes.size == 1
}

test "a dash isn't a lawyer, and cases that have no number aren't the same case" {
  var day = Day()
  number = each("-", "s/n")
  rows: List<Text> = ["Room 1;9:00;Voa;Maria;{number};-", "Room 2;9:30;Luz;Rui;{number};-"]
  expect add_rows(edit day, rows) == Imported { ours: 2 }
  expect day.lawyers.is_empty()
}

fn result_of_pasting(cells: [Text]) -> Text {
  var day = Day()
  lines = read_list(cells.join(";")) catch bad { return bad.reason }
  _ = add_lines(edit day, lines, 0)
  json.encode(day)
}

test "in every column, a cell that has only dashes or spaces is an empty one" {
  var cells: List<Text> = ["Room 1", "9:00", "Voa", "Maria", "1", each("Ana", ""), "2"]
  column = each(0..7)
  cells[column] = ""
  expected = result_of_pasting(cells)
  cells[column] = each("-", " -- ", "–", "—", "- -", "\u{a0}", "\u{200b}")
  expect result_of_pasting(cells) == expected
}

const words_for_nobody: List<Text> = [
  "", "A definir", "A confirmar", "A designar", "Sem advogado", "TBD", "T.B.D.", "À definir",
]

test "in any row, a lawyer's cell that names nobody is an empty one, however it's written" {
  (before, after) = each(("", ""), ("", "?"), ("(", ")"), ("* ", "…"), ("[", "]!\u{a0}"))
  words = each(words_for_nobody)
  spelled = each(words[..], words.upper_ascii(), words.lower_ascii(), words.replace(" ", " - "))
  for row in ["Room 1;9:00;Voa;Maria;1", "Room 1;9:00;;;", ";;;;"] {
    rows = "Room 2;9:00;Luz;Rui;2;Ana\n{row}"
    expect result_of_pasting([rows, "{before}{spelled}{after}"]) == result_of_pasting([rows, ""])
  }
}

test "any other wording is a lawyer's name" {
  name = each("Estagiário", "Definir", "A definir amanhã", "Ana (a confirmar)", "N/A", "X", "2")
  var day = Day()
  _ = add_rows(edit day, ["Room 1;9:00;Voa;Maria;1;{name}"])
  expect day.hearings.values()[0].lawyer.map(id => day.lawyers[id].name) == name
}

test "someone who is on the team under such a name stays, and is given no more pasted cases" {
  name = each("A definir", "?")
  var day = empty_day()
  day.rename_lawyer(ana, name)
  _ = add_case(edit day, room_1, "9:00", ana)
  expect add_rows(edit day, ["Room 2;10:00;Voa;Rui;2;{name}"]) == Imported { ours: 1 }
  expect day.hearings.values().map(hearing => hearing.lawyer) == [some(ana), none]
  expect day.lawyers[ana].name == name
}

test "a new room's floor can be on a later row" {
  var day = Day()
  _ = add_rows(edit day, ["Room 1,9:00", "Room 1,9:30,,,,,4"])
  expect day.rooms.values()[0].floor == 4
}

// Each way to group four digits, and some shorter numbers.
const room_numbers: List<List<Text>> = [
  ["1101"], ["1", "101"], ["11", "01"], ["110", "1"], ["1", "1", "01"], ["1", "10", "1"],
  ["11", "0", "1"], ["1", "1", "0", "1"], ["11", "1"], ["11"], [],
]

// A room's name, in one of several styles. A character that can't be seen parts no digits.
fn spelled_room(numbers: [Text], style: Pick) -> Text {
  match style {
    0 => "Salão {numbers.join(".")} B"
    1 => "SALAO{numbers.join(" ")}B"
    2 => "salao - {numbers.join(" / ")}-b."
    else => "(Sa lão) {numbers.join("–").replace("10", "1\u{200b}0")}, B"
  }
}

test "two names are one room just when their digits are grouped alike, and each keeps its floor" {
  (first, second) = (each(room_numbers), each(room_numbers))
  (one, other) = (spelled_room(first, each(0..4)), spelled_room(second, each(0..4)))
  var day = Day()
  _ = add_rows(edit day, ["{one};9:00;;;;;", "{other};9:30;;;;;7", "{one};10:00;;;;;3"])
  (a, b) = (room_named(day, one), room_named(day, other))
  expect (a == b) == (first == second)
  expect day.hearings.values().map(hearing => some(hearing.listing.room)) == [a, b, a]
  expect day.rooms.values().map(room => room.floor) == if first == second { [7] } else { [3, 7] }
}

test "a row of ours takes the place of the first waiting case that no other row has matched" {
  var day = empty_day()
  ids = List.filled_by(5, _ => add_other(edit day, room_1, "9:00"))
  day.remove_hearing(ids[0])
  day.skip(ids[2], at("9:00"))
  expect add_rows(edit day, ["Room 1;9:00;Voa;Maria;1;Ana", "Room 1;9:00"]) == Imported {
    ours: 1,
    repeated: 1,
    notes: ["At Room 1, 09:00, Maria × Voa takes the place of another firm’s case."],
  }

  expect ids[1..].map(id => day.hearings[id].lawyer) == [none, none, some(ana), none]
  expect day.hearings.size == 4 and day.hearings[ids[3]].readers == [ana]
}

test "a row that takes another firm's place can't give its case to a barred lawyer" {
  var day = empty_day()
  day.set_bars(ana, ["Voa"])
  case = add_other(edit day, room_1, "9:00")
  expect add_rows(edit day, ["Room 1;9:00;Voa Sabiá;Maria;1;Ana"]).notes.size == 2
  expect day.hearings[case].is_ours() and day.hearings[case].lawyer is none
}

test "a row with no client is left out for a case of ours, even one that has been called" {
  var day = empty_day()
  day.call(add_case(edit day, room_1, "9:00", ana), at("9:00"))
  expect add_rows(edit day, ["Room 1;9:00", "Room 1;9:00", "Room 2;9:00", "Room 1;9:01"])
    == Imported {
      others: 3,
      repeated: 1,
      notes: [
        "At Room 1, 09:00, the row with no client is taken to be Maria × Banco Aurora, and is left out.",
      ],
    }
}

test "a case that a later row has matched by its number pairs with nothing" {
  var day = empty_day()
  _ = add_case(edit day, room_1, "9:00", ana)
  theirs = add_other(edit day, room_1, "9:30")
  imported = add_rows(edit day, ["Room 1;9:00", "Room 1;9:30;Banco Aurora;Maria;1;Diego"])
  expect (imported.ours, imported.others, imported.repeated) == (0, 1, 1)
  expect imported.notes[1..]
    == ["The case at Room 1, 09:00 stays with Ana, though the list gives Diego."]
  expect not day.hearings[theirs].is_ours() and day.lawyers.size == 3
}

test "a known case's lawyer and a known room's floor are pointed out only if they differ" {
  var day = empty_day()
  day.rename_lawyer(ana, "Ana Ribeiro")
  _ = add_case(edit day, room_1, "9:00", ana)
  _ = add_case(edit day, room_1, "9:30", none)
  before = json.encode(day)
  (first, second) = ("Room 1;9:00;Banco Aurora;Maria;1", "Room 1;9:30;Banco Aurora;Maria;2")
  expect add_rows(edit day, ["{first};{each("ana", "")};1", second]).notes.is_empty()
  expect add_rows(edit day, ["{first};Ana;0", "{second};Diego;0"]).notes == [
    "Room 1 stays on floor 1, though the list gives floor 0.",
    "The case at Room 1, 09:30 stays without a lawyer, though the list gives Diego.",
  ]

  expect json.encode(day) == before
}

// There are few rooms and times, so that many hearings share both.
data Slot { is_upstairs: Bool, is_later: Bool }

fn Slot.row(self) -> Text {
  "Room {if @is_upstairs { 3 } else { 1 }};09:{if @is_later { "15" } else { "00" }}"
}

type Owner = another_firm | us | us_with_no_number

// The court's list names no client, and ours has no other firm's case.
type Source = court | firm | both

test "a day has each real hearing once, from whichever lists it's pasted and in whatever order" (
  hearings: List<(Slot, Owner)>,
  sources: List<Source>,
) {
  full = List.filled_by(hearings.size, i => match hearings[i] {
    (slot, :another_firm) => slot.row()
    (slot, :us) => "{slot.row()};Voa;Maria {i};{i};Ana"
    (slot, :us_with_no_number) => "{slot.row()};Voa;Maria {i};;Ana"
  })

  var day = empty_day()
  for source in sources + each([Source.court, Source.firm], [Source.firm, Source.court]) {
    _ = add_rows(edit day, match source {
      :court => hearings.map(it => it.0.row())
      :firm => full.filter(row => row.contains("Voa"))
      :both => full
    })
  }

  listed = day.hearings.map((id, hearing) => {
    place = listing_name(day, id).replace(", ", ";")
    matter = hearing.listing.matter else return place
    lawyer = hearing.lawyer.map(it => day.lawyers[it].name) else "nobody"
    "{place};{matter.client};{matter.claimant};{matter.number};{lawyer}"
  })

  expect listed.sorted() == full.sorted()
}

data AnyRow { slot: Slot, client: Pick, number: Pick, lawyer: Pick, floor: Pick }

fn AnyRow.text(self) -> Text {
  if @client < 2 { return "{@slot.row()};;;;;{@floor}" }
  (number, lawyer) = (["", "s/n", "1", "2"][@number], ["", "Ana", "Dra. Ana", "Diego"][@lawyer])
  "{@slot.row()};{["Voa", "Luz"][@client - 2]};Maria;{number};{lawyer};{@floor}"
}

test "pasting the same list twice in a row changes nothing the second time" (
  earlier: List<AnyRow>,
  taps: List<Pick>,
  rows: List<AnyRow>,
) {
  var day = empty_day()
  day.set_bars(ana, ["Luz"])
  _ = add_rows(edit day, earlier.map(row => row.text()))
  for i, id in day.hearings.keys() {
    {
      match taps.get(i) {
        some(0) => day.call(id, at("9:00"))
        some(1) => day.skip(id, at("9:00"))
        some(2) => day.remove_hearing(id)
        else => {}
      }
    } catch Refusal(_) {}
  }

  _ = add_rows(edit day, rows.map(row => row.text()))
  once = json.encode(day)
  again = add_rows(edit day, rows.map(row => row.text()))
  expect json.encode(day) == once
    and (again.ours, again.others, again.repeated) == (0, 0, rows.size)
}
