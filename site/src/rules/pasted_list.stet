// Reads the court's list as it's pasted from a spreadsheet. list_import.stet adds it to a day.
import csv
import unicode
import ./day { Floor }
import ./hearing { Matter }
import ./minutes { Minute, read_time }
import ./name_keys { name_key }

// A list with no headings has its columns in this order.
table Column | headings: List<Text> {
  room       | ["room", "sala"]
  time       | ["time", "hora", "horario"]
  client     | ["client", "cliente"]
  claimant   | ["claimant", "autor", "autora"]
  number     | ["number", "processo", "numero"]
  lawyer     | ["lawyer", "advogado", "advogada"]
  floor      | ["floor", "andar"]
}

pub data Line { room: Text, floor: Floor?, time: Minute, matter: Matter?, lawyer: Text }

pub data BadList { reason: Text }

// `number` is the one that a spreadsheet shows beside the row.
data Row { number: Size, cells: List<Text> }

pub fn read_list(pasted: Str) -> List<Line> fails BadList {
  rows = read_rows(pasted)
  top = rows.find_where(row => contents(row, columns: []) is not none) else return []
  headings = read_headings(rows[top])
  first = if headings is none { top } else { top + 1 }
  columns = headings else Column.all.map(column => some(column))

  var lines = List<Line>()
  for row in rows[first..] {
    cells = contents(row, columns) else continue
    lines.push(read_line(cells, columns) catch bad {
      fail BadList { reason: "Row {row.number}: {bad.reason}" }
    })
  }

  lines
}

fn read_rows(pasted: Str) -> List<Row> fails BadList {
  text = pasted.replace("\u{feff}", "")
  separator = csv.guess_separator(text)
  repaired = csv.repair(text, separator)
  var reader = csv.reader(repaired, separator), rows = List<Row>()
  loop {
    has_row = reader.next() catch e { fail BadList { reason: "{e}" } }
    if not has_row { return rows }
    rows.push(Row { number: reader.row_number, cells: reader.row })
  }
}

// The column that each cell names, or none if this isn't a row of headings.
fn read_headings(row: Row) -> List<Column?>? fails BadList {
  columns =
    row.cells.map(cell => Column.all.first_where(column => column.headings.has(name_key(cell))))
  if not (columns.has(some(:room)) and columns.has(some(:time))) { return none }
  if not columns.has(some(:client)) {
    fail BadList {
      reason: "There’s no Client column, which is how our cases are told from the rest.",
    }
  }

  columns
}

// This alone decides what is empty. It gives a row's cells, trimmed and with "" for each empty one,
// or none if they all are.
fn contents(row: Row, columns: [Column?]) -> List<Text>? {
  lawyers_cell = columns.find(some(:lawyer))
  var cells = List<Text>()
  for at, cell in row.cells {
    is_empty = has_only_dashes(cell) or (lawyers_cell == at and names_nobody(cell))
    cells.push(if is_empty { "" } else { unicode.trim(cell) })
  }

  if cells.all(cell => cell.is_empty()) { none } else { cells }
}

// Spreadsheets often have a dash where there's nothing to enter.
fn has_only_dashes(cell: Str) -> Bool {
  unicode
    .trim_where(
      cell,
      it => it.is_space() or unicode.is_default_ignorable(it) or unicode.category(it).label == "Pd",
    )
    .is_empty()
}

// What a spreadsheet has for a lawyer while nobody is assigned.
const placeholders: List<Text> = ["A definir", "A confirmar", "A designar", "Sem advogado", "TBD"]

// A cell with no letter or digit, such as "?", names nobody either.
fn names_nobody(cell: Str) -> Bool {
  key = name_key(cell)
  key.is_empty() or placeholders.any(words => name_key(words) == key)
}

fn cell_in(column: Column, cells: [Text], columns: [Column?]) -> Text {
  cells.get(columns.find(some(column)) else return "") else ""
}

fn read_line(cells: [Text], columns: [Column?]) -> Line fails BadList {
  [room, time, client, claimant, number, lawyer, floor] =
    Column.all.map(column => cell_in(column, cells, columns)) else panic("there are seven columns")
  if room.is_empty() { fail BadList { reason: "the room is missing." } }
  minute = read_time(time) else fail BadList { reason: "“{time}” isn’t a time such as 09:30." }
  level = if floor.to_int() is some(n) { Floor.of(n) } else { none }
  if level is none and not floor.is_empty() {
    fail BadList { reason: "“{floor}” isn’t a floor’s number." }
  }

  // Without this, one of the firm's cases would quietly be taken for another firm's.
  if client.is_empty() and not lawyer.is_empty() {
    fail BadList { reason: "it has a lawyer but no client." }
  }

  matter = if client.is_empty() { none } else { some(Matter { number, client, claimant }) }
  Line { room, floor: level, time: minute, matter, lawyer }
}
