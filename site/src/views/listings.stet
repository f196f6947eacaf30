// The setup panel that has the court's whole list.
import fields
import icons { Icon }
import extra/data_table { DataTable }
import ../board
import ../rules/day { Day }
import ../rules/hearing { HearingId }
import ../rules/minutes { time_text }
import ../rules/words { case_title, listing_name, room_name }
import ../sheets
import ./badges { CaseLink, Cover }

data Row { id: Int, room: Text, time: Text, case: Text, lawyer: Text, is_ours: Bool }
Row is fields.Fields

const columns = [
  data_table.column("case", "Case"),
  data_table.column("room", "Room", filter: true, width: 110),
  data_table.column("time", "Listed", width: 90),
  data_table.column("lawyer", "Lawyer", width: 160),
  data_table.actions_column("Correct"),
]

fn rows_of(day: Day) -> List<Row> {
  day.hearings
    .map((id, hearing) => Row {
      id: Int(id),
      room: room_name(day, id),
      time: time_text(hearing.listing.time),
      case: case_title(hearing),
      is_ours: hearing.is_ours(),
      lawyer: hearing.lawyer.map(lawyer => day.lawyers[lawyer].name) else "",
    })
    .sorted_by(row => (row.time[..], row.room[..]))
}

pub view ListPanel() {
  live rows = rows_of(board.day)
  live table = data_table.table(@rows, row => "{row.id}", columns)

  <section class="panel stack" aria-label="The court’s list">
    <header class="row">
      <h2>"The court’s list"</h2>
      <button
        class="end"
        disabled={board.day.rooms.is_empty()}
        on.click={sheets.open(:listing(none))}
      >
        <Icon name={icons.plus}/>"Add a case"
      </button>
      <button class="primary" on.click={sheets.open(:paste)}>
        <Icon name={icons.clipboard_paste}/>"Paste a list"
      </button>
    </header>
    if @rows.is_empty() {
      <p class="empty">
        "Paste the day’s list from a spreadsheet, and its rooms and lawyers are added with it. Or add a room, and then each case by hand."
      </p>
    } else {
      <DataTable table={@table} label="Listed cases">
        view cell(row, field) {
          match field {
            "case" => <span class.muted={not row.is_ours}><CaseLink id={HearingId(row.id)}/></span>
            "lawyer" => <span class="row"><Cover id={HearingId(row.id)}/></span>
            "actions" => <CorrectButton id={HearingId(row.id)}/>
            else => "{@table.cell_text(row, field)}"
          }
        }
      </DataTable>
    }
  </section>
}

view CorrectButton(id: HearingId) {
  day = board.day

  if day.hearings.get(id)?.stage == :waiting {
    <button
      class="ghost icon small"
      aria-label="Correct {listing_name(day, id)}"
      on.click={sheets.open(:listing(id))}
    >
      <Icon name={icons.pencil}/>
    </button>
  }
}
