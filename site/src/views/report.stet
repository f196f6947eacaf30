// The report that the day ends with.
import browser
import icons { Icon }
import locale
import extra/data_table
import ../board
import ../rules/hearing { HearingId, Outcome }
import ../rules/report { Row, Totals }
import ../rules/words { money_text }
import ./badges { CaseLink, LawyerChip, team_color }
import ./follow_up { TaskList }

const columns = [
  data_table.column("case", "Case", also_shows: ["number", "note"]),
  data_table.column("listed", "Listed", width: 90),
  data_table.column("room", "Room", filter: true, width: 110),
  data_table.column("client", "Client", filter: true, hidden: true),
  data_table.column("attendance", "Attendance", width: 190, also_shows: ["heard"]),
  data_table.column("outcome", "Outcome", filter: true, width: 160),
  data_table.column("follow_up", "Follow-up", sortable: false),
]

fn download() {
  Files.download(File([report.spreadsheet(board.day)], "hearing-day-report.csv"))
}

pub view Report() {
  live totals = report.totals(board.day)
  live rows = report.rows(board.day)
  live table = data_table.table(@rows, row => "{row.id}", columns, is_paged: false)

  <div class="report">
    <header>
      <hgroup>
        <h2>
          if board.date is some(date) {
            "Report for {locale.date(date, :long)}"
          } else {
            "Report for the practice day"
          }
        </h2>
        <p class="standing">{standing_text(@totals)}</p>
      </hgroup>
      <div class="row actions">
        <button on.click={Window.print()}><Icon name={icons.printer}/>"Print"</button>
        <button class="primary" on.click={download()}>
          <Icon name={icons.download}/>"Download CSV"
        </button>
      </div>
    </header>
    <div class="summary">
      <Figures totals={@totals}/>
      <OutcomeTally heard={@totals.heard}/>
      <LawyerTally/>
    </div>
    <div class="panel stack">
      <div class="toolbar"><data_table.Toolbar table={@table}/></div>
      <data_table.Table table={@table} label="Our cases" empty="None of our cases is listed yet.">
        view cell(row, field) {
          match field {
            "case" => <div>
              <CaseLink id={HearingId(row.id)}/>
              <small>{row.number}</small>
              if not row.note.is_blank() { <small class="note">{row.note}</small> }
            </div>
            "attendance" => <div><span>{row.attendance}</span><small>{row.heard}</small></div>
            "outcome" => <div>
              <span>{row.outcome}</span>
              if row.amount is some(amount) { <small>{money_text(amount)}</small> }
            </div>
            "follow_up" => <TaskList id={HearingId(row.id)}/>
            else => "{@table.cell_text(row, field)}"
          }
        }
      </data_table.Table>
    </div>
  </div>
}

fn standing_text(totals: Totals) -> Text {
  if totals.cases == 0 { return "There is nothing to report yet." }
  if totals.heard == totals.cases { return "Every case has been heard." }
  "{(totals.cases - totals.heard).with_noun("case is", "cases are")} still open."
}

view Figures(totals: Totals) {
  <dl class="panel figures">
    <div><dt>"Heard"</dt><dd>"{totals.heard} of {totals.cases}"</dd></div>
    <div>
      <dt>"With our lawyer there"</dt>
      <dd class.danger={totals.attended < totals.heard}>"{totals.attended} of {totals.heard}"</dd>
    </div>
    <div>
      <dt>"Agreed in settlements"</dt>
      <dd>
        {money_text(totals.agreed)}
        if totals.amounts_missing > 0 {
          <small class="warning">
            " {totals.amounts_missing.with_noun("amount", "amounts")} not entered"
          </small>
        }
      </dd>
    </div>
    <div><dt>"Follow-ups done"</dt><dd>"{totals.tasks_done} of {totals.tasks}"</dd></div>
  </dl>
}

view OutcomeTally(heard: Size) {
  <section class="panel" aria-label="Outcomes">
    <h3>"Outcomes"</h3>
    for outcome in Outcome.all {
      <Tally count={report.outcome_count(board.day, outcome)} most={heard}>{outcome.label}</Tally>
    }
  </section>
}

view LawyerTally() {
  most = board.day.lawyers.keys().map(id => report.attended_count(board.day, id)).max() else 0

  <section class="panel" aria-label="Hearings attended">
    <h3>"Hearings attended"</h3>
    for id in board.day.lawyers.keys() key id {
      <div class="team-{team_color(board.day, id)}">
        <Tally count={report.attended_count(board.day, id)} most={most}>
          <LawyerChip id={id}/>
        </Tally>
      </div>
    }
  </section>
}

view Tally(count: Size, most: Size, children: view()) {
  <p class="tally">
    <span>children()</span>
    <span class="gauge"><span style.width="{count * 100 / max(most, 1)}%"></span></span>
    <b>"{count}"</b>
  </p>
}
