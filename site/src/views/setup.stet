// The screen where a day is set up.
import ../board
import ../edits
import ../rules/timings { Timings }
import ./listings { ListPanel }
import ./team { RoomsPanel, TeamPanel }

pub view Setup() {
  <div class="setup">
    <ListPanel/>
    <div class="stack"><DayPanel/><TeamPanel/><RoomsPanel/></div>
  </div>
}

view DayPanel() {
  usual = board.day.timings

  <section class="panel stack" aria-label="The day">
    <h2>"The day"</h2>
    if board.date is some(date) {
      <label>"Date" <input type="date" value={date} on.change={edits.set_date(value)}/></label>
    }
    <div class="timings">
      <label>
        "Minutes for a usual hearing"
        <input
          inputmode="numeric"
          value={usual.hearing}
          on.change={edits.set_timings(Timings { ..usual, hearing: value })}
        />
      </label>
      <label>
        "Minutes to read a file"
        <input
          inputmode="numeric"
          value={usual.reading}
          on.change={edits.set_timings(Timings { ..usual, reading: value })}
        />
      </label>
      <label>
        "Minutes to change rooms"
        <input
          inputmode="numeric"
          value={usual.corridor}
          on.change={edits.set_timings(Timings { ..usual, corridor: value })}
        />
      </label>
      <label>
        "Extra minutes per floor"
        <input
          inputmode="numeric"
          value={usual.per_floor}
          on.change={edits.set_timings(Timings { ..usual, per_floor: value })}
        />
      </label>
    </div>
  </section>
}
