// The screen where a day is set up.
import time { Date }
import ../board
import ../edits
import ../rules/timings { Timings }
import ./listings { ListPanel }
import ./team { RoomsPanel, TeamPanel }

pub view Setup() {
  <div class="setup">
    <ListPanel/>
    <div class="stack"><DayPanel/><TeamPanel/><RoomsPanel/></div>
  </div>
}

view DayPanel() {
  usual = board.day.timings

  <section class="panel stack" aria-label="The day">
    <h2>"The day"</h2>
    if board.date is some(date) { <DateField date={date}/> }
    <div class="timings">
      <label>
        "Minutes for a usual hearing"
        <input
          inputmode="numeric"
          value={usual.hearing}
          on.change={edits.set_timings(Timings { ..usual, hearing: value })}
        />
      </label>
      <label>
        "Minutes to read a file"
        <input
          inputmode="numeric"
          value={usual.reading}
          on.change={edits.set_timings(Timings { ..usual, reading: value })}
        />
      </label>
      <label>
        "Minutes to change rooms"
        <input
          inputmode="numeric"
          value={usual.corridor}
          on.change={edits.set_timings(Timings { ..usual, corridor: value })}
        />
      </label>
      <label>
        "Extra minutes per floor"
        <input
          inputmode="numeric"
          value={usual.per_floor}
          on.change={edits.set_timings(Timings { ..usual, per_floor: value })}
        />
      </label>
    </div>
  </section>
}

// A browser reports each half-typed date as a change. So until the entry ends, each date takes the
// place of the one before, which leaves neither a step for Undo nor a mark on the day.
view DateField(date: Date) {
  var has_made_step = false

  <label>
    "Date"
    <input
      type="date"
      value={date}
      on.change={@has_made_step = edits.set_date(value, replaces_last: @has_made_step)}
      on.keydown.enter={@has_made_step = false}
      on.pointerdown={@has_made_step = false}
      on.blur={@has_made_step = false}
    />
  </label>
}
