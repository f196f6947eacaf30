// The screen where a day is set up.
import time { Date }
import ../board
import ../rules/boards { Board }
import ../rules/timings { Timings }

pub view Setup() {
  <div class="setup">
    <div class="stack"><DayPanel/></div>
  </div>
}

fn set_date(date: Date) {
  board.replace("changed the date", Board { day: board.day, timekeeping: :real(date) })
}

fn set_timings(timings: Timings) {
  board.change("changed the timings", (edit day, _) => day.set_timings(timings))
}

view DayPanel() {
  usual = board.day.timings

  <section class="panel stack" aria-label="The day">
    <h2>"The day"</h2>
    if board.date is some(date) {
      <label>"Date" <input type="date" value={date} on.change={set_date(value)}/></label>
    }
    <div class="timings">
      <label>
        "Minutes for a usual hearing"
        <input
          inputmode="numeric"
          value={usual.hearing}
          on.change={set_timings(Timings { ..usual, hearing: value })}
        />
      </label>
      <label>
        "Minutes to read a file"
        <input
          inputmode="numeric"
          value={usual.reading}
          on.change={set_timings(Timings { ..usual, reading: value })}
        />
      </label>
      <label>
        "Minutes to change rooms"
        <input
          inputmode="numeric"
          value={usual.corridor}
          on.change={set_timings(Timings { ..usual, corridor: value })}
        />
      </label>
      <label>
        "Extra minutes per floor"
        <input
          inputmode="numeric"
          value={usual.per_floor}
          on.change={set_timings(Timings { ..usual, per_floor: value })}
        />
      </label>
    </div>
  </section>
}
