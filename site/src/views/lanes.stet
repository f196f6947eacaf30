// The timeline, which has a lane for each lawyer.
import icons { Icon }
import widgets/menus
import ../board
import ../rules/explain
import ../rules/lawyer { LawyerId }
import ../rules/minutes { later, time_text }
import ../rules/timeline { Block, Span, lane }
import ../rules/words { case_title, room_name, room_tag, short_name }
import ../sheets
import ../taps
import ./badges { LawyerChip, team_color }

const break_lengths: List<Size> = [15, 30, 60]

pub view Lanes() {
  var shows_whole_day = false
  live span = if @shows_whole_day or board.tense == :past {
    timeline.whole_day(board.plan)
  } else {
    timeline.next_hours(board.plan)
  }

  live uncovered = lane(board.plan, none, @span)
  day = board.day

  <section class="lanes" aria-label="Lawyers">
    <header>
      <h2>"Lawyers"</h2>
      if board.tense != :past {
        <ul class="legend team-1" aria-hidden="true">
          <li><span class="block" data-kind="in_session"></span>"In session"</li>
          <li><span class="block" data-kind="expected"></span>"Expected"</li>
          <li><span class="block" data-kind="clash"></span>"Clash"</li>
          <li><span class="block" data-kind="proposed"></span>"Proposed"</li>
        </ul>
        <div class="segmented">
          <button
            class="small"
            aria-pressed={not @shows_whole_day}
            on.click={@shows_whole_day = false}
          >
            "Next hours"
          </button>
          <button class="small" aria-pressed={@shows_whole_day} on.click={@shows_whole_day = true}>
            "Whole day"
          </button>
        </div>
      }
    </header>
    <div class="scroller">
      <div class="chart">
        <Axis span={@span}/>
        for id in day.lawyers.keys() key id {
          <div
            class="lane team-{team_color(day, id)}"
            role="group"
            aria-label="{short_name(day, id)}’s cases"
          >
            <div class="name"><LawyerMenu id={id}/></div>
            <Track blocks={lane(board.plan, id, @span)} span={@span}/>
          </div>
        }
        if not @uncovered.is_empty() {
          <div class="lane team-0" role="group" aria-label="Cases with no lawyer">
            <div class="name"><span class="flag uncovered">"No lawyer"</span></div>
            <Track blocks={@uncovered} span={@span}/>
          </div>
        }
      </div>
    </div>
  </section>
}

view Axis(span: Span) {
  <div class="axis" aria-hidden="true">
    for tick in span.ticks() {
      <span class="tick" style.left="{span.percent(tick)}%">{time_text(tick)}</span>
    }
    if board.tense != :past and span.from <= board.now <= span.to {
      <span class="now" style.left="{span.percent(board.now)}%"></span>
    }
  </div>
}

view Track(blocks: [Block], span: Span) {
  day = board.day
  rows = 1 + (blocks.map(block => block.row).max() else 0)

  <div class="track" style.height="{max(28, rows * 20)}px">
    for block in blocks {
      hearing = day.hearings.get(block.hearing) else continue
      room = room_name(day, block.hearing)
      times = if board.tense == :past and hearing.is_in_session() {
        "since {time_text(block.start)}"
      } else {
        "{time_text(block.start)}–{time_text(block.end)}"
      }

      summary = "{room}, {times}, {block.kind.label}"
      <button
        class="plain block"
        data-kind={block.kind.name}
        aria-label={summary}
        data-tip="{case_title(hearing)} · {summary}"
        style.left="{span.percent(block.start)}%"
        style.width="{span.percent(block.end) - span.percent(block.start)}%"
        style.top="{block.row * 100 / rows}%"
        style.height="{100 / rows}%"
        on.click={sheets.open(:case(block.hearing))}
      >
        {room_tag(room)}
      </button>
    }
  </div>
}

view LawyerMenu(id: LawyerId) {
  outlook = board.plan.outlook
  lawyer = outlook.day.lawyers.get(id) else return

  <menus.Menu
    class="plain"
    aria-label="Where {short_name(outlook.day, id)} is"
    disabled={outlook.day.is_in_hearing(id)}
  >
    view label() {
      <LawyerChip id={id}/>
      <small class="whereabouts">
        {explain.whereabouts_text(outlook, id)}
        if not outlook.day.is_in_hearing(id) { <Icon name={icons.chevron_down}/> }
      </small>
    }
    if lawyer.is_away(board.now) {
      <menus.MenuItem on.click={taps.set_presence(id, :out_until(board.now))}>
        "Is back"
      </menus.MenuItem>
    }
    for length in break_lengths {
      <menus.MenuItem on.click={taps.set_presence(id, :out_until(later(board.now, length)))}>
        "Out for {length} min"
      </menus.MenuItem>
    }
    if lawyer.presence != :gone {
      <menus.MenuItem on.click={taps.set_presence(id, :gone)}>
        "Has left for the day"
      </menus.MenuItem>
    }
  </menus.Menu>
}
