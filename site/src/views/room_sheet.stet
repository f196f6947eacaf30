// A room's whole list, for when it calls cases out of order or the coordinator has to catch up.
import ../board
import ../rules/explain
import ../rules/hearing { HearingId, RoomId }
import ../rules/minutes { later, time_text }
import ../rules/progress { progress }
import ../rules/words { floor_and_pace_text }
import ../sheets
import ../taps
import ./badges { CaseLink, Cover }
import ./sheet_frame { SheetFrame }

const recess_lengths: List<Size> = [15, 30, 60]

pub view RoomSheet(id: RoomId) {
  // The list goes with the room's card, even if it was another tab that closed the room.
  task leave_closed_room {
    run while board.day.rooms.get(id)?.is_closed == true

    sheets.close()
  }

  room = board.day.rooms.get(id) else return
  state = progress(board.plan.outlook, id)

  <SheetFrame title={room.name} subtitle={floor_and_pace_text(room, state.prospect?.pace)}>
    <div class="row recess">
      if room.resumes_at > board.now {
        <span>"In recess until {time_text(room.resumes_at)}"</span>
        <button class="small" on.click={taps.set_recess(id, none)}>"End the recess"</button>
      } else {
        <span class="muted">"Recess for"</span>
        for length in recess_lengths {
          <button class="small" on.click={taps.set_recess(id, later(board.now, length))}>
            "{length} min"
          </button>
        }
      }
      <button class="small end" on.click={taps.close_room(id)}>"Close for the day"</button>
    </div>
    if state.list.is_empty() { <p class="empty">"Nothing is listed in this room."</p> }
    <ol class="docket" tabindex="-1">
      for hearing in state.list key hearing {
        <Line id={hearing} is_room_busy={state.in_session is not none}/>
      }
    </ol>
  </SheetFrame>
}

view Line(id: HearingId, is_room_busy: Bool) {
  outlook = board.plan.outlook
  hearing = outlook.day.hearings.get(id) else return
  time = time_text(hearing.listing.time)

  <li class.is-finished={not hearing.is_unfinished()} class.is-on={hearing.is_in_session()}>
    <b>{time}</b>
    <div class="about">
      <p class.is-ours={hearing.is_ours()}><CaseLink id={id}/><Cover id={id}/></p>
      <small>{explain.stage_text(outlook, id)}</small>
    </div>
    if hearing.is_pending() {
      <div class="buttons">
        if hearing.stage == :waiting and not hearing.is_ours() {
          <button
            class="small ghost"
            aria-label="Already heard {time}"
            on.click={taps.mark_heard(id)}
          >
            "Heard"
          </button>
        }
        <button class="small ghost" aria-label="Skip {time}" on.click={taps.skip(id)}>
          "Skip"
        </button>
        <button
          class="small"
          aria-label="Begin {time}"
          disabled={is_room_busy}
          on.click={taps.call(id)}
        >
          "Begin"
        </button>
        if hearing.stage == :waiting {
          <button class="small" aria-label="On now {time}" on.click={taps.on_now(id)}>
            "On now"
          </button>
        }
      </div>
    }
  </li>
}
