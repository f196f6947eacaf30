// A room's switch, and what's known of the room while it isn't watched.
import ../board
import ../rules/day { Room }
import ../rules/hearing { RoomId }
import ../rules/minutes { time_text }
import ../rules/progress { Progress }
import ../rules/words { seen_text }
import ../taps

pub view Watching(id: RoomId, room: Room, state: Progress) {
  <label class="watching">
    <input
      type="checkbox"
      role="switch"
      aria-label="Watching {room.name}"
      checked={room.is_watched}
      on.change={taps.set_watched(id, checked)}
    />
    if room.is_watched { "Watching" } else { "Not watching" }
  </label>
  if not room.is_watched {
    label = see_button_label(state)
    <div class="unwatched">
      <p class="seen">{seen_text(room)}</p>
      <button class="small" aria-label="{label} in {room.name}" on.click={taps.see(id)}>
        {label}
      </button>
      if state.prospect?.reached is some(case) and board.day.hearings.get(case) is some(hearing) {
        <p class="guess">
          "Has probably reached the {time_text(hearing.listing.time)} case (a guess)"
        </p>
      } else if state.prospect is not none and not state.queue.is_empty() {
        <p class="guess">"Probably hasn’t called its next case (a guess)"</p>
      }
    </div>
  }
}

// This gives what's on record, so that it isn't taken for agreeing with the guess beside it.
fn see_button_label(state: Progress) -> Text {
  if state.in_session is some(case) and board.day.hearings.get(case) is some(hearing) {
    "Still on {time_text(hearing.listing.time)}"
  } else {
    "Nothing new called"
  }
}
