// The form that adds a line to the court's list, or corrects one.
import widgets/dialog
import ../board
import ../edits
import ../rules/hearing { HearingId, Listing, Matter, RoomId }
import ../rules/minutes { read_time, time_text }
import ../sheets

fn listing_of(id: HearingId?) -> Listing? { board.day.hearings.get(try id)?.listing }

pub view ListingForm(id: HearingId?) {
  var room = Int(listing_of(id)?.room else (board.day.rooms.keys().first() else RoomId(0)))
  var time = listing_of(id).map(listing => time_text(listing.time)) else ""
  var is_ours = id is none or listing_of(id)?.matter is not none
  var matter = listing_of(id)?.matter else Matter { number: "", client: "", claimant: "" }
  var problem = ""

  fn save() {
    minute = read_time(@time) else {
      @problem = "Give the time as 09:30."
      return
    }

    if @is_ours and @matter.client.is_blank() {
      @problem = "Name our client, so that bars can be checked."
      return
    }

    trimmed = Matter {
      number: @matter.number.trim(),
      client: @matter.client.trim(),
      claimant: @matter.claimant.trim(),
    }

    listing = Listing {
      room: RoomId(@room),
      time: minute,
      matter: if @is_ours { trimmed } else { none },
    }

    if edits.save_listing(id, listing) { sheets.close() }
  }

  title = if id is none { "Add a case" } else { "Correct the listing" }

  <dialog.AlertDialog aria-label={title} on.close={sheets.close()}>
    <h2>{title}</h2>
    <form on.submit={save()}>
      <label>
        "Room"
        <select value={edit @room}>
          for room_id, choice in board.day.rooms key room_id {
            <option value="{Int(room_id)}">{choice.name}</option>
          }
        </select>
      </label>
      <label>"Listed for" <input placeholder="09:30" value={edit @time}/></label>
      <label><input type="checkbox" checked={edit @is_ours}/>"It’s one of our cases"</label>
      if @is_ours {
        <label>"Our client" <input value={edit @matter.client}/></label>
        <label>"Claimant" <input value={edit @matter.claimant}/></label>
        <label>"Case number" <input value={edit @matter.number}/></label>
      }
      if not @problem.is_empty() { <p class="alert danger" role="alert">{@problem}</p> }
      <footer>
        if id is some(listed) {
          <button
            type="button"
            class="ghost danger"
            on.click={if edits.remove_hearing(listed) { sheets.close() }}
          >
            "Remove"
          </button>
        }
        <button type="button" on.click={sheets.close()}>"Cancel"</button>
        <button class="primary">"Save"</button>
      </footer>
    </form>
  </dialog.AlertDialog>
}
