// The setup panels for the lawyers, with their bars, and for the rooms.
import icons { Icon }
import widgets/combobox
import ../board
import ../edits
import ../rules/day { Room }
import ../rules/hearing { RoomId }
import ../rules/lawyer { Lawyer, LawyerId }
import ../rules/names { barred_clients, bars_to_suggest, lawyer_named, room_named, unmatched_bars }
import ./badges { team_color }
import ./name_fields { AddForm, RenameField }

fn is_lawyer_name_taken(name: Str, by_other_than: LawyerId?) -> Bool {
  lawyer_named(board.day, name) is some(id) and id != by_other_than
}

fn is_room_name_taken(name: Str, by_other_than: RoomId?) -> Bool {
  room_named(board.day, name) is some(id) and id != by_other_than
}

pub view TeamPanel() {
  <section class="panel stack" aria-label="Team" tabindex="-1">
    <h2>"Team"</h2>
    for id in board.day.lawyers.keys() key id { <LawyerFields id={id}/> }
    <AddForm
      noun="lawyer"
      is_taken={is_lawyer_name_taken(_, none)}
      on.add={edits.add_lawyer(value)}
    />
  </section>
}

view LawyerFields(id: LawyerId) {
  day = board.day
  lawyer = day.lawyers.get(id) else return
  covered = barred_clients(day, id)
  unmatched = unmatched_bars(day, id)

  <div class="lawyer team-{team_color(board.day, id)}">
    <div class="field-row">
      <span class="swatch"></span>
      <RenameField
        name={lawyer.name}
        is_taken={is_lawyer_name_taken(_, id)}
        on.rename={edits.rename_lawyer(id, value)}
      />
      <button
        class="ghost icon"
        aria-label="Remove {lawyer.name}"
        on.click={edits.remove_lawyer(id)}
      >
        <Icon name={icons.trash_2}/>
      </button>
    </div>
    <div class="bars">
      <span>"Barred from"</span>
      <BarsField lawyer={lawyer} on.change={edits.set_bars(id, value)}/>
    </div>
    if not covered.is_empty() {
      <small class="muted">"Covers on this day’s list: {covered.join("; ")}"</small>
    }
    if not unmatched.is_empty() and not board.day.hearings.is_empty() {
      <small class="warning">
        "Not on this day’s list: {unmatched.join(", ")}. If it should be, check the spelling."
      </small>
    }
  </div>
}

// MultiSelect has Enter take its first option, so that's always what is typed, even if it's
// nothing. Its value is no bar's, or it would be left out of the list once that bar was chosen.
view BarsField(lawyer: Lawyer, on.change: List<Text>) {
  var search = ""

  fn save(chosen: [combobox.Option]) {
    bars = Set.of(chosen.map(option => option.label).filter(bar => not bar.is_empty())).keys()
    if bars != lawyer.barred { on.change(bars) }
  }

  as_typed = combobox.Option { value: "", label: @search.trim() }

  <combobox.MultiSelect
    aria-label="Clients that {lawyer.name} is barred from"
    allows_custom={true}
    chosen={as_options(lawyer.barred)}
    options={[as_typed] + as_options(bars_to_suggest(board.day, @search))}
    on.search={@search = value}
    on.change={save(value)}
  >
    view row(option) {
      if option.label.is_empty() {
        <span class="muted">"Type a client’s name"</span>
      } else if option == as_typed {
        "Add “{option.label}”"
      } else {
        {option.label}
      }
    }
  </combobox.MultiSelect>
}

fn as_options(names: [Text]) -> List<combobox.Option> {
  names.map(name => combobox.Option { value: name, label: name })
}

pub view RoomsPanel() {
  <section class="panel stack" aria-label="Rooms" tabindex="-1">
    <h2>"Rooms"</h2>
    for id in board.day.rooms.keys() key id { <RoomFields id={id}/> }
    <AddForm noun="room" is_taken={is_room_name_taken(_, none)} on.add={edits.add_room(value)}/>
  </section>
}

view RoomFields(id: RoomId) {
  room = board.day.rooms.get(id) else return

  <div class="field-row">
    <RenameField
      name={room.name}
      is_taken={is_room_name_taken(_, id)}
      on.rename={edits.update_room(id, Room { ..room, name: value })}
    />
    <span class="muted">"Floor"</span>
    <input
      class="floor"
      aria-label="Floor of {room.name}"
      value={room.floor}
      on.change={edits.update_room(id, Room { ..room, floor: value })}
    />
    <button class="ghost icon" aria-label="Remove {room.name}" on.click={edits.remove_room(id)}>
      <Icon name={icons.trash_2}/>
    </button>
  </div>
}
