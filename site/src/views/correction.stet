// The forms for when a case was heard, and who attended it. One corrects an ended case, and the
// other records one that was passed over.
import ../board
import ../rules/explain
import ../rules/hearing { Attendance, Hearing, HearingId, Outcome, Record }
import ../rules/lawyer { LawyerId }
import ../rules/minutes { read_time, time_text }
import ../rules/report { joined_late_at }
import ../rules/words { room_name }
import ../taps

// What the form's fields say. `lawyer` is an id, or is empty for nobody.
data Fields { began: Text, ended: Text, lawyer: Text, arrived: Text }

// A field that hasn't been touched follows the record, which another tab may change.
data Entries {
  began: Text? = none,
  ended: Text? = none,
  lawyer: Text? = none,
  arrived: Text? = none,
}

fn fields_of(hearing: Hearing, entries: Entries) -> Fields? {
  :ended(since, until, _) = hearing.stage else return none
  on_record = hearing.lawyer.map(id => "{Int(id)}") else ""
  lawyer = entries.lawyer else on_record

  // A lawyer who is newly named doesn't take over the last one's lateness.
  late = if lawyer == on_record { joined_late_at(hearing) } else { none }
  Fields {
    began: entries.began else time_text(since),
    ended: entries.ended else time_text(until),
    lawyer,
    arrived: entries.arrived else (late.map(minute => time_text(minute)) else ""),
  }
}

fn read_record(fields: Fields) -> Record? {
  (since, until) = (try read_time(fields.began), try read_time(fields.ended))
  id = fields.lawyer.to_int() else return Record { since, until, attendance: none }
  from = if fields.arrived.is_blank() { since } else { try read_time(fields.arrived) }
  Record { since, until, attendance: Attendance { lawyer: LawyerId(id), from } }
}

// The fields are saved together, since one of them may make no sense until the next is changed.
pub view CorrectionForm(id: HearingId) {
  var entries = Entries {}
  var is_unreadable = false

  fn save(fields: Fields) {
    record = read_record(fields)
    @is_unreadable = record is none
    if taps.correct_record(id, record else return) { @entries = Entries {} }
  }

  hearing = board.day.hearings.get(id) else return
  fields = fields_of(hearing, @entries) else return

  <details class="correction">
    <summary>"Correct its times or attendance"</summary>
    <form on.submit={save(fields)}>
      <RecordFields id={id} fields={fields} entries={edit @entries} is_unreadable={@is_unreadable}/>
      <footer>
        <button class="primary" disabled={fields == fields_of(hearing, Entries {})}>
          "Save the correction"
        </button>
      </footer>
    </form>
  </details>
}

// Nothing is filled in, since nobody saw the case. Its lawyer in particular may not have been
// there.
pub view HeardForm(id: HearingId, is_open: Bool) {
  var outcome = ""
  var entries = Entries {}
  var is_unreadable = false

  fn save(fields: Fields) {
    record = read_record(fields)
    @is_unreadable = record is none
    _ = taps.answer_heard(id, Outcome.from_name(@outcome) else return, record else return)
  }

  fields = Fields {
    began: @entries.began else "",
    ended: @entries.ended else "",
    lawyer: @entries.lawyer else "",
    arrived: @entries.arrived else "",
  }

  <details class="correction" open={is_open}>
    <summary>"It was heard"</summary>
    <form on.submit={save(fields)}>
      <label>
        "Outcome"
        <select value={edit @outcome}>
          <option value="">"Choose…"</option>
          for choice in Outcome.all { <option value={choice.name}>{choice.label}</option> }
        </select>
      </label>
      <RecordFields id={id} fields={fields} entries={edit @entries} is_unreadable={@is_unreadable}/>
      <footer>
        <button class="primary" disabled={@outcome.is_empty()}>"Save the hearing"</button>
      </footer>
    </form>
  </details>
}

view RecordFields(id: HearingId, fields: Fields, edit entries: Entries, is_unreadable: Bool) {
  outlook = board.plan.outlook

  <div class="pairs">
    <label>"Began" <input value={fields.began} on.input={@entries.began = copy value}/></label>
    <label>"Ended" <input value={fields.ended} on.input={@entries.ended = copy value}/></label>
    <label>
      "Attended by"
      <select value={fields.lawyer} on.change={@entries.lawyer = copy value}>
        <option value="">"Nobody"</option>
        for lawyer_id, lawyer in outlook.day.lawyers key lawyer_id {
          <option value="{Int(lawyer_id)}">{lawyer.name}</option>
        }
      </select>
    </label>
    if not fields.lawyer.is_empty() {
      <label>
        "Arrived"
        <input
          placeholder="At its start"
          value={fields.arrived}
          on.input={@entries.arrived = copy value}
        />
      </label>
    }
  </div>
  if read_record(fields) is some(record) {
    if outlook.day.double_booking(id, record) is some(other) {
      <p class="alert warning">
        "They’re on record in {room_name(outlook.day, other)} at that time ({explain.stage_text(outlook, other)})."
      </p>
    }
  } else if is_unreadable {
    <p class="alert danger" role="alert">"Give each time as 09:30."</p>
  }
}
