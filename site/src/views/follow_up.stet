// The controls for what came of a case.
import ../board
import ../rules/follow_up { Task, tasks }
import ../rules/hearing { HearingId, Outcome }
import ../rules/words { money_text, read_money }
import ../taps

fn set_done(id: HearingId, task: Task, is_done: Bool) {
  taps.change_notes(id, (edit notes) => {
    notes.done.retain(other => other != task)
    if is_done { notes.done.push(task) }
  })
}

pub view TaskList(id: HearingId) {
  hearing = board.day.hearings.get(id) else return

  <div class="tasks">
    for task in tasks(board.day, hearing) {
      <label class.danger={task is :check_default | :review_barred}>
        <input
          type="checkbox"
          checked={hearing.notes.done.has(task)}
          on.change={set_done(id, task, checked)}
        />
        <span>{task.label}</span>
      </label>
    }
  </div>
}

// Each field is saved as it's typed, so closing the sheet halfway loses nothing.
pub view OutcomeFields(id: HearingId) {
  hearing = board.day.hearings.get(id) else return

  <div class="stack outcome-fields">
    if hearing.outcome() is some(outcome) {
      <label>
        "Outcome"
        <select value={outcome} on.change={taps.correct_outcome(id, value)}>
          for choice in Outcome.all { <option value={choice.name}>{choice.label}</option> }
        </select>
      </label>
      if outcome == :settled { <AmountField id={id}/> }
    }
    <label>
      "Note"
      <textarea
        value={hearing.notes.remark}
        on.focus={board.begin_entry()}
        on.input={taps.change_notes(id, (edit notes) => notes.remark = copy value, is_typing: true)}
      ></textarea>
    </label>
    if not hearing.is_unfinished() { <h3>"Follow-up"</h3> <TaskList id={id}/> }
  </div>
}

view AmountField(id: HearingId) {
  var typed = ""
  live saved = board.day.hearings.get(id)?.notes.amount

  // What was typed is shown only while it spells the saved amount, which another tab may change.
  live shown = if read_money(@typed) == @saved {
    @typed
  } else {
    @saved.map(amount => money_text(amount)) else ""
  }

  live is_unreadable = not @shown.is_blank() and @saved is none

  fn save(text: Str) {
    @typed = text
    amount = read_money(text)
    taps.change_notes(id, (edit notes) => notes.amount = amount, is_typing: true)
  }

  <label>
    "Amount agreed"
    <input
      inputmode="decimal"
      aria-label="Amount agreed"
      placeholder="R$ 0,00"
      aria-invalid={@is_unreadable}
      value={@shown}
      on.focus={board.begin_entry()}
      on.input={save(value)}
    />
    if @is_unreadable {
      <small class="danger">"That isn’t an amount, so none is saved. Write it as 1.500,00."</small>
    }
  </label>
}
