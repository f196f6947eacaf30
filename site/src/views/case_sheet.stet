// One of the firm's cases: where it stands, and who could take it.
import ../board
import ../rules/choices { Choice, choices }
import ../rules/explain
import ../rules/hearing { Hearing, HearingId }
import ../rules/minutes { time_text }
import ../rules/travel { visit }
import ../rules/words { case_title, room_name, short_name }
import ../taps
import ./badges { Cover, LawyerChip }
import ./follow_up { OutcomeFields }
import ./sheet_frame { SheetFrame }

pub view CaseSheet(id: HearingId) {
  hearing = board.day.hearings.get(id) else return

  <SheetFrame title={case_title(hearing)} subtitle={hearing.listing.matter?.number else ""}>
    <dl class="facts">
      <dt>"Listed"</dt><dd>"{room_name(board.day, id)} at {time_text(hearing.listing.time)}"</dd>
      <dt>"Status"</dt><dd>{explain.stage_text(board.plan.outlook, id)}</dd>
      <dt>"Lawyer"</dt><dd><Cover id={id}/></dd>
    </dl>
    if board.plan.alert(id) is some(alert) {
      <p class="alert warning">{explain.problem_text(board.plan.outlook, alert)}</p>
    }
    if hearing.is_in_session() and hearing.lawyer is some(lawyer) {
      <p class="alert">"{short_name(board.day, lawyer)} stays in this hearing until it ends."</p>
    } else if hearing.is_unfinished() {
      <h3>"Who can take it"</h3>
      if board.day.lawyers.is_empty() { <p class="muted">"Add your lawyers under Setup."</p> }
      <ul class="choices" tabindex="-1">
        for choice in choices(board.plan.outlook, id) {
          <ChoiceRow id={id} hearing={hearing} choice={choice}/>
        }
      </ul>
    }
    <OutcomeFields id={id}/>
  </SheetFrame>
}

view ChoiceRow(id: HearingId, hearing: Hearing, choice: Choice) {
  name = short_name(board.day, choice.lawyer)
  verb = if hearing.is_in_session() { "Send" } else { "Hand to" }

  <li data-standing={choice.standing.name}>
    <div>
      <p><LawyerChip id={choice.lawyer}/><span class="reason">{choice.reason}</span></p>
      if not hearing.bars(board.day.lawyers[choice.lawyer]) {
        <label>
          <input
            type="checkbox"
            aria-label="{name} has read the file"
            checked={hearing.readers.has(choice.lawyer)}
            on.change={taps.set_file_read(id, choice.lawyer, checked)}
          />
          "Has read the file"
        </label>
      }
    </div>
    if choice.standing is :fits | :tight {
      <button
        class.primary={choice.standing == :fits}
        on.click={taps.hand_over([visit(board.plan.outlook, id, choice.lawyer, board.now)])}
      >
        "{verb} {name}"
      </button>
    }
  </li>
}
