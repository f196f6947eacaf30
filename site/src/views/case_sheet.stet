// One of the firm's cases: where it stands, and who could take it.
import ../board
import ../rules/choices { Choice, choices }
import ../rules/explain
import ../rules/forecast { Outlook }
import ../rules/hearing { HearingId }
import ../rules/minutes { time_text }
import ../rules/travel { visit }
import ../rules/words { case_title, room_name, short_name }
import ../taps
import ./badges { Cover, LawyerChip }
import ./correction { CorrectionForm, HeardForm }
import ./follow_up { OutcomeFields }
import ./sheet_frame { SheetFrame }

pub view CaseSheet(id: HearingId, was_heard: Bool = false) {
  plan = board.plan
  outlook = plan.outlook
  hearing = outlook.day.hearings.get(id) else return

  <SheetFrame title={case_title(hearing)} subtitle={hearing.listing.matter?.number else ""}>
    <dl class="facts">
      <dt>"Listed"</dt><dd>"{room_name(outlook.day, id)} at {time_text(hearing.listing.time)}"</dd>
      <dt>"Status"</dt><dd>{explain.stage_text(outlook, id)}</dd>
      <dt>"Lawyer"</dt><dd><Cover id={id}/></dd>
    </dl>
    if hearing.stage is :passed_over(_) {
      <p class="alert danger">{explain.passed_over_text}</p>
      <button class="answer" on.click={taps.answer_skipped(id)}>"It was skipped"</button>
      <HeardForm id={id} is_open={was_heard}/>
    }
    if plan.alert(id) is some(alert) {
      <p class="alert warning">{explain.problem_text(outlook, alert)}</p>
    }
    if hearing.is_in_session() and hearing.lawyer is some(lawyer) {
      <p class="alert">"{short_name(outlook.day, lawyer)} stays in this hearing until it ends."</p>
    } else if hearing.is_ours() and hearing.is_unfinished() {
      <h3>"Who can take it"</h3>
      if outlook.day.lawyers.is_empty() { <p class="muted">"Add your lawyers under Setup."</p> }
      <ul class="choices" tabindex="-1">
        for choice in choices(outlook, id) {
          <ChoiceRow outlook={outlook} id={id} choice={choice}/>
        }
      </ul>
    }
    <CorrectionForm id={id}/>
    <OutcomeFields id={id}/>
  </SheetFrame>
}

view ChoiceRow(outlook: Outlook, id: HearingId, choice: Choice) {
  require outlook.is_open(id) and outlook.day.lawyers.has(choice.lawyer)

  hearing = outlook.day.hearings[id]
  handoff = visit(outlook, id, choice.lawyer, outlook.now)
  name = short_name(outlook.day, choice.lawyer)
  verb = if hearing.is_in_session() { "Send" } else { "Hand to" }

  <li data-standing={choice.standing.name}>
    <div>
      <p><LawyerChip id={choice.lawyer}/><span class="reason">{choice.reason}</span></p>
      if not hearing.bars(outlook.day.lawyers[choice.lawyer]) {
        <label>
          <input
            type="checkbox"
            aria-label="{name} has read the file"
            checked={hearing.readers.has(choice.lawyer)}
            on.change={taps.set_file_read(id, choice.lawyer, checked)}
          />
          "Has read the file"
        </label>
      }
    </div>
    if choice.standing is :fits | :tight | :allowed {
      <button class.primary={choice.standing == :fits} on.click={taps.hand_over([handoff])}>
        "{verb} {name}"
      </button>
    }
  </li>
}
