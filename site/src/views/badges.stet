// The small pieces that name a case and say who has it.
import icons { Icon }
import ../board
import ../rules/alerts { Problem }
import ../rules/day { Day }
import ../rules/hearing { HearingId }
import ../rules/lawyer { LawyerId }
import ../rules/words { case_title, short_name }
import ../sheets

const team_colors = 7

// The style sheet has a class "team-N" for each lawyer's color, and "team-0" is for nobody.
pub fn team_color(day: Day, lawyer: LawyerId?) -> Int {
  position = day.lawyers.position(lawyer else return 0) else return 0
  position % team_colors + 1
}

pub view LawyerChip(id: LawyerId) {
  day = board.day

  if not day.lawyers.has(id) { return }

  <span class="who team-{team_color(day, id)}">{short_name(day, id)}</span>
}

pub view Flag(problem: Problem) {
  match problem {
    :uncovered => <span class="flag uncovered"><Icon name={icons.triangle_alert}/>"Uncovered"</span>
    :clash(_) => <span class="flag clash">"Clash"</span>
    :barred => <span class="flag barred"><Icon name={icons.ban}/>"Barred"</span>
  }
}

// Every one of the firm's cases shows its lawyer or a warning. Other firms' cases show nothing.
pub view Cover(id: HearingId) {
  hearing = board.day.hearings.get(id) else return

  if hearing.lawyer is some(lawyer) {
    <LawyerChip id={lawyer}/>
    if board.plan.alert(id) is some(alert) { <Flag problem={alert.problem}/> }
  } else if hearing.is_ours() {
    <span class="flag uncovered">
      <Icon name={icons.triangle_alert}/>
      if hearing.is_unfinished() { "Uncovered" } else { "Nobody attended" }
    </span>
  }
}

pub view CaseLink(id: HearingId) {
  hearing = board.day.hearings.get(id) else return

  if hearing.is_ours() {
    <button class="plain case-link" on.click={sheets.open(:case(id))}>{case_title(hearing)}</button>
  } else {
    {case_title(hearing)}
  }
}
