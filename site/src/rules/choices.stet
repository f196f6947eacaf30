// How each lawyer stands toward one unfinished case, for a coordinator who is choosing by hand.
import ./day { Refusal, may_be_given }
import ./explain { readiness_text }
import ./forecast { Outlook }
import ./handoffs { is_fair }
import ./hearing { HearingId }
import ./lawyer { LawyerId }
import ./minutes { time_text }
import ./punctuality { attending, can_make_both }
import ./travel { Visit, are_compatible, first_departure, held_visits, ready_at, visit, walk }
import ./words { room_name, span_text }

// A coordinator may choose a lawyer who would be `tight` for time, but never one who is
// `ruled_out`. On a day that's over there's no time to judge by, and the others are just `allowed`.
pub type Standing = holds | fits | tight | allowed | ruled_out

pub data Choice { key lawyer: LawyerId, standing: Standing, reason: Text }

pub fn choices(outlook: Outlook, id: HearingId) -> List<Choice> {
  proved require outlook.is_open(id)
  claim result.map(choice => choice.lawyer) == outlook.day.lawyers.keys()
  claim result.all(choice => is_rightly_judged(outlook, id, choice.lawyer, choice.standing))

  outlook.day.lawyers.keys().map(lawyer => {
    (standing, reason) = judge(outlook, id, lawyer)
    Choice { lawyer, standing, reason }
  })
}

// A lawyer fits just when they could be proposed, and is ruled out just when the day would refuse
// them.
spec fn is_rightly_judged(
  outlook: Outlook,
  id: HearingId,
  lawyer: LawyerId,
  standing: Standing,
) -> Bool {
  if not (outlook.is_open(id) and outlook.day.lawyers.has(lawyer)) { return false }
  if outlook.day.hearings[id].lawyer == lawyer { return standing == :holds }
  if not may_be_given(outlook.day, id, lawyer, outlook.now) { return standing == :ruled_out }
  if outlook.tense == :past { return standing == :allowed }
  standing
    == if is_fair(outlook, id, attending(outlook, id, lawyer, outlook.now)) {
      :fits
    } else {
      :tight
    }
}

fn judge(outlook: Outlook, id: HearingId, lawyer: LawyerId) -> (Standing, Text) {
  proved require outlook.is_open(id) and outlook.day.lawyers.has(lawyer)
  claim is_rightly_judged(outlook, id, lawyer, result.0)

  hearing = outlook.day.hearings[id]
  if hearing.lawyer == lawyer { return (:holds, "Has this case.") }
  if outlook.day.obstacle(id, lawyer, outlook.now) is some(refusal) {
    return (:ruled_out, short_reason(refusal))
  }

  if outlook.tense == :past { return (:allowed, "") }
  option = visit(outlook, id, lawyer, outlook.now)
  if hearing.is_in_session() {
    walking = walk(outlook.day, first_departure(outlook, lawyer), option.room)
    return (:tight, "Would join it late, after a {walking} min walk.")
  }

  if collision(outlook, option) is some(other) {
    return (
      :tight,
      "Collides with {room_name(outlook.day, other.hearing)} at ~{time_text(other.slot.start)}.",
    )
  }

  late = ready_at(outlook.day, first_departure(outlook, lawyer), option) - option.slot.start
  if late > 0 { return (:tight, "Would be {span_text(late)} late.") }
  (:fits, readiness_text(outlook, option))
}

fn collision(outlook: Outlook, option: Visit) -> Visit? {
  proved require option.is_on(outlook.day)
  claim if result is some(held) { held.is_on(outlook.day) }
  claim (result is none) == every id, hearing in outlook.day.hearings {
    if hearing.lawyer == option.lawyer and hearing.is_pending() {
      can_make_both(outlook.day, option, attending(outlook, id, option.lawyer, hearing.handed_at))
    }
  }

  held_visits(outlook, option.lawyer)
    .first_where(held => not are_compatible(outlook.day, held, option))
}

table short_reason(refusal: Refusal) -> Str {
  :barred     => "Barred from this client."
  :in_hearing => "In a hearing."
  :away       => "Away."
  else        => "Can’t take it."
}
