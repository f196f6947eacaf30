// How each lawyer stands toward one unfinished case, for a coordinator who is choosing by hand.
import ./day { Refusal }
import ./explain { readiness_text }
import ./forecast { Outlook }
import ./hearing { HearingId }
import ./lawyer { LawyerId }
import ./minutes { time_text }
import ./travel {
  Visit, are_compatible, departure_for, first_departure, held_visits, ready_at, visit, walk,
}
import ./words { room_name, span_text }

// A coordinator may choose a lawyer who would be `tight` for time, but never one who is
// `ruled_out`.
pub type Standing = holds | fits | tight | ruled_out

pub data Choice { key lawyer: LawyerId, standing: Standing, reason: Text }

pub fn choices(outlook: Outlook, id: HearingId) -> List<Choice> {
  proved require outlook.is_open(id)
  claim result.all(choice => outlook.day.lawyers.has(choice.lawyer))

  outlook.day.lawyers.keys().map(lawyer => {
    (standing, reason) = judge(outlook, id, lawyer)
    Choice { lawyer, standing, reason }
  })
}

fn judge(outlook: Outlook, id: HearingId, lawyer: LawyerId) -> (Standing, Text) {
  proved require outlook.is_open(id) and outlook.day.lawyers.has(lawyer)

  hearing = outlook.day.hearings[id]
  if hearing.lawyer == lawyer { return (:holds, "Has this case.") }
  if outlook.day.obstacle(id, lawyer, outlook.now) is some(refusal) {
    return (:ruled_out, short_reason(refusal))
  }

  option = visit(outlook, id, lawyer, outlook.now)
  if hearing.is_in_session() {
    walking = walk(outlook.day, first_departure(outlook, lawyer), option.room)
    return (:tight, "Would join it late, after a {walking} min walk.")
  }

  if collision(outlook, option) is some(other) {
    return (
      :tight,
      "Collides with {room_name(outlook.day, other.hearing)} at ~{time_text(other.slot.start)}.",
    )
  }

  late = ready_at(outlook.day, departure_for(outlook, option), option) - option.slot.start
  if late > 0 { return (:tight, "Would be {span_text(late)} late.") }
  (:fits, readiness_text(outlook, option))
}

fn collision(outlook: Outlook, option: Visit) -> Visit? {
  proved require option.is_on(outlook.day)
  claim if result is some(held) { held.is_on(outlook.day) }

  held_visits(outlook, option.lawyer)
    .first_where(held => not are_compatible(outlook.day, held, option))
}

table short_reason(refusal: Refusal) -> Str {
  :barred     => "Barred from this client."
  :in_hearing => "In a hearing."
  :away       => "Away."
  else        => "Can’t take it."
}
