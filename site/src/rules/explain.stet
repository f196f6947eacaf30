// Puts alerts and advice into sentences.
import ./alerts { Alert, Clash }
import ./forecast { Outlook }
import ./hearing { HearingId }
import ./lawyer { LawyerId }
import ./minutes { time_text }
import ./travel { Visit, departure_for, ready_at, walk }
import ./words { room_name, short_name, span_text }

const longest_countdown = 3 * 60

pub const passed_over_text = "The room has gone past it. It may have been called with nobody there."

pub fn when_text(outlook: Outlook, id: HearingId) -> Text {
  proved require outlook.is_open(id)

  if outlook.tense == :past {
    return "listed {time_text(outlook.day.hearings[id].listing.time)}"
  }

  start = outlook.slots[id].start
  if outlook.day.hearings[id].is_in_session() { return "being heard now" }
  if start <= outlook.now { return "due now" }
  if start > outlook.now + longest_countdown { return "~{time_text(start)}" }
  "~{time_text(start)}, in {span_text(start - outlook.now)}"
}

pub fn problem_text(outlook: Outlook, alert: Alert) -> Text {
  proved require alert.is_on(outlook)

  match alert.problem {
    :clash(clash) => clash_text(outlook, alert.hearing, clash)
    :uncovered if outlook.day.hearings[alert.hearing].is_in_session() =>
      "It has begun, and none of our lawyers is in the room."
    :uncovered => "No lawyer has this case."
    :barred => {
      lawyer = outlook.day.hearings[alert.hearing].lawyer else never
      "{short_name(outlook.day, lawyer)} is barred from representing this client."
    }
  }
}

fn clash_text(outlook: Outlook, id: HearingId, clash: Clash) -> Text {
  proved require outlook.is_open(id) and clash.is_on(outlook.day)

  day = outlook.day
  name = short_name(day, clash.lawyer)
  late = span_text(clash.ready_at - outlook.slots[id].start)
  if clash.from.at <= outlook.now {
    return "{name} is still on the way, and would be {late} late."
  }

  until = time_text(clash.from.at)
  other = clash.from.hearing else return "{name} is out until {until}, and would be {late} late."
  "{name} has {room_name(day, other)} until ~{until}, and would be {late} late."
}

// As in "Ready by 10:13: 3 min to walk, 5 min to read."
pub fn readiness_text(outlook: Outlook, visit: Visit) -> Text {
  proved require visit.is_on(outlook.day)

  from = departure_for(outlook, visit)
  walking = walk(outlook.day, from, visit.room)
  walked = if walking == 0 { "no walk" } else { "{walking} min to walk" }
  read = if visit.reading == 0 { "knows the file" } else { "{visit.reading} min to read" }
  "Ready by {time_text(ready_at(outlook.day, from, visit))}: {walked}, {read}."
}

// Names a case other than the alert's own, as in "Bruno’s case in Room 3 at ~10:05".
pub fn held_case_text(outlook: Outlook, id: HearingId) -> Text {
  proved require outlook.is_open(id)

  owner =
    outlook.day.hearings[id].lawyer.map(lawyer => "{short_name(outlook.day, lawyer)}’s") else "the"
  "{owner} case in {room_name(outlook.day, id)} at ~{time_text(outlook.slots[id].start)}"
}

// What to do about an alert that has no advice.
pub fn fallback_text(outlook: Outlook, id: HearingId) -> Text {
  proved require outlook.day.hearings.has(id)

  day = outlook.day
  hearing = day.hearings[id]
  if hearing.is_in_session() {
    lawyer = hearing.lawyer else return "Send whoever is nearest."
    return "{short_name(day, lawyer)} stays in this hearing until it ends."
  }

  may_be_freed = day.lawyers.any(
    (lawyer_id, lawyer) => day.is_in_hearing(lawyer_id)
      and hearing.lawyer != lawyer_id
      and not hearing.bars(lawyer)
  )
  if may_be_freed {
    "No handoff fits yet. Lawyers who are in a hearing are considered once they’re out."
  } else {
    "No handoff fits. You could ask the clerk to skip it."
  }
}

// Where a case stands, in a few words.
pub fn stage_text(outlook: Outlook, id: HearingId) -> Text {
  proved require outlook.day.hearings.has(id)

  hearing = outlook.day.hearings[id]
  match hearing.stage {
    :waiting if outlook.tense == :past => "Not called"
    :skipped(_) if outlook.tense == :past => "Skipped"
    :passed_over(_) if outlook.tense == :past => "Passed over"
    :waiting => "Expected ~{time_text(outlook.slots[id].start)}"
    :skipped(_) => "Skipped, expected back ~{time_text(outlook.slots[id].start)}"
    :passed_over(_) => "Passed over, expected back ~{time_text(outlook.slots[id].start)}"
    :already_heard => "Already heard"
    :in_session(since) => "In session since {time_text(since)}"
    :ended(since, until, outcome) => {
      label = if hearing.is_ours() or outcome == :settled { outcome.label } else { "Finished" }
      "{label}, {time_text(since)}–{time_text(until)}"
    }
  }
}

// What a lawyer is doing now.
pub fn whereabouts_text(outlook: Outlook, lawyer: LawyerId) -> Text {
  proved require outlook.day.lawyers.has(lawyer)

  for id, hearing in outlook.day.hearings {
    if hearing.is_in_session() and hearing.lawyer == lawyer {
      return "In {room_name(outlook.day, id)}"
    }
  }

  match outlook.day.lawyers[lawyer].presence {
    :gone => "Has left"
    :out_until(back) if back > outlook.now => "Out until {time_text(back)}"
    else => "Free"
  }
}
