// The end-of-day report: attendance, outcome and follow-up for each of the firm's cases.
import csv
import fields
import ./day { Day }
import ./follow_up { tasks }
import ./hearing { Hearing, HearingId, Amount, Outcome, Reais, Stage }
import ./lawyer { LawyerId }
import ./minutes { time_text }
import ./words { case_title, room_name }

pub data Row {
  id: Int,
  listed: Text,
  room: Text,
  case: Text,
  number: Text,
  client: Text,
  heard: Text,
  attendance: Text,
  outcome: Text,
  amount: Amount?,
  note: Text,
  follow_up: Text,
}

pub Row is fields.Fields

// The firm's cases in the order that they were listed, whether or not they were heard.
pub fn our_cases(day: Day) -> List<HearingId> {
  claim is_permutation(result, day.hearings.keys().filter(id => day.hearings[id].is_ours()))

  day.hearings.keys()
    .filter(id => day.hearings[id].is_ours())
    .sorted_by(id => (day.hearings[id].listing.time, Int(id)))
}

pub fn rows(day: Day) -> List<Row> {
  claim result.size == our_cases(day).size
  claim every i, id in our_cases(day) { is_true_to_the_record(day, id, result[i]) }

  our_cases(day).map(id => row(day, id))
}

spec fn is_true_to_the_record(day: Day, id: HearingId, line: Row) -> Bool {
  hearing = day.hearings.get(id) else return false
  line.id == Int(id)
    and line.number == hearing.listing.matter?.number
    and says_who_attended(day, hearing, line.attendance)
    and says_what_came_of_it(hearing, line)
}

spec fn says_who_attended(day: Day, hearing: Hearing, text: Str) -> Bool {
  name = hearing.lawyer.map(lawyer => day.lawyers[lawyer].name)
  text == match (hearing.stage, name) {
    (:ended(_, _, _), none) => "Nobody attended"
    (_, none) => "Uncovered"
    (:in_session(since) | :ended(since, _, _), some(who)) => if hearing.handed_at <= since {
      who
    } else {
      "{who} (from {time_text(hearing.handed_at)})"
    }
    (_, some(who)) => "{who} (assigned)"
  }
}

spec fn says_what_came_of_it(hearing: Hearing, line: Row) -> Bool {
  :ended(since, until, outcome) = hearing.stage
    else return line.outcome == standing(hearing.stage)
      and line.heard.is_empty()
      and line.amount is none

  line.outcome == outcome.label
    and line.heard == "{time_text(since)}–{time_text(until)}"
    and line.amount == if outcome == :settled { hearing.notes.amount } else { none }
}

spec fn standing(stage: Stage) -> Text {
  match stage {
    :in_session(_) => "In session"
    :skipped(_) => "Skipped, pending"
    :passed_over(_) => "Passed over, pending"
    else => "Not called"
  }
}

fn row(day: Day, id: HearingId) -> Row {
  proved require day.hearings.get(id) is some(hearing) and hearing.is_ours()
  claim is_true_to_the_record(day, id, result)

  hearing = day.hearings[id]
  matter = hearing.listing.matter else never
  Row {
    id: Int(id),
    listed: time_text(hearing.listing.time),
    room: room_name(day, id),
    case: case_title(hearing),
    number: matter.number,
    client: matter.client,
    heard: if hearing.stage is :ended(since, until, _) {
      "{time_text(since)}–{time_text(until)}"
    } else {
      ""
    },
    attendance: attendance_text(day, hearing),
    outcome: outcome_text(hearing),
    amount: agreed_amount(hearing),
    note: hearing.notes.remark,
    follow_up: tasks(day, hearing)
      .map(task => if hearing.notes.done.has(task) {
        "{task.label} (done)"
      } else {
        "{task.label}"
      })
      .join("; "),
  }
}

fn attendance_text(day: Day, hearing: Hearing) -> Text {
  proved require if hearing.lawyer is some(lawyer) { day.lawyers.has(lawyer) }

  lawyer = hearing.lawyer
    else return if hearing.is_unfinished() { "Uncovered" } else { "Nobody attended" }
  name = day.lawyers[lawyer].name
  if hearing.is_pending() { return "{name} (assigned)" }
  if joined_late_at(hearing) is some(minute) { "{name} (from {time_text(minute)})" } else { name }
}

// When a lawyer was sent into a hearing that had begun without them.
pub fn joined_late_at(hearing: Hearing) -> Int? {
  match hearing.stage {
    :in_session(since) | :ended(since, _, _)
      if hearing.lawyer is not none and hearing.handed_at > since => hearing.handed_at
    else => none
  }
}

fn outcome_text(hearing: Hearing) -> Text {
  match hearing.stage {
    :ended(_, _, outcome) => outcome.label
    :in_session(_) => "In session"
    :skipped(_) => "Skipped, pending"
    :passed_over(_) => "Passed over, pending"
    :waiting | :already_heard => "Not called"
  }
}

// An amount that was entered before the outcome was corrected doesn't count.
fn agreed_amount(hearing: Hearing) -> Amount? {
  if hearing.outcome() == :settled { hearing.notes.amount } else { none }
}

pub data Totals {
  cases: Size,
  heard: Size,
  attended: Size,
  agreed: Reais,
  amounts_missing: Int,
  tasks: Int,
  tasks_done: Int,
}

pub fn totals(day: Day) -> Totals {
  spec cases = day.hearings.values().filter(hearing => hearing.listing.matter is not none)
  claim result.cases == cases.size
  claim result.heard == cases.count(hearing => hearing.stage is :ended(_, _, _))
  claim result.attended
    == cases.count(hearing => hearing.stage is :ended(_, _, _) and hearing.lawyer is not none)

  ours = day.hearings.values().filter(hearing => hearing.is_ours())
  Totals {
    cases: ours.size,
    heard: ours.count(hearing => hearing.outcome() is not none),
    attended: ours.count(hearing => hearing.outcome() is not none and hearing.lawyer is not none),
    agreed: total_agreed(ours),
    amounts_missing: ours.count(
      hearing => hearing.outcome() == :settled and hearing.notes.amount is none
    ),
    tasks: ours.sum(hearing => tasks(day, hearing).size),
    tasks_done: ours.sum(
      hearing => tasks(day, hearing).count(task => hearing.notes.done.has(task))
    ),
  }
}

fn total_agreed(cases: [Hearing]) -> Reais {
  var total: Reais = 0
  for amount in cases.filter_map(agreed_amount) {
    total = total.checked_add(amount) else panic("a day has fewer than 90 million settlements")
  }

  total
}

pub fn outcome_count(day: Day, outcome: Outcome) -> Size {
  claim result == day.hearings.values()
    .count(hearing => hearing.is_ours() and hearing.stage is :ended(_, _, its) and its == outcome)

  day.hearings.count((_, hearing) => hearing.is_ours() and hearing.outcome() == outcome)
}

pub fn attended_count(day: Day, lawyer: LawyerId) -> Size {
  claim result == day.hearings.values()
    .count(hearing => hearing.stage is :ended(_, _, _) and hearing.lawyer == lawyer)

  day.hearings.count((_, hearing) => hearing.lawyer == lawyer and hearing.outcome() is not none)
}

// Spreadsheets in Brazil expect semicolons and a decimal comma, and Excel needs the byte-order mark
// to show accents.
pub fn spreadsheet(day: Day) -> Text {
  var out = csv.Writer.for_people(';', columns: [:general, :words, :codes])
  out.write_row([
    "Listed", "Room", "Number", "Case", "Client", "Heard", "Attendance", "Outcome", "Amount (R$)",
    "Note", "Follow-up",
  ])
  for line in rows(day) {
    amount = line.amount.map(reais => "{reais}".replace(".", ",")) else ""
    out.write_row([
      line.listed,
      line.room,
      line.number,
      line.case,
      line.client,
      line.heard,
      line.attendance,
      line.outcome,
      amount,
      line.note,
      line.follow_up,
    ])
  }

  "\u{feff}{out.take_text()}"
}
