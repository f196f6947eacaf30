// What the firm has to do about each of its cases once the day is over.
import ./day { Day }
import ./hearing { Hearing, Outcome }

pub table Task       | label: Str {
  check_default      | "Check whether a default (revelia) was entered"
  send_agreement     | "Send the agreement to the client"
  calendar_payment   | "Calendar the payment date"
  calendar_next_step | "Calendar the next hearing or the judgment"
  check_dismissal    | "Check that the case was dismissed"
  calendar_new_date  | "Calendar the new date and tell the client"
  record_outcome     | "Record the outcome"
  ask_clerk          | "Ask the clerk when it will be heard"
  review_barred      | "Review the attendance of a barred lawyer"
}

pub fn tasks(day: Day, hearing: Hearing) -> List<Task> {
  claim not result.is_empty()
  claim result.has(:check_default) == (hearing.stage is :ended(_, _, _) and hearing.lawyer is none)
  claim result.has(:review_barred)
    == (hearing.stage is :ended(_, _, _) and day.has_barred_lawyer(hearing))
  claim if hearing.is_pending() { result == [Task.ask_clerk] }

  match hearing.stage {
    :ended(_, _, outcome) if hearing.lawyer is none => [Task.check_default] + tasks_after(outcome)
    :ended(_, _, outcome) if day.has_barred_lawyer(hearing) =>
      tasks_after(outcome) + [Task.review_barred]
    :ended(_, _, outcome) => tasks_after(outcome)
    :in_session(_) => [:record_outcome]
    :waiting | :skipped(_) | :passed_over(_) | :already_heard => [:ask_clerk]
  }
}

table tasks_after(outcome: Outcome) -> List<Task> {
  :settled         => [:send_agreement, :calendar_payment]
  :no_deal         => [:calendar_next_step]
  :claimant_absent => [:check_dismissal]
  :adjourned       => [:calendar_new_date]
}
