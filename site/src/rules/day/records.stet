// What is put on a case's record afterward: corrections, the answers about a case that was passed
// over, and notes.
part of day

pub fn Day.correct_outcome(edit self, id: HearingId, outcome: Outcome) {
  claim succeeds == (old @hearings.get(id)?.stage is some(:ended(_, _, _)))
  claim if fails { identical(self, old self) } else { @hearings[id].outcome() == outcome }
  claim changes_one_case(old self, self, id)

  edit hearing = @hearings.get(id) else fail Refusal.unknown
  :ended(since, until, _) = copy hearing.stage else fail Refusal.not_ended
  hearing.stage = :ended(since, until, outcome)
}

// This is no handoff, so it doesn't matter where the lawyer is now.
pub fn Day.correct_record(edit self, id: HearingId, record: Record, now: Minute) {
  claim succeeds
    == (old @hearings.get(id)?.stage is some(:ended(_, _, _))
      and could_have_happened(old self, id, record, now))
  claim if fails { identical(self, old self) }
  claim if succeeds {
    was = (old @hearings)[id]
    was.stage is :ended(_, _, outcome)
      and @hearings[id] == Hearing {
        ..was,
        stage: :ended(record.since, record.until, outcome),
        lawyer: record.attendance?.lawyer,
        handed_at: record.attendance?.from else record.since,
      }
  }

  claim changes_one_case(old self, self, id) and identical(@rooms, old @rooms)

  // It touches no unfinished case, and puts nobody in two rooms for any minute.
  claim every case, hearing in old @hearings {
    if hearing.is_unfinished() { @hearings.get(case) == hearing }
  }

  claim if succeeds { puts_nobody_in_two_rooms(self, id) }

  hearing = @hearings.get(id) else fail Refusal.unknown
  if not hearing.is_ours() { fail Refusal.not_ours }
  outcome = hearing.outcome() else fail Refusal.not_ended
  @check_record(id, record, now)
  @hearings[id].put_on_record(outcome, record)
}

// The room had skipped a case that was passed over. It keeps its place in the room's order.
pub fn Day.answer_skipped(edit self, id: HearingId) {
  claim succeeds == (old @hearings.get(id)?.stage is some(:passed_over(_)))
  claim if fails { identical(self, old self) }
  claim if succeeds {
    was = (old @hearings)[id]
    was.stage is :passed_over(at) and @hearings[id] == Hearing { ..was, stage: :skipped(at) }
  }

  claim changes_one_case(old self, self, id) and identical(@rooms, old @rooms)

  edit hearing = @hearings.get(id) else fail Refusal.unknown
  :passed_over(at) = copy hearing.stage else fail Refusal.not_passed_over
  hearing.stage = :skipped(at)
}

// The room had heard a case that was passed over. Like a correction, this is no handoff.
pub fn Day.answer_heard(edit self, id: HearingId, outcome: Outcome, record: Record, now: Minute) {
  claim succeeds
    == (old @hearings.get(id)?.stage is some(:passed_over(_))
      and could_have_happened(old self, id, record, now))
  claim if fails { identical(self, old self) }
  claim if succeeds {
    @hearings[id] == Hearing {
      ..(old @hearings)[id],
      stage: :ended(record.since, record.until, outcome),
      lawyer: record.attendance?.lawyer,
      handed_at: record.attendance?.from else record.since,
    }
  }

  claim changes_one_case(old self, self, id) and identical(@rooms, old @rooms)
  claim if succeeds { puts_nobody_in_two_rooms(self, id) }

  hearing = @hearings.get(id) else fail Refusal.unknown
  if hearing.stage is not :passed_over(_) { fail Refusal.not_passed_over }
  @check_record(id, record, now)
  @hearings[id].put_on_record(outcome, record)
}

fn Day.check_record(self, id: HearingId, record: Record, now: Minute) {
  proved require @hearings.has(id)

  hearing = @hearings[id]
  if record.until < record.since { fail Refusal.ends_too_soon }
  if record.until > now { fail Refusal.still_to_come }
  if record.attendance is some(Attendance { lawyer, from }) {
    named = @lawyers.get(lawyer) else fail Refusal.unknown
    if hearing.lawyer != lawyer and hearing.bars(named) { fail Refusal.barred }
    if not record.since <= from <= record.until { fail Refusal.arrives_outside }
  }

  if @double_booking(id, record) is not none { fail Refusal.was_elsewhere }
}

// Another hearing that this record's lawyer was in at the same time.
pub fn Day.double_booking(self, id: HearingId, record: Record) -> HearingId? {
  Attendance { lawyer, from } = try record.attendance
  for case, other in @hearings {
    if case != id and other.lawyer == lawyer and other.is_attended_between(from, record.until) {
      return case
    }
  }

  none
}

pub fn Day.set_notes(edit self, id: HearingId, take notes: Notes) {
  claim succeeds == old @hearings.has(id)
  claim if succeeds {
    @hearings[id] == Hearing { ..(old @hearings)[id], notes: old notes }
  }

  claim changes_one_case(old self, self, id)

  edit hearing = @hearings.get(id) else fail Refusal.unknown
  hearing.notes = notes
}

// The spec functions for the claims above.

// A lawyer who is already on record may stay on it, though they've been barred since.
spec fn could_have_happened(day: Day, id: HearingId, record: Record, now: Minute) -> Bool {
  hearing = day.hearings.get(id) else return false
  matter = hearing.listing.matter else return false
  there = record.attendance else return record.since <= record.until <= now
  lawyer = day.lawyers.get(there.lawyer) else return false
  record.since <= there.from <= record.until <= now
    and (hearing.lawyer == there.lawyer or not lawyer.is_barred_from(matter.client))
    and every case, other in day.hearings {
      if case != id
          and other.lawyer == there.lawyer
          and other.stage is :in_session(called) | :ended(called, _, _) {
        joined_it_after = record.until <= called or record.until <= other.handed_at
        joined_it_after or (other.stage is :ended(_, left, _) and left <= there.from)
      }
    }
}

spec fn puts_nobody_in_two_rooms(day: Day, id: HearingId) -> Bool {
  every case, other in day.hearings {
    if case != id and other.lawyer is not none and other.lawyer == day.hearings[id].lawyer {
      every minute: Minute {
        not (is_attended(other, minute) and is_attended(day.hearings[id], minute))
      }
    }
  }
}

// Whether a case's lawyer spent this minute in it.
spec fn is_attended(hearing: Hearing, minute: Minute) -> Bool {
  hearing.handed_at <= minute and match hearing.stage {
    :in_session(since) => since <= minute
    :ended(since, until, _) => since <= minute < until
    else => false
  }
}
