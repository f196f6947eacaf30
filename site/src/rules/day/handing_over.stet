// Giving a case to a lawyer, and who has read its file.
part of day

// Says why this lawyer can't be given this case now, or none if they can.
pub fn Day.obstacle(self, id: HearingId, lawyer_id: LawyerId, now: Minute) -> Refusal? {
  claim (result is none) == may_be_given(self, id, lawyer_id, now)

  hearing = @hearings.get(id) else return :unknown
  lawyer = @lawyers.get(lawyer_id) else return :unknown
  if not hearing.is_ours() { return :not_ours }
  if not hearing.is_unfinished() { return :finished }
  if hearing.is_in_session() and hearing.lawyer is not none { return :attended }
  if hearing.bars(lawyer) { return :barred }
  if @is_in_hearing(lawyer_id) { return :in_hearing }
  if lawyer.presence == :gone or (hearing.is_in_session() and lawyer.is_away(now)) { return :away }
  none
}

pub fn Day.hand_over(edit self, id: HearingId, lawyer: LawyerId, now: Minute) {
  claim succeeds == may_be_given(old self, id, lawyer, now)
  claim if fails { identical(self, old self) }
  claim if succeeds {
    @hearings[id] == Hearing { ..(old @hearings)[id], lawyer, handed_at: now }
  }

  claim changes_one_case(old self, self, id) and identical(@rooms, old @rooms)

  if @obstacle(id, lawyer, now) is some(refusal) { fail refusal }
  @hearings[id].lawyer = lawyer
  @hearings[id].handed_at = now
}

pub fn Day.set_file_read(edit self, id: HearingId, lawyer: LawyerId, has_read: Bool) {
  claim succeeds == old @hearings.has(id)
  claim if succeeds {
    every reader: LawyerId {
      @hearings[id].readers.has(reader)
        == if reader == lawyer { has_read } else { (old @hearings)[id].readers.has(reader) }
    }
  }

  claim changes_one_case(old self, self, id)

  edit hearing = @hearings.get(id) else fail Refusal.unknown
  hearing.readers.retain(reader => reader != lawyer)
  if has_read { hearing.readers.push(lawyer) }
}

// The spec functions for the claims above.

// A lawyer on a break may be given a case that's still to be called, but can't be sent into one.
pub spec fn may_be_given(day: Day, id: HearingId, lawyer_id: LawyerId, now: Minute) -> Bool {
  hearing = day.hearings.get(id) else return false
  lawyer = day.lawyers.get(lawyer_id) else return false
  matter = hearing.listing.matter else return false
  not lawyer.is_barred_from(matter.client) and match hearing.stage {
    :waiting | :skipped(_) | :passed_over(_) =>
      lawyer.presence != :gone and is_in_no_hearing(day, lawyer_id)
    :in_session(_) => hearing.lawyer is none and is_free(day, lawyer_id, now)
    :ended(_, _, _) | :already_heard => false
  }
}
