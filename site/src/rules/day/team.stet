// The lawyers, with their bars and absences.
part of day

pub fn Day.add_lawyer(edit self, name: Str) -> LawyerId {
  claim @lawyers.get(result) == Lawyer { name } and not old @lawyers.has(result)

  id = LawyerId(@next_id)
  @next_id += 1
  @lawyers[id] = Lawyer { name }
  id
}

pub fn Day.rename_lawyer(edit self, id: LawyerId, name: Str) {
  edit lawyer = @lawyers.get(id) else fail Refusal.unknown
  lawyer.name = name
}

// A lawyer who has been in a hearing stays, so that the report can name them.
pub fn Day.remove_lawyer(edit self, id: LawyerId) {
  if @hearings.any((_, hearing) => hearing.lawyer == id and not hearing.is_pending()) {
    fail Refusal.has_attended
  }

  for _, edit hearing in @hearings {
    if hearing.lawyer == id { hearing.lawyer = none }
  }

  @lawyers.retain((other, _) => other != id)
}

pub fn Day.set_bars(edit self, id: LawyerId, take clients: List<Text>) {
  claim succeeds == old @lawyers.has(id)
  claim if succeeds {
    @lawyers[id] == Lawyer { ..(old @lawyers)[id], barred: old clients }
  }

  claim every other, lawyer in old @lawyers { other == id or @lawyers.get(other) == lawyer }

  lawyer = @lawyers.get(id) else fail Refusal.unknown
  @update_lawyer(id, Lawyer { ..lawyer, barred: clients })
}

pub fn Day.set_presence(edit self, id: LawyerId, presence: Presence) {
  claim succeeds == (old @lawyers.has(id) and is_in_no_hearing(old self, id))
  claim if succeeds { @lawyers[id] == Lawyer { ..(old @lawyers)[id], presence } }

  lawyer = @lawyers.get(id) else fail Refusal.unknown
  if @is_in_hearing(id) { fail Refusal.in_hearing }
  @update_lawyer(id, Lawyer { ..lawyer, presence })
}

// The pending cases that the lawyer can no longer hold become uncovered.
fn Day.update_lawyer(edit self, id: LawyerId, take lawyer: Lawyer) {
  require @lawyers.has(id)
  claim @lawyers.get(id) == old lawyer
  claim every other, was in old @lawyers { other == id or @lawyers.get(other) == was }

  // No other case loses its lawyer.
  claim every case, hearing in old @hearings {
    if hearing.lawyer != id or can_hold(old lawyer, hearing) { @hearings.get(case) == hearing }
  }

  for _, edit hearing in @hearings {
    if hearing.lawyer == id and hearing.is_pending() and not can_hold(lawyer, hearing) {
      hearing.lawyer = none
    }
  }

  @lawyers[id] = lawyer
}

pub fn Day.is_in_hearing(self, lawyer: LawyerId) -> Bool {
  @hearings.any((_, hearing) => hearing.is_in_session() and hearing.lawyer == lawyer)
}

// A bar that's entered once a case has been called leaves its lawyer on record.
pub fn Day.has_barred_lawyer(self, hearing: Hearing) -> Bool {
  claim result == any id, lawyer in @lawyers { hearing.lawyer == id and hearing.bars(lawyer) }

  hearing.lawyer is some(id) and @lawyers.get(id) is some(lawyer) and hearing.bars(lawyer)
}
