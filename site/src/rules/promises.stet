// What no change to a day may do. Each promise compares the day before a change with the day after
// it, and is proved of every method of Day, including any that is added later.
import ./day { Day }

// Whoever is in a hearing is still its lawyer afterward.
pub spec fn leaves_lawyers_in_their_hearings(was: Day, now: Day) -> Bool {
  every id, hearing in was.hearings {
    if hearing.stage is :in_session(_) and hearing.lawyer is not none {
      now.hearings.get(id) is some(later)
        and later.lawyer == hearing.lawyer
        and later.stage is :in_session(_) | :ended(_, _, _)
    }
  }
}

// A lawyer who gains a case wasn't in a hearing, and isn't barred from its client.
pub spec fn hands_over_only_to_the_eligible(was: Day, now: Day) -> Bool {
  every id, hearing in now.hearings {
    if hearing.lawyer is some(lawyer) and was.hearings.get(id)?.lawyer != lawyer {
      not hearing.bars(now.lawyers[lawyer]) and every _, other in was.hearings {
        if other.stage is :in_session(_) { other.lawyer != lawyer }
      }
    }
  }
}

// A skipped case stays on the board, and stays pending until its room calls it.
pub spec fn keeps_skipped_cases_pending(was: Day, now: Day) -> Bool {
  every id, hearing in was.hearings {
    if hearing.stage is :skipped(_) {
      now.hearings.get(id) is some(later) and later.stage is :skipped(_) | :in_session(_)
    }
  }
}
