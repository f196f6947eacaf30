// What no change to a day may do. Each promise compares the day before a change with the day after
// it, and is proved of every method of Day, including any that is added later. Day names the few
// methods whose job it is to change what a promise keeps.
import ./day { Day }
import ./hearing { Stage }

// Whoever is in a hearing is still its lawyer afterward.
pub spec fn leaves_lawyers_in_their_hearings(was: Day, now: Day) -> Bool {
  every id, hearing in was.hearings {
    if hearing.stage is :in_session(_) and hearing.lawyer is not none {
      now.hearings.get(id) is some(later)
        and later.lawyer == hearing.lawyer
        and later.stage is :in_session(_) | :ended(_, _, _)
    }
  }
}

// A lawyer who gains a case, or is newly on record for one, isn't barred from its client.
pub spec fn gives_nobody_a_barred_client(was: Day, now: Day) -> Bool {
  every id, hearing in now.hearings {
    if hearing.lawyer is some(lawyer) and was.hearings.get(id)?.lawyer != lawyer {
      not hearing.bars(now.lawyers[lawyer])
    }
  }
}

// A lawyer who gains a case wasn't in a hearing, unless that case had already ended, or was passed
// over and is now on record as heard.
pub spec fn gives_lawyers_in_hearings_no_case(was: Day, now: Day) -> Bool {
  every id, hearing in now.hearings {
    if hearing.lawyer is some(lawyer) and was.hearings.get(id)?.lawyer != lawyer {
      (was.hearings.get(id)?.stage, hearing.stage)
          is (some(:ended(_, _, _) | :passed_over(_)), :ended(_, _, _))
        or every _, other in was.hearings {
          if other.stage is :in_session(_) { other.lawyer != lawyer }
        }
    }
  }
}

// A skipped case stays on the board, and stays pending until its room calls it.
pub spec fn keeps_skipped_cases_pending(was: Day, now: Day) -> Bool {
  every id, hearing in was.hearings {
    if hearing.stage is :skipped(_) {
      now.hearings.get(id) is some(later) and later.stage is :skipped(_) | :in_session(_)
    }
  }
}

// A case that was passed over stays so, and keeps its warning.
pub spec fn keeps_cases_passed_over(was: Day, now: Day) -> Bool {
  every id, hearing in was.hearings {
    if hearing.stage is :passed_over(_) { now.hearings.get(id)?.stage == hearing.stage }
  }
}

// A case that has been called stays on the board, with its listing and its times. Once a lawyer is
// in it or it has ended, who attended, and from when, is settled too.
pub spec fn keeps_the_record(was: Day, now: Day) -> Bool {
  every id, hearing in was.hearings {
    if hearing.stage is :in_session(_) | :ended(_, _, _) {
      now.hearings.get(id) is some(later)
        and later.listing == hearing.listing
        and keeps_its_times(hearing.stage, later.stage)
        and (if hearing.lawyer is not none or hearing.stage is :ended(_, _, _) {
          later.lawyer == hearing.lawyer and later.handed_at == hearing.handed_at
        })
    }
  }
}

spec fn keeps_its_times(was: Stage, now: Stage) -> Bool {
  match (was, now) {
    (:in_session(since), :in_session(still) | :ended(still, _, _)) => still == since
    (:ended(since, until, _), :ended(still, still_until, _)) =>
      (still, still_until) == (since, until)
    else => false
  }
}

// No case gains an outcome, or has its outcome changed.
pub spec fn keeps_outcomes(was: Day, now: Day) -> Bool {
  every id, hearing in now.hearings {
    if hearing.stage is :ended(_, _, outcome) {
      was.hearings.get(id)?.stage is some(:ended(_, _, earlier)) and earlier == outcome
    }
  }
}

// Whoever is still on the team has the bars that they had.
pub spec fn keeps_bars(was: Day, now: Day) -> Bool {
  every id, lawyer in was.lawyers {
    if now.lawyers.get(id) is some(later) { later.barred == lawyer.barred }
  }
}

// No case drops off the list, where it would have neither a lawyer nor a warning, and none moves.
pub spec fn keeps_the_list(was: Day, now: Day) -> Bool {
  every id, hearing in was.hearings { now.hearings.get(id)?.listing == hearing.listing }
}

// No amount, note or ticked task is lost.
pub spec fn keeps_notes(was: Day, now: Day) -> Bool {
  every id, hearing in was.hearings {
    if now.hearings.get(id) is some(later) { later.notes == hearing.notes }
  }
}

// Nobody is taken to have read a file, and so gets no time to read it, unless that was entered.
pub spec fn keeps_readers(was: Day, now: Day) -> Bool {
  every id, hearing in now.hearings {
    if was.hearings.get(id) is some(earlier) {
      hearing.readers == earlier.readers
    } else {
      hearing.readers.is_empty()
    }
  }
}

// Nobody is counted on for a case that they weren't handed.
pub spec fn hands_nothing_over(was: Day, now: Day) -> Bool {
  every id, hearing in now.hearings {
    if hearing.lawyer is some(lawyer) { was.hearings.get(id)?.lawyer == lawyer }
  }
}

// Nobody drops off the team, taking their bars with them.
pub spec fn keeps_the_team(was: Day, now: Day) -> Bool {
  every id, _ in was.lawyers { now.lawyers.has(id) }
}

// A lawyer who is on a break or has left isn't taken to be back.
pub spec fn keeps_absences(was: Day, now: Day) -> Bool {
  every id, lawyer in was.lawyers {
    if now.lawyers.get(id) is some(later) { later.presence == lawyer.presence }
  }
}

// No room starts or stops being watched.
pub spec fn keeps_switches(was: Day, now: Day) -> Bool {
  every id, room in was.rooms {
    if now.rooms.get(id) is some(later) { later.is_watched == room.is_watched }
  }
}

// No room is taken to have been seen, which would put off its cases and its reminder.
pub spec fn sees_no_room(was: Day, now: Day) -> Bool {
  every id, room in was.rooms {
    if now.rooms.get(id) is some(later) { later.seen_at == room.seen_at }
  }
}

// No room's card leaves the board.
pub spec fn closes_no_room(was: Day, now: Day) -> Bool {
  every id, room in was.rooms {
    if now.rooms.get(id) is some(later) and later.is_closed { room.is_closed }
  }
}

// A closed room stays closed.
pub spec fn reopens_no_room(was: Day, now: Day) -> Bool {
  every id, room in was.rooms {
    if now.rooms.get(id) is some(later) and room.is_closed { later.is_closed }
  }
}
