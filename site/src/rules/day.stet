// The record of one hearing day. Only its methods can change it, and each of them is proved to keep
// the claims below the type. They're in the parts in day/, one for each subject.
part day/calls, day/records, day/handing_over, day/team, day/rooms, day/list, day/dates, day/specs

import json { Json }
import ./hearing { Attendance, Hearing, HearingId, Listing, Notes, Outcome, Record, RoomId }
import ./lawyer { Lawyer, LawyerId, Presence }
import ./minutes { Minute }
import ./promises
import ./timings { Timings }

pub type Floor = Int where -9 <= it <= 99, "A floor is from -9 to 99."

pub data Room {
  name: Text,
  floor: Floor = 1,
  // When its latest recess ends or ended, unless it has called a case since.
  resumes_at: Minute = 0,
  is_watched: Bool = true,
  seen_at: Minute? = none,
  is_closed: Bool = false,
}

pub table Refusal | message: Str {
  unknown         | "That is no longer on the board."
  room_is_busy    | "That room is still hearing another case. Finish that one first."
  ours_under_way  | "One of our cases is being heard in that room. Give its outcome first."
  ours_pending    | "One of our cases is still pending in that room, so it can’t be closed."
  not_pending     | "That case has already been called."
  not_in_session  | "That case isn't being heard."
  not_ours        | "That case belongs to another firm."
  ours            | "That is one of our cases, so it needs an outcome."
  not_ended       | "That case hasn't finished yet."
  not_waiting     | "A case that has been called or skipped stays on the list as it is."
  not_passed_over | "That case is no longer passed over."
  has_attended    | "That lawyer has been in a hearing today, so the report needs them."
  room_has_cases  | "That room still has cases on its list."
  finished        | "That case has finished."
  attended        | "A lawyer is already in that hearing, and stays until it ends."
  in_hearing      | "That lawyer is in a hearing."
  barred          | "That lawyer is barred from representing this client."
  away            | "That lawyer is away."
  ends_too_soon   | "A hearing can’t end before it began."
  arrives_outside | "A lawyer’s arrival has to be between the hearing’s start and its end."
  still_to_come   | "That time is still to come."
  was_elsewhere   | "That lawyer was in another hearing at the time."
}

pub type Day {
  pub readonly rooms: Map<RoomId, Room> = Map(),
  pub readonly lawyers: Map<LawyerId, Lawyer> = Map(),
  pub readonly hearings: Map<HearingId, Hearing> = Map(),
  pub readonly timings: Timings = Timings {},
  next_id: Int = 1,
}
  claim every id, _ in @rooms { Int(id) < @next_id }
  claim every id, _ in @lawyers { Int(id) < @next_id }
  claim every id, hearing in @hearings { Int(id) < @next_id and @rooms.has(hearing.listing.room) }
  // Only the firm's cases have a lawyer, and no case waits on one who is barred from it or has
  // left.
  claim every _, hearing in @hearings {
    if hearing.lawyer is some(id) {
      hearing.is_ours()
        and @lawyers.get(id) is some(lawyer)
        and (not hearing.is_pending() or can_hold(lawyer, hearing))
    }
  }
  claim every _, hearing in @hearings {
    not (hearing.is_ours() and hearing.stage == :already_heard)
  }
  claim every _, hearing in @hearings { hearing.is_ours() or hearing.stage is not :passed_over(_) }
  // No unfinished case of the firm's is in a room that has left the board.
  claim every _, hearing in @hearings {
    if hearing.is_ours() and hearing.is_unfinished() {
      @rooms.get(hearing.listing.room) is some(room) and not room.is_closed
    }
  }
  // A room hears one case at a time, and a lawyer is in one room at a time.
  // allow(slow-guard): One building's list for one day has a few hundred lines at most.
  claim every i, a in @hearings {
    every j, b in @hearings {
      if i != j and a.is_in_session() and b.is_in_session() {
        a.listing.room != b.listing.room and (a.lawyer is none or a.lawyer != b.lawyer)
      }
    }
  }
  claim every method { promises.leaves_lawyers_in_their_hearings(old self, self) }
  claim every method { promises.gives_nobody_a_barred_client(old self, self) }
  claim every method { promises.gives_lawyers_in_hearings_no_case(old self, self) }
  claim every method { promises.keeps_skipped_cases_pending(old self, self) }
  claim every method except [call, skip, answer_skipped, answer_heard] {
    promises.keeps_cases_passed_over(old self, self)
  }
  claim every method except [correct_record] { promises.keeps_the_record(old self, self) }
  claim every method except [end, correct_outcome, answer_heard] {
    promises.keeps_outcomes(old self, self)
  }
  claim every method except [set_bars, update_lawyer] { promises.keeps_bars(old self, self) }
  claim every method except [relist, remove_hearing] { promises.keeps_the_list(old self, self) }
  claim every method except [set_notes] { promises.keeps_notes(old self, self) }
  claim every method except [set_file_read] { promises.keeps_readers(old self, self) }
  claim every method except [hand_over, correct_record, answer_heard] {
    promises.hands_nothing_over(old self, self)
  }
  claim every method except [remove_lawyer] { promises.keeps_the_team(old self, self) }
  claim every method except [set_presence, update_lawyer, forget_times] {
    promises.keeps_absences(old self, self)
  }
  claim every method except [set_watched, update_room] { promises.keeps_switches(old self, self) }
  claim every method except [set_closed] { promises.closes_no_room(old self, self) }
  claim every method except [set_closed, add_hearing, relist, forget_times] {
    promises.reopens_no_room(old self, self)
  }
  claim every method except [
    call,
    skip,
    end,
    mark_heard,
    set_recess,
    set_watched,
    see,
    update_room,
    forget_times,
  ] { promises.sees_no_room(old self, self) }

pub Day is Json

fn can_hold(lawyer: Lawyer, hearing: Hearing) -> Bool {
  claim if hearing.bars(lawyer) or lawyer.presence == :gone { not result }
  claim if lawyer.barred.is_empty() and lawyer.presence == :here { result }

  lawyer.presence != :gone and not hearing.bars(lawyer)
}

pub fn Day.new() -> Day { Day {} }

pub fn Day.set_timings(edit self, timings: Timings) { @timings = timings }
