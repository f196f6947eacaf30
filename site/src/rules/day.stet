// The record of one hearing day. Only the methods here can change it, and each of them is proved to
// keep the claims below the type.
import json { Json }
import ./hearing { Attendance, Hearing, HearingId, Listing, Notes, Outcome, Record, RoomId }
import ./lawyer { Lawyer, LawyerId, Presence }
import ./minutes { Minute }
import ./promises
import ./timings { Timings }

pub type Floor = Int where -9 <= it <= 99, "A floor is from -9 to 99."

pub data Room {
  name: Text,
  floor: Floor = 1,
  // When its latest recess ends or ended, unless it has called a case since.
  resumes_at: Minute = 0,
  is_watched: Bool = true,
  seen_at: Minute? = none,
  is_closed: Bool = false,
}

pub table Refusal | message: Str {
  unknown         | "That is no longer on the board."
  room_is_busy    | "That room is still hearing another case. Finish that one first."
  ours_under_way  | "One of our cases is being heard in that room. Give its outcome first."
  ours_pending    | "One of our cases is still pending in that room, so it can’t be closed."
  not_pending     | "That case has already been called."
  not_in_session  | "That case isn't being heard."
  not_ours        | "That case belongs to another firm."
  ours            | "That is one of our cases, so it needs an outcome."
  not_ended       | "That case hasn't finished yet."
  not_waiting     | "A case that has been called or skipped stays on the list as it is."
  not_passed_over | "That case is no longer passed over."
  has_attended    | "That lawyer has been in a hearing today, so the report needs them."
  room_has_cases  | "That room still has cases on its list."
  finished        | "That case has finished."
  attended        | "A lawyer is already in that hearing, and stays until it ends."
  in_hearing      | "That lawyer is in a hearing."
  barred          | "That lawyer is barred from representing this client."
  away            | "That lawyer is away."
  ends_too_soon   | "A hearing can’t end before it began."
  arrives_outside | "A lawyer’s arrival has to be between the hearing’s start and its end."
  still_to_come   | "That time is still to come."
  was_elsewhere   | "That lawyer was in another hearing at the time."
}

pub type Day {
  pub readonly rooms: Map<RoomId, Room> = Map(),
  pub readonly lawyers: Map<LawyerId, Lawyer> = Map(),
  pub readonly hearings: Map<HearingId, Hearing> = Map(),
  pub readonly timings: Timings = Timings {},
  next_id: Int = 1,
}
  claim every id, _ in @rooms { Int(id) < @next_id }
  claim every id, _ in @lawyers { Int(id) < @next_id }
  claim every id, hearing in @hearings { Int(id) < @next_id and @rooms.has(hearing.listing.room) }
  // Only the firm's cases have a lawyer, and no case waits on one who is barred from it or has
  // left.
  claim every _, hearing in @hearings {
    if hearing.lawyer is some(id) {
      hearing.is_ours()
        and @lawyers.get(id) is some(lawyer)
        and (not hearing.is_pending() or can_hold(lawyer, hearing))
    }
  }
  claim every _, hearing in @hearings {
    not (hearing.is_ours() and hearing.stage == :already_heard)
  }
  claim every _, hearing in @hearings { hearing.is_ours() or hearing.stage is not :passed_over(_) }
  // No unfinished case of the firm's is in a room that has left the board.
  claim every _, hearing in @hearings {
    if hearing.is_ours() and hearing.is_unfinished() {
      @rooms.get(hearing.listing.room) is some(room) and not room.is_closed
    }
  }
  // A room hears one case at a time, and a lawyer is in one room at a time.
  // allow(slow-guard): One building's list for one day has a few hundred lines at most.
  claim every i, a in @hearings {
    every j, b in @hearings {
      if i != j and a.is_in_session() and b.is_in_session() {
        a.listing.room != b.listing.room and (a.lawyer is none or a.lawyer != b.lawyer)
      }
    }
  }
  claim every method { promises.leaves_lawyers_in_their_hearings(old self, self) }
  claim every method { promises.gives_nobody_a_barred_client(old self, self) }
  claim every method { promises.gives_lawyers_in_hearings_no_case(old self, self) }
  claim every method { promises.keeps_skipped_cases_pending(old self, self) }
  claim every method except [call, skip, answer_skipped, answer_heard] {
    promises.keeps_cases_passed_over(old self, self)
  }
  claim every method except [correct_record] { promises.keeps_the_record(old self, self) }
  claim every method except [end, correct_outcome, answer_heard] {
    promises.keeps_outcomes(old self, self)
  }
  claim every method except [set_bars, update_lawyer] { promises.keeps_bars(old self, self) }
  claim every method except [relist, remove_hearing] { promises.keeps_the_list(old self, self) }
  claim every method except [set_notes] { promises.keeps_notes(old self, self) }
  claim every method except [set_file_read] { promises.keeps_readers(old self, self) }
  claim every method except [hand_over, correct_record, answer_heard] {
    promises.hands_nothing_over(old self, self)
  }
  claim every method except [remove_lawyer] { promises.keeps_the_team(old self, self) }
  claim every method except [set_presence, update_lawyer, forget_times] {
    promises.keeps_absences(old self, self)
  }
  claim every method except [set_watched, update_room] { promises.keeps_switches(old self, self) }
  claim every method except [set_closed] { promises.closes_no_room(old self, self) }
  claim every method except [set_closed, add_hearing, relist, forget_times] {
    promises.reopens_no_room(old self, self)
  }
  claim every method except [
    call,
    skip,
    end,
    mark_heard,
    set_recess,
    set_watched,
    see,
    update_room,
    forget_times,
  ] { promises.sees_no_room(old self, self) }

pub Day is Json

fn can_hold(lawyer: Lawyer, hearing: Hearing) -> Bool {
  claim if hearing.bars(lawyer) or lawyer.presence == :gone { not result }
  claim if lawyer.barred.is_empty() and lawyer.presence == :here { result }

  lawyer.presence != :gone and not hearing.bars(lawyer)
}

pub fn Day.new() -> Day { Day {} }

pub fn Day.set_timings(edit self, timings: Timings) { @timings = timings }

pub fn Day.add_room(edit self, take room: Room) -> RoomId {
  id = RoomId(@next_id)
  @next_id += 1
  @rooms[id] = room
  id
}

pub fn Day.add_lawyer(edit self, name: Str) -> LawyerId {
  claim @lawyers.get(result) == Lawyer { name } and not old @lawyers.has(result)

  id = LawyerId(@next_id)
  @next_id += 1
  @lawyers[id] = Lawyer { name }
  id
}

pub fn Day.add_hearing(edit self, take listing: Listing) -> HearingId {
  claim if succeeds { reopens_for(old self, self, old listing) }

  if not @rooms.has(listing.room) { fail Refusal.unknown }
  if listing.matter is not none { @rooms[listing.room].is_closed = false }
  id = HearingId(@next_id)
  @next_id += 1
  @hearings[id] = Hearing { listing }
  id
}

// A case of the firm's reopens the room that it's listed in. The rooms are otherwise as they were.
spec fn reopens_for(was: Day, now: Day, listing: Listing) -> Bool {
  every id, room in was.rooms {
    is_reopened = id == listing.room and listing.matter is not none
    now.rooms.get(id) == Room { ..room, is_closed: room.is_closed and not is_reopened }
  }
}

// The case that a room is hearing now.
pub fn Day.in_session(self, room: RoomId) -> HearingId? {
  claim if result is some(id) { @hearings.has(id) }
  claim every id, hearing in @hearings {
    (result == id) == (hearing.is_in_session() and hearing.listing.room == room)
  }

  for id, hearing in @hearings {
    if hearing.is_in_session() and hearing.listing.room == room { return id }
  }

  none
}

pub fn Day.is_in_hearing(self, lawyer: LawyerId) -> Bool {
  @hearings.any((_, hearing) => hearing.is_in_session() and hearing.lawyer == lawyer)
}

// A bar that's entered once a case has been called leaves its lawyer on record.
pub fn Day.has_barred_lawyer(self, hearing: Hearing) -> Bool {
  claim result == any id, lawyer in @lawyers { hearing.lawyer == id and hearing.bars(lawyer) }

  hearing.lawyer is some(id) and @lawyers.get(id) is some(lawyer) and hearing.bars(lawyer)
}

// The room calls a case, which needn't be the next on its list. If its lawyer is in another room or
// away, it begins uncovered.
pub fn Day.call(edit self, id: HearingId, now: Minute) {
  claim succeeds == (old @hearings.get(id) is some(hearing) and can_be_called(old self, hearing))
  claim if fails { identical(self, old self) } else { @hearings[id].stage == :in_session(now) }

  // A lawyer who is free stays with the case, and is on record as there from its start.
  claim if succeeds {
    was = (old @hearings)[id]
    @hearings[id] == Hearing {
      ..was,
      stage: :in_session(now),
      lawyer: if was.lawyer is some(lawyer) and is_free(old self, lawyer, now) {
        lawyer
      } else {
        none
      },
      handed_at: min(was.handed_at, now),
    }
  }

  claim changes_one_case(old self, self, id)
  claim if succeeds {
    sees_one_room(old self, self, @hearings[id].listing.room, now)
  }

  hearing = @hearings.get(id) else fail Refusal.unknown
  if not hearing.is_pending() { fail Refusal.not_pending }
  room = hearing.listing.room
  if @in_session(room) is not none { fail Refusal.room_is_busy }
  if hearing.lawyer is some(lawyer) and (@is_in_hearing(lawyer) or @lawyers[lawyer].is_away(now)) {
    @hearings[id].lawyer = none
  }

  // The device's clock may have been set back since the handoff.
  @hearings[id].handed_at = min(@hearings[id].handed_at, now)
  @hearings[id].stage = :in_session(now)
  @rooms[room].resumes_at = 0
  @rooms[room].seen_at = now
}

spec fn can_be_called(day: Day, hearing: Hearing) -> Bool {
  hearing.stage is :waiting | :skipped(_) | :passed_over(_) and every _, other in day.hearings {
    if other.stage is :in_session(_) { other.listing.room != hearing.listing.room }
  }
}

// In no hearing, and neither on a break nor gone for the day.
pub spec fn is_free(day: Day, id: LawyerId, now: Minute) -> Bool {
  presence = day.lawyers[id].presence
  (presence == :here or (presence is :out_until(back) and back <= now))
    and is_in_no_hearing(day, id)
}

spec fn is_in_no_hearing(day: Day, id: LawyerId) -> Bool {
  every _, hearing in day.hearings {
    if hearing.stage is :in_session(_) { hearing.lawyer != id }
  }
}

// The team, the timings and every other case are as they were.
pub spec fn changes_one_case(was: Day, now: Day, id: HearingId) -> Bool {
  identical(now.lawyers, was.lawyers) and now.timings == was.timings and every other: HearingId {
    other == id or now.hearings.get(other) == was.hearings.get(other)
  }
}

// No other room is seen, and with no time nor is this one.
pub spec fn sees_one_room(was: Day, now: Day, id: RoomId, at: Minute?) -> Bool {
  every other, room in was.rooms {
    now.rooms.get(other) is some(later)
      and later.seen_at == if other == id and at is not none { at } else { room.seen_at }
  }
}

pub fn Day.skip(edit self, id: HearingId, now: Minute) {
  claim succeeds == (old @hearings.get(id) is some(hearing) and hearing.is_pending())
  claim if succeeds {
    @hearings[id] == Hearing { ..(old @hearings)[id], stage: :skipped(now) }
  }

  claim if fails { identical(self, old self) }
  claim changes_one_case(old self, self, id)
  claim if succeeds {
    sees_one_room(old self, self, @hearings[id].listing.room, now)
  }

  edit hearing = @hearings.get(id) else fail Refusal.unknown
  if not hearing.is_pending() { fail Refusal.not_pending }
  hearing.stage = :skipped(now)
  @rooms[hearing.listing.room].seen_at = now
}

// The room has gone past one of the firm's cases while nobody was watching.
pub fn Day.pass_over(edit self, id: HearingId, now: Minute) {
  claim succeeds
    == (old @hearings.get(id) is some(hearing) and hearing.is_ours() and hearing.stage == :waiting)
  claim if fails { identical(self, old self) }
  claim if succeeds {
    @hearings[id] == Hearing { ..(old @hearings)[id], stage: :passed_over(now) }
  }

  claim changes_one_case(old self, self, id) and identical(@rooms, old @rooms)

  edit hearing = @hearings.get(id) else fail Refusal.unknown
  if not hearing.is_ours() { fail Refusal.not_ours }
  if hearing.stage != :waiting { fail Refusal.not_pending }
  hearing.stage = :passed_over(now)
}

pub fn Day.end(edit self, id: HearingId, outcome: Outcome, now: Minute) {
  claim succeeds == (old @hearings.get(id) is some(hearing) and hearing.is_in_session())
  claim if fails { identical(self, old self) }

  // It's on record from its call until now, with this outcome and with whoever was in it.
  claim if succeeds {
    was = (old @hearings)[id]
    was.stage is :in_session(since)
      and @hearings[id] == Hearing { ..was, stage: :ended(since, max(since, now), outcome) }
  }

  // No hearing ends before it began.
  claim if succeeds {
    @hearings[id].stage is :ended(since, until, _) and since <= until
  }

  claim changes_one_case(old self, self, id)
  claim if succeeds {
    sees_one_room(old self, self, @hearings[id].listing.room, now)
  }

  edit hearing = @hearings.get(id) else fail Refusal.unknown
  :in_session(since) = copy hearing.stage else fail Refusal.not_in_session

  // The device's clock may have been set back since the call.
  hearing.stage = :ended(since, max(since, now), outcome)
  @rooms[hearing.listing.room].seen_at = now
}

pub fn Day.correct_outcome(edit self, id: HearingId, outcome: Outcome) {
  claim succeeds == (old @hearings.get(id)?.stage is some(:ended(_, _, _)))
  claim if fails { identical(self, old self) } else { @hearings[id].outcome() == outcome }
  claim changes_one_case(old self, self, id)

  edit hearing = @hearings.get(id) else fail Refusal.unknown
  :ended(since, until, _) = copy hearing.stage else fail Refusal.not_ended
  hearing.stage = :ended(since, until, outcome)
}

// This is no handoff, so it doesn't matter where the lawyer is now.
pub fn Day.correct_record(edit self, id: HearingId, record: Record, now: Minute) {
  claim succeeds
    == (old @hearings.get(id)?.stage is some(:ended(_, _, _))
      and could_have_happened(old self, id, record, now))
  claim if fails { identical(self, old self) }
  claim if succeeds {
    was = (old @hearings)[id]
    was.stage is :ended(_, _, outcome)
      and @hearings[id] == Hearing {
        ..was,
        stage: :ended(record.since, record.until, outcome),
        lawyer: record.attendance?.lawyer,
        handed_at: record.attendance?.from else record.since,
      }
  }

  claim changes_one_case(old self, self, id) and identical(@rooms, old @rooms)

  // It touches no unfinished case, and puts nobody in two rooms for any minute.
  claim every case, hearing in old @hearings {
    if hearing.is_unfinished() { @hearings.get(case) == hearing }
  }

  claim if succeeds { puts_nobody_in_two_rooms(self, id) }

  hearing = @hearings.get(id) else fail Refusal.unknown
  if not hearing.is_ours() { fail Refusal.not_ours }
  outcome = hearing.outcome() else fail Refusal.not_ended
  @check_record(id, record, now)
  @hearings[id].put_on_record(outcome, record)
}

// The room had skipped a case that was passed over. It keeps its place in the room's order.
pub fn Day.answer_skipped(edit self, id: HearingId) {
  claim succeeds == (old @hearings.get(id)?.stage is some(:passed_over(_)))
  claim if fails { identical(self, old self) }
  claim if succeeds {
    was = (old @hearings)[id]
    was.stage is :passed_over(at) and @hearings[id] == Hearing { ..was, stage: :skipped(at) }
  }

  claim changes_one_case(old self, self, id) and identical(@rooms, old @rooms)

  edit hearing = @hearings.get(id) else fail Refusal.unknown
  :passed_over(at) = copy hearing.stage else fail Refusal.not_passed_over
  hearing.stage = :skipped(at)
}

// The room had heard a case that was passed over. Like a correction, this is no handoff.
pub fn Day.answer_heard(edit self, id: HearingId, outcome: Outcome, record: Record, now: Minute) {
  claim succeeds
    == (old @hearings.get(id)?.stage is some(:passed_over(_))
      and could_have_happened(old self, id, record, now))
  claim if fails { identical(self, old self) }
  claim if succeeds {
    @hearings[id] == Hearing {
      ..(old @hearings)[id],
      stage: :ended(record.since, record.until, outcome),
      lawyer: record.attendance?.lawyer,
      handed_at: record.attendance?.from else record.since,
    }
  }

  claim changes_one_case(old self, self, id) and identical(@rooms, old @rooms)
  claim if succeeds { puts_nobody_in_two_rooms(self, id) }

  hearing = @hearings.get(id) else fail Refusal.unknown
  if hearing.stage is not :passed_over(_) { fail Refusal.not_passed_over }
  @check_record(id, record, now)
  @hearings[id].put_on_record(outcome, record)
}

fn Day.check_record(self, id: HearingId, record: Record, now: Minute) {
  proved require @hearings.has(id)

  hearing = @hearings[id]
  if record.until < record.since { fail Refusal.ends_too_soon }
  if record.until > now { fail Refusal.still_to_come }
  if record.attendance is some(Attendance { lawyer, from }) {
    named = @lawyers.get(lawyer) else fail Refusal.unknown
    if hearing.lawyer != lawyer and hearing.bars(named) { fail Refusal.barred }
    if not record.since <= from <= record.until { fail Refusal.arrives_outside }
  }

  if @double_booking(id, record) is not none { fail Refusal.was_elsewhere }
}

// Another hearing that this record's lawyer was in at the same time.
pub fn Day.double_booking(self, id: HearingId, record: Record) -> HearingId? {
  Attendance { lawyer, from } = try record.attendance
  for case, other in @hearings {
    if case != id and other.lawyer == lawyer and other.is_attended_between(from, record.until) {
      return case
    }
  }

  none
}

// A lawyer who is already on record may stay on it, though they've been barred since.
spec fn could_have_happened(day: Day, id: HearingId, record: Record, now: Minute) -> Bool {
  hearing = day.hearings.get(id) else return false
  matter = hearing.listing.matter else return false
  there = record.attendance else return record.since <= record.until <= now
  lawyer = day.lawyers.get(there.lawyer) else return false
  record.since <= there.from <= record.until <= now
    and (hearing.lawyer == there.lawyer or not lawyer.is_barred_from(matter.client))
    and every case, other in day.hearings {
      if case != id
          and other.lawyer == there.lawyer
          and other.stage is :in_session(called) | :ended(called, _, _) {
        joined_it_after = record.until <= called or record.until <= other.handed_at
        joined_it_after or (other.stage is :ended(_, left, _) and left <= there.from)
      }
    }
}

spec fn puts_nobody_in_two_rooms(day: Day, id: HearingId) -> Bool {
  every case, other in day.hearings {
    if case != id and other.lawyer is not none and other.lawyer == day.hearings[id].lawyer {
      every minute: Minute {
        not (is_attended(other, minute) and is_attended(day.hearings[id], minute))
      }
    }
  }
}

// Whether a case's lawyer spent this minute in it.
spec fn is_attended(hearing: Hearing, minute: Minute) -> Bool {
  hearing.handed_at <= minute and match hearing.stage {
    :in_session(since) => since <= minute
    :ended(since, until, _) => since <= minute < until
    else => false
  }
}

pub fn Day.set_notes(edit self, id: HearingId, take notes: Notes) {
  claim succeeds == old @hearings.has(id)
  claim if succeeds {
    @hearings[id] == Hearing { ..(old @hearings)[id], notes: old notes }
  }

  claim changes_one_case(old self, self, id)

  edit hearing = @hearings.get(id) else fail Refusal.unknown
  hearing.notes = notes
}

// Marks another firm's case as heard, with no times. This and the next two can be done on any date,
// so `seen_at` is the time only on the day itself.
pub fn Day.mark_heard(edit self, id: HearingId, seen_at: Minute?) {
  claim if succeeds {
    sees_one_room(old self, self, @hearings[id].listing.room, seen_at)
  }

  edit hearing = @hearings.get(id) else fail Refusal.unknown
  if hearing.is_ours() { fail Refusal.ours }
  if hearing.stage != :waiting { fail Refusal.not_pending }
  hearing.stage = :already_heard
  if seen_at is not none { @rooms[hearing.listing.room].seen_at = seen_at }
}

// The room calls nothing until then. Calling a case ends the recess early.
pub fn Day.set_recess(edit self, id: RoomId, until: Minute, seen_at: Minute?) {
  claim sees_one_room(old self, self, id, seen_at)

  edit room = @rooms.get(id) else fail Refusal.unknown
  room.resumes_at = until
  if seen_at is not none { room.seen_at = seen_at }
}

pub fn Day.set_watched(edit self, id: RoomId, is_watched: Bool, seen_at: Minute?) {
  claim succeeds == old @rooms.has(id)
  claim if succeeds { @rooms[id].is_watched == is_watched }
  claim sees_one_room(old self, self, id, seen_at)
  claim identical(@hearings, old @hearings) and identical(@lawyers, old @lawyers)

  edit room = @rooms.get(id) else fail Refusal.unknown
  room.is_watched = is_watched
  if seen_at is not none { room.seen_at = seen_at }
}

// The room is as the board has it.
pub fn Day.see(edit self, id: RoomId, now: Minute) {
  claim succeeds == old @rooms.has(id)
  claim sees_one_room(old self, self, id, now)
  claim identical(@hearings, old @hearings) and identical(@lawyers, old @lawyers)

  edit room = @rooms.get(id) else fail Refusal.unknown
  room.seen_at = now
}

// This only takes a room off the board or puts it back. closing.stet does the rest.
pub fn Day.set_closed(edit self, id: RoomId, is_closed: Bool) {
  if not @rooms.has(id) { fail Refusal.unknown }
  if is_closed {
    ours = @hearings.values().filter(hearing => hearing.is_ours() and hearing.listing.room == id)
    if ours.any(hearing => hearing.is_in_session()) { fail Refusal.ours_under_way }
    if ours.any(hearing => hearing.is_pending()) { fail Refusal.ours_pending }
  }

  @rooms[id].is_closed = is_closed
}

// Says why this lawyer can't be given this case now, or none if they can.
pub fn Day.obstacle(self, id: HearingId, lawyer_id: LawyerId, now: Minute) -> Refusal? {
  claim (result is none) == may_be_given(self, id, lawyer_id, now)

  hearing = @hearings.get(id) else return :unknown
  lawyer = @lawyers.get(lawyer_id) else return :unknown
  if not hearing.is_ours() { return :not_ours }
  if not hearing.is_unfinished() { return :finished }
  if hearing.is_in_session() and hearing.lawyer is not none { return :attended }
  if hearing.bars(lawyer) { return :barred }
  if @is_in_hearing(lawyer_id) { return :in_hearing }
  if lawyer.presence == :gone or (hearing.is_in_session() and lawyer.is_away(now)) { return :away }
  none
}

// A lawyer on a break may be given a case that's still to be called, but can't be sent into one.
pub spec fn may_be_given(day: Day, id: HearingId, lawyer_id: LawyerId, now: Minute) -> Bool {
  hearing = day.hearings.get(id) else return false
  lawyer = day.lawyers.get(lawyer_id) else return false
  matter = hearing.listing.matter else return false
  not lawyer.is_barred_from(matter.client) and match hearing.stage {
    :waiting | :skipped(_) | :passed_over(_) =>
      lawyer.presence != :gone and is_in_no_hearing(day, lawyer_id)
    :in_session(_) => hearing.lawyer is none and is_free(day, lawyer_id, now)
    :ended(_, _, _) | :already_heard => false
  }
}

pub fn Day.hand_over(edit self, id: HearingId, lawyer: LawyerId, now: Minute) {
  claim succeeds == may_be_given(old self, id, lawyer, now)
  claim if fails { identical(self, old self) }
  claim if succeeds {
    @hearings[id] == Hearing { ..(old @hearings)[id], lawyer, handed_at: now }
  }

  claim changes_one_case(old self, self, id) and identical(@rooms, old @rooms)

  if @obstacle(id, lawyer, now) is some(refusal) { fail refusal }
  @hearings[id].lawyer = lawyer
  @hearings[id].handed_at = now
}

pub fn Day.set_file_read(edit self, id: HearingId, lawyer: LawyerId, has_read: Bool) {
  claim succeeds == old @hearings.has(id)
  claim if succeeds {
    every reader: LawyerId {
      @hearings[id].readers.has(reader)
        == if reader == lawyer { has_read } else { (old @hearings)[id].readers.has(reader) }
    }
  }

  claim changes_one_case(old self, self, id)

  edit hearing = @hearings.get(id) else fail Refusal.unknown
  hearing.readers.retain(reader => reader != lawyer)
  if has_read { hearing.readers.push(lawyer) }
}

pub fn Day.set_bars(edit self, id: LawyerId, take clients: List<Text>) {
  claim succeeds == old @lawyers.has(id)
  claim if succeeds {
    @lawyers[id] == Lawyer { ..(old @lawyers)[id], barred: old clients }
  }

  claim every other, lawyer in old @lawyers { other == id or @lawyers.get(other) == lawyer }

  lawyer = @lawyers.get(id) else fail Refusal.unknown
  @update_lawyer(id, Lawyer { ..lawyer, barred: clients })
}

pub fn Day.set_presence(edit self, id: LawyerId, presence: Presence) {
  claim succeeds == (old @lawyers.has(id) and is_in_no_hearing(old self, id))
  claim if succeeds { @lawyers[id] == Lawyer { ..(old @lawyers)[id], presence } }

  lawyer = @lawyers.get(id) else fail Refusal.unknown
  if @is_in_hearing(id) { fail Refusal.in_hearing }
  @update_lawyer(id, Lawyer { ..lawyer, presence })
}

// The pending cases that the lawyer can no longer hold become uncovered.
fn Day.update_lawyer(edit self, id: LawyerId, take lawyer: Lawyer) {
  require @lawyers.has(id)
  claim @lawyers.get(id) == old lawyer
  claim every other, was in old @lawyers { other == id or @lawyers.get(other) == was }

  // No other case loses its lawyer.
  claim every case, hearing in old @hearings {
    if hearing.lawyer != id or can_hold(old lawyer, hearing) { @hearings.get(case) == hearing }
  }

  for _, edit hearing in @hearings {
    if hearing.lawyer == id and hearing.is_pending() and not can_hold(lawyer, hearing) {
      hearing.lawyer = none
    }
  }

  @lawyers[id] = lawyer
}

pub fn Day.rename_lawyer(edit self, id: LawyerId, name: Str) {
  edit lawyer = @lawyers.get(id) else fail Refusal.unknown
  lawyer.name = name
}

// A lawyer who has been in a hearing stays, so that the report can name them.
pub fn Day.remove_lawyer(edit self, id: LawyerId) {
  if @hearings.any((_, hearing) => hearing.lawyer == id and not hearing.is_pending()) {
    fail Refusal.has_attended
  }

  for _, edit hearing in @hearings {
    if hearing.lawyer == id { hearing.lawyer = none }
  }

  @lawyers.retain((other, _) => other != id)
}

pub fn Day.update_room(edit self, id: RoomId, take room: Room) {
  if not @rooms.has(id) { fail Refusal.unknown }
  @rooms[id] = Room { ..room, is_closed: @rooms[id].is_closed }
}

pub fn Day.remove_room(edit self, id: RoomId) {
  if @hearings.any((_, hearing) => hearing.listing.room == id) { fail Refusal.room_has_cases }
  @rooms.retain((other, _) => other != id)
}

// Corrects a line of the list. If its lawyer is barred from the new client, it becomes uncovered.
pub fn Day.relist(edit self, id: HearingId, take listing: Listing) {
  claim if fails { identical(self, old self) } else { @hearings[id].listing == old listing }
  claim if succeeds { reopens_for(old self, self, old listing) }
  claim changes_one_case(old self, self, id)

  if not @rooms.has(listing.room) { fail Refusal.unknown }
  var hearing = copy (@hearings.get(id) else fail Refusal.unknown)
  if hearing.stage != :waiting { fail Refusal.not_waiting }
  if listing.matter is not none { @rooms[listing.room].is_closed = false }
  hearing.listing = listing
  if hearing.lawyer is some(lawyer) and (not hearing.is_ours() or hearing.bars(@lawyers[lawyer])) {
    hearing.lawyer = none
  }

  @hearings[id] = hearing
}

pub fn Day.remove_hearing(edit self, id: HearingId) {
  claim if fails { identical(self, old self) } else { not @hearings.has(id) }
  claim changes_one_case(old self, self, id)

  hearing = @hearings.get(id) else fail Refusal.unknown
  if hearing.stage != :waiting { fail Refusal.not_waiting }
  @hearings.swap_remove(id)
}

// Whether a case has been called or skipped. Marking another firm's case as heard doesn't count,
// since that records no time and can be done on any date.
pub fn Day.has_begun(self) -> Bool {
  @hearings.any((_, hearing) => hearing.stage is not :waiting | :already_heard)
}

// Leaves every case as if it had been handed over before the day began, with nobody away, and no
// room seen, closed or in recess.
pub fn Day.forget_times(edit self) {
  proved require not @has_begun()

  for _, edit hearing in @hearings { hearing.handed_at = 0 }
  for _, edit lawyer in @lawyers { lawyer.presence = :here }
  for _, edit room in @rooms {
    room = Room { ..room, resumes_at: 0, seen_at: none, is_closed: false }
  }
}

pub fn Day.as_if_watched(self) -> Day {
  claim identical(result.hearings, @hearings) and identical(result.lawyers, @lawyers)
  claim result.timings == @timings
  claim every id, room in @rooms { result.rooms.get(id) == Room { ..room, is_watched: true } }

  var watched = copy self
  for _, edit room in watched.rooms { room.is_watched = true }
  watched
}

// A new day with the same team, bars, rooms and timings, and nothing listed.
pub fn Day.next_day(self) -> Day {
  claim succeeds and result.hearings.is_empty() and result.timings == @timings
  claim succeeds and every _, room in result.rooms { not room.is_closed }
  claim succeeds and every _, lawyer in @lawyers {
    any _, kept in result.lawyers { kept == Lawyer { name: lawyer.name, barred: lawyer.barred } }
  }

  var next = Day { timings: @timings }
  for _, room in @rooms {
    _ = next.add_room(Room { ..room, resumes_at: 0, seen_at: none, is_closed: false })
  }

  for _, lawyer in @lawyers { next.set_bars(next.add_lawyer(lawyer.name), lawyer.barred) }
  next
}
