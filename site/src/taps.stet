// What the coordinator taps as the day goes on.
import widgets/toasts
import ./board
import ./rules/catch_up { catch_up }
import ./rules/closing
import ./rules/day { Day, Refusal }
import ./rules/hearing { HearingId, Notes, Outcome, Record, RoomId }
import ./rules/lawyer { LawyerId, Presence }
import ./rules/minutes { Minute }
import ./rules/travel { Visit }
import ./rules/words { listing_name, short_name }

// These name a step for Undo. Another tab may just have removed what was tapped, and then it's for
// the rules to refuse the change.
fn case_name(id: HearingId) -> Text {
  day = board.day
  if day.hearings.has(id) { listing_name(day, id) } else { "a case" }
}

fn lawyer_name(id: LawyerId) -> Text {
  day = board.day
  if day.lawyers.has(id) { short_name(day, id) } else { "a lawyer" }
}

fn room_name(id: RoomId) -> Text { board.day.rooms.get(id)?.name else "a room" }

// A call on any other date would be recorded at a time when it didn't happen.
fn is_court_sitting() -> Bool {
  if board.tense == :today { return true }
  toasts.show("This list isn’t today’s. Its date is under Setup.", kind: :warning)
  false
}

// Makes a change that's allowed on any date, but is seeing its room only on the day itself. So
// `make` is given the day's clock, and then when the room was seen, if it was.
fn change_and_see(description: Str, make: pure fn(edit Day, Minute, Minute?) fails Refusal) {
  is_today = board.tense == :today
  board.change(
    description,
    (edit day, now) => make(edit day, now, if is_today { now } else { none }),
  )
}

pub fn call(id: HearingId) {
  if not is_court_sitting() { return }
  board.tap("called {case_name(id)}", (edit day, now) => day.call(id, now))
}

pub fn on_now(id: HearingId) {
  if not is_court_sitting() { return }
  board.tap("caught up to {case_name(id)}", (edit day, now) => catch_up(edit day, id, now))
}

pub fn skip(id: HearingId) {
  if not is_court_sitting() { return }
  board.tap("skipped {case_name(id)}", (edit day, now) => day.skip(id, now))
}

pub fn end(id: HearingId, outcome: Outcome) {
  board.tap("ended {case_name(id)}", (edit day, now) => day.end(id, outcome, now))
}

// Makes the handoffs in order, as one step for Undo. If any is refused, none is made.
pub fn hand_over(handoffs: List<Visit>) {
  last = handoffs.last() else return
  description = if handoffs.size > 1 {
    "made {handoffs.size} handoffs"
  } else {
    "handed {case_name(last.hearing)} to {lawyer_name(last.lawyer)}"
  }

  board.tap(description, (edit day, now) => {
    var changed = copy day
    for handoff in handoffs { changed.hand_over(handoff.hearing, handoff.lawyer, now) }
    day = changed
  })
}

pub fn set_file_read(id: HearingId, lawyer: LawyerId, has_read: Bool) {
  board.change(
    "who has read {case_name(id)}",
    (edit day, _) => day.set_file_read(id, lawyer, has_read),
  )
}

pub fn set_presence(lawyer: LawyerId, presence: Presence) {
  board.change(
    "where {lawyer_name(lawyer)} is",
    (edit day, _) => day.set_presence(lawyer, presence),
  )
}

pub fn mark_heard(id: HearingId) {
  if not board.accept_tap() { return }
  change_and_see(
    "marked {case_name(id)} as heard",
    (edit day, _, seen_at) => day.mark_heard(id, seen_at),
  )
}

// With no time, the recess ends now. On now needs to know when that was.
pub fn set_recess(room: RoomId, until: Minute?) {
  change_and_see(
    "the recess in {room_name(room)}",
    (edit day, now, seen_at) => day.set_recess(room, until else now, seen_at),
  )
}

pub fn set_watched(room: RoomId, is_watched: Bool) {
  change_and_see(
    "{if is_watched { "started" } else { "stopped" }} watching {room_name(room)}",
    (edit day, _, seen_at) => day.set_watched(room, is_watched, seen_at),
  )
}

pub fn see(room: RoomId) {
  if not is_court_sitting() { return }
  board.tap("no change in {room_name(room)}", (edit day, now) => day.see(room, now))
}

pub fn close_room(room: RoomId) {
  if not is_court_sitting() { return }
  board.tap("closed {room_name(room)}", (edit day, now) => closing.close_room(edit day, room, now))
}

pub fn reopen_room(room: RoomId) {
  if not board.accept_tap() { return }
  change_and_see(
    "reopened {room_name(room)}",
    (edit day, _, seen_at) => closing.reopen_room(edit day, room, seen_at),
  )
}

pub fn correct_outcome(id: HearingId, outcome: Outcome) {
  board.change("the outcome of {case_name(id)}", (edit day, _) => day.correct_outcome(id, outcome))
}

// Returns false if that's refused.
pub fn correct_record(id: HearingId, record: Record) -> Bool {
  board.change(
    "the record of {case_name(id)}",
    (edit day, now) => day.correct_record(id, record, now),
  )
}

pub fn answer_skipped(id: HearingId) {
  board.tap("marked {case_name(id)} as skipped", (edit day, _) => day.answer_skipped(id))
}

// Returns false if that's refused.
pub fn answer_heard(id: HearingId, outcome: Outcome, record: Record) -> Bool {
  board.change(
    "marked {case_name(id)} as heard",
    (edit day, now) => day.answer_heard(id, outcome, record, now),
  )
}

pub fn change_notes(id: HearingId, change: pure fn(edit Notes), is_typing: Bool = false) {
  board.change("the notes on {case_name(id)}", (edit day, _) => {
    var notes = copy (day.hearings.get(id) else fail Refusal.unknown).notes
    change(edit notes)
    day.set_notes(id, notes)
  }, is_typing: is_typing)
}
