// The page's state: the day on show, its clock, and the history that Undo goes back through.
import json { Json }
import storage
import extra/undo
import widgets/toasts
import ./rules/courthouse
import ./rules/day { Day, Refusal }
import ./rules/minutes { Minute }
import ./rules/plan { Plan }

pub data Board { day: Day, minute: Minute }
pub Board is Json

// A board, and the words for the change that led to it.
data Version { board: Board, last_change: Text }

fn opening_board() -> Board {
  opening = courthouse.opening_day() catch _ { panic("the practice day keeps the rules") }
  Board { day: opening, minute: courthouse.opening_minute }
}

live saved = storage.slot("practice-day", opening_board(), on.outside_change: forget_history())

var history = undo.History<Version>.new(max_steps: 200)
var last_change = ""

pub live day = @saved.value.day
pub live now = @saved.value.minute
pub live plan = Plan(@day, @now)
pub live can_undo = @history.can_undo()
pub live can_redo = @history.can_redo()

// Makes a change that Undo can take back. If the rules refuse it, this says why and returns false.
pub fn change(
  description: Str,
  make: pure fn(edit Day, Minute) fails Refusal,
  is_typing: Bool = false,
) -> ignorable Bool {
  before = Version { board: @saved.value, last_change: @last_change }
  minute = @now
  @saved.change(it => make(edit it.day, minute)) catch refusal {
    toasts.show(refusal.message, kind: :warning)
    return false
  }

  // A run of keystrokes in one field is one step.
  if not (is_typing and description == @last_change and not @can_redo) { @history.record(before) }
  @last_change = description
  true
}

// A tap puts a different button under the finger, so the second half of a double tap is ignored.
pub fn tap(description: Str, make: pure fn(edit Day, Minute) fails Refusal) {
  if ignore_taps.running { return }
  ignore_taps()
  change(description, make)
}

action ignore_taps() {
  restart if running

  await sleep(400ms)
}

pub fn undo_change() {
  var version = Version { board: @saved.value, last_change: @last_change }
  if not @history.undo(edit version) { return }
  toasts.show("Undone: {@last_change}")
  restore(version)
}

pub fn redo_change() {
  var version = Version { board: @saved.value, last_change: @last_change }
  if not @history.redo(edit version) { return }
  toasts.show("Redone: {version.last_change}")
  restore(version)
}

fn restore(version: Version) {
  @saved.set(version.board)
  @last_change = version.last_change
}

fn forget_history() { @history.clear() }

// Moves the practice clock on. Time passing isn't a step for Undo, which goes back to the last tap.
pub fn advance(play: pure fn(edit Day, Minute) -> Minute fails Refusal) {
  @saved.change(it => it.minute = play(edit it.day, it.minute)) catch _ {
    panic("the courthouse keeps the rules")
  }

  // Redo would now throw away what has happened since.
  if @history.can_redo() { forget_history() }
}

// Makes the next change to the practice clock a step that Undo can take back.
pub fn checkpoint(description: Str) {
  @history.record(Version { board: @saved.value, last_change: @last_change })
  @last_change = description
}

pub fn restart_practice() {
  checkpoint("started the practice day over")
  @saved.set(opening_board())
}
