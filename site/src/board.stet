// The page's state: the day on show, its clock, and the history that Undo goes back through.
import locale
import storage
import time { Date }
import extra/undo
import widgets/toasts
import ./rules/boards { Board, WallClock, practice_board, wall_clock }
import ./rules/day { Day, Refusal }
import ./rules/minutes { Minute }
import ./rules/plan { Plan }
import ./rules/saved_boards { read_board }
import ./sheets

// A board, and the words for the change that led to it.
data Version { board: Board, last_change: Text }

var wall = read_wall_clock()
var history = undo.History<Version>.new(max_steps: 200)
var last_change = ""
var is_mid_entry = false

// The two days are saved apart, so that practicing can't touch a real day's record.
live practice = storage.slot(
  "practice-day",
  practice_board(),
  from_text: read_board,
  on.outside_change: forget_history(),
)

// In any other area, a browser that's killed would lose up to a minute of taps.
live own = storage.slot(
  "own-day",
  Board { day: Day(), timekeeping: :real(@wall.date) },
  from_text: read_board,
  area: :unsent,
  on.outside_change: forget_history(),
)

live shows_own = storage.slot("shows-own-day", false, on.outside_change: leave_day())
live shown = if @shows_own.value { @own.value } else { @practice.value }

pub live day = @shown.day
pub live now = @shown.now(@wall)
pub live tense = @shown.tense(@wall)
pub live plan = Plan(@day, @now, tense: @tense)
pub live today = @wall.date

// The practice day has no date.
pub live date: Date? = if @shown.timekeeping is :real(real_date) { real_date } else { none }
pub live is_unreadable = @shows_own.value and @own.is_unreadable
pub live can_undo = @history.can_undo()
pub live can_redo = @history.can_redo()

fn read_wall_clock() -> WallClock {
  moment = Clock.now()
  wall_clock(moment, locale.utc_offset(moment) else 0s)
}

// Earlier versions of the page kept the real day in another area.
task move_earlier_save {
  saved = Storage.get(:local, "own-day") else return
  if Storage.set_if_unchanged(:unsent, "own-day", none, saved) {
    _ = Storage.set(:local, "own-day", none)
  }
}

task keep_time {
  run while @shows_own.value

  loop {
    @wall = read_wall_clock()
    await sleep(2s)
  }
}

pub fn show_own_day(is_own: Bool) {
  @shows_own.set(is_own)
  leave_day()
}

fn leave_day() {
  forget_history()
  sheets.close()
}

// Makes a change that Undo can take back. If the rules refuse it, this says why and returns false.
pub fn change(
  description: Str,
  make: pure fn(edit Day, Minute) fails Refusal,
  is_typing: Bool = false,
) -> ignorable Bool {
  // A phone that has just woken up may not have run its timers yet.
  @wall = read_wall_clock()
  (before, minute) = (current_version(), @now)
  save(it => make(edit it.day, minute)) catch refusal {
    toasts.show(refusal.message, kind: :warning)
    return false
  }

  // A run of keystrokes in one field is one step.
  if not (is_typing and description == @last_change and @is_mid_entry) { @history.record(before) }
  @last_change = description
  @is_mid_entry = is_typing
  true
}

// Makes whatever is typed next a step of its own.
pub fn begin_entry() { @is_mid_entry = false }

fn save(make: pure fn(edit Board) fails Refusal) {
  if @shows_own.value { @own.change(make) } else { @practice.change(make) }
}

// Puts another board in this one's place, as a step that Undo can take back.
pub fn replace(description: Str, board: Board) {
  checkpoint(description)
  show(board)
}

fn show(board: Board) {
  if @shows_own.value { @own.set(board) } else { @practice.set(board) }
}

pub fn tap(description: Str, make: pure fn(edit Day, Minute) fails Refusal) {
  if accept_tap() { change(description, make) }
}

// A tap puts a different button under the finger, so this returns false for the second half of a
// double tap.
pub fn accept_tap() -> Bool {
  if ignore_taps.running { return false }
  ignore_taps()
  true
}

action ignore_taps() {
  restart if running

  await sleep(400ms)
}

// Moves the practice clock on. That isn't a step for Undo, unless a checkpoint comes before it.
pub fn advance(play: pure fn(edit Day, Minute) -> Minute) {
  @practice.change(it => {
    :practice(minute) = copy it.timekeeping else return
    it.timekeeping = :practice(play(edit it.day, minute))
  })
}

pub fn checkpoint(description: Str) {
  @history.record(current_version())
  @last_change = description
}

fn current_version() -> Version { Version { board: @shown, last_change: @last_change } }

pub fn undo_change() {
  var version = current_version()
  if not @history.undo(edit version) { return }
  toasts.show("Undone: {@last_change}")
  restore(version)
}

// Undoes the latest step without saying so or leaving it to Redo, if it has this description.
pub fn take_back(description: Str) {
  var version = current_version()
  if description != @last_change or not @history.undo(edit version) { return }
  restore(version)

  // A history forgets what could be redone only when a step is recorded, or when it's cleared.
  if @history.undo(edit version) { @history.record(version) } else { @history.clear() }
}

pub fn redo_change() {
  var version = current_version()
  if not @history.redo(edit version) { return }
  toasts.show("Redone: {version.last_change}")
  restore(version)
}

fn restore(version: Version) {
  show(version.board)
  @last_change = version.last_change
}

fn forget_history() {
  @history.clear()
  @last_change = ""
}
