// Plays the courtrooms on the practice day, by making the taps that a coordinator would. The
// forecast knows nothing of the paces here, and has to learn them as it would on a real day. The
// clerks and the stand-in know where each room has got to, whether or not it's watched.
import random
import ./alerts { alerts }
import ./day { Day }
import ./forecast { Outlook, queue }
import ./hearing { HearingId, Notes, Outcome, Reais, RoomId }
import ./minutes { Minute, last_minute }
import ./pace { last_end, sittings }
import ./plan { Plan }
import ./relays { are_allowed }
import ./sample { first_call, sample_day }

// The practice day opens in mid-morning, when the rooms have drifted far enough to cause trouble.
pub const opening_minute = 10 * 60 + 5

const true_lengths = [12, 18, 13, 20, 11, 17]

// A clerk waits this long for a missing lawyer before skipping a case, and longer the second time.
const first_grace = 4
const second_grace = 20

// The stand-in coordinator accepts a handoff once its case is this near.
const stand_in_horizon = 25

pub fn opening_day() -> Day {
  var day = sample_day()
  for minute in first_call..=opening_minute { play_minute(edit day, minute) }

  day
}

// Plays on until every case has been heard, with a stand-in coordinator. Returns the time by then.
pub fn play_to_the_end(edit day: Day, from: Minute) -> Minute {
  claim succeeds

  var now = from
  while now < last_minute and day.hearings.any((_, hearing) => hearing.is_unfinished()) {
    stand_in(edit day, now)
    now += 1
    play_minute(edit day, now)
  }

  now
}

fn stand_in(edit day: Day, now: Minute) {
  claim succeeds

  plan = Plan(day.as_if_watched(), now)
  alert = plan.alerts.first_where(alert => not plan.advice(alert.hearing).is_empty()) else return
  prove plan.alerts.has(alert) and alert.is_on(plan.outlook)
  if plan.outlook.slots[alert.hearing].start > now + stand_in_horizon { return }
  advice = plan.advice(alert.hearing)
  for handoff in advice {
    invariant are_allowed(day, now, advice)

    day.hand_over(handoff.hearing, handoff.lawyer, now)
  }
}

pub fn play_minute(edit day: Day, now: Minute) {
  claim succeeds

  for room in day.rooms.keys() {
    match day.in_session(room) {
      some(id) => end_if_over(edit day, id, now)
      none => call_if_due(edit day, room, now)
    }
  }
}

fn end_if_over(edit day: Day, id: HearingId, now: Minute) {
  proved require day.hearings.has(id)
  claim succeeds

  :in_session(since) = copy day.hearings[id].stage else return
  (outcome, length) = script(day, id)
  if now < since + length { return }
  day.end(id, outcome, now)
  if outcome == :settled and day.hearings[id].is_ours() {
    amount = Reais.units(80_000 + Int(id).floor_mod(13) * 7 % 13 * 25_000)
    day.set_notes(id, Notes { ..day.hearings[id].notes, amount })
  }
}

// How a case turns out and how long it takes, which are the same each time that the day is played.
fn script(day: Day, id: HearingId) -> (Outcome, Int) {
  proved require day.hearings.has(id)

  var dice = random.new(Int(id))
  room = day.rooms.position(day.hearings[id].listing.room) else never
  length = true_lengths[room % true_lengths.size] + dice.between(-3, 3)
  match dice.below(12) {
    0 => (:claimant_absent, length / 2)
    1 => (:adjourned, length - 3)
    2..=5 => (:settled, length + 2)
    else => (:no_deal, length)
  }
}

fn call_if_due(edit day: Day, room: RoomId, now: Minute) {
  proved require day.in_session(room) is none
  claim succeeds

  id = copy (queue(day, room).first() else return)
  free_at = max(day.rooms[room].resumes_at, last_end(sittings(day, room)) else 0)
  due = max(day.hearings[id].listing.time, free_at + 1)
  if now < due { return }

  is_lawyer_missing = day.hearings[id].is_ours()
    and alerts(Outlook(day.as_if_watched(), now)).any(alert => alert.hearing == id)
  match copy day.hearings[id].stage {
    :waiting if is_lawyer_missing => if now >= due + first_grace { day.skip(id, now) }
    :skipped(at) | :passed_over(at) if is_lawyer_missing and now < max(due, at) + second_grace => {}
    else => day.call(id, now)
  }
}
