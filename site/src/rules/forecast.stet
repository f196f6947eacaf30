// Estimates when each unfinished case will be called, and when it will end.
part proofs/forecast

import ./day { Day, Room }
import ./hearing { Hearing, HearingId, RoomId }
import ./minutes { Estimate, Minute }
import ./pace { last_end, pace_of, sittings }
import ./tense { Tense }

// A hearing that has outlasted its room's pace is expected to need this much longer.
const overrun_minutes = 2

pub data Slot { start: Estimate, end: Estimate } where start < end

pub type Forecast = Map<HearingId, Slot>

// A room's pending cases, in the order that it's expected to call them. Skipped ones go last, as do
// those that were passed over.
pub fn queue(day: Day, room: RoomId) -> List<HearingId> {
  claim every id, hearing in day.hearings {
    result.has(id) == (hearing.is_pending() and hearing.listing.room == room)
  }

  claim every id in result {
    day.hearings.get(id) is some(hearing) and hearing.is_pending()
  }

  claim result.size <= day.hearings.size and has_no_repeats(result)

  day.hearings.keys()
    .filter(id => day.hearings[id].is_pending() and day.hearings[id].listing.room == room)
    .sorted_by(id => (skipped_at(day.hearings[id]), day.hearings[id].listing.time, Int(id)))
}

pub spec fn has_no_repeats(cases: [HearingId]) -> Bool {
  every later in 0..cases.size {
    every earlier in 0..later { cases[earlier] != cases[later] }
  }
}

fn skipped_at(hearing: Hearing) -> Int {
  if hearing.stage is :skipped(at) | :passed_over(at) { at } else { -1 }
}

pub fn forecast(day: Day, now: Minute) -> Forecast {
  claim never panics
  claim every room, _ in day.rooms { hears_one_at_a_time(day, room, result) }
  claim every id, hearing in day.hearings {
    if hearing.is_unfinished() {
      result.get(id) is some(slot) and is_possible(day, now, hearing, slot)
    }
  }

  claim every id, hearing in day.hearings {
    if hearing.is_pending() { result.get(id)?.start == expected_call(day, id, now) }
  }

  var slots = Forecast()
  for room, _ in day.rooms {
    invariant every done, _ in day.rooms {
      _rest.has(done) or hears_one_at_a_time(day, done, slots)
    }

    invariant every id, hearing in day.hearings {
      if hearing.is_unfinished() and not _rest.has(hearing.listing.room) {
        slots.get(id) is some(slot) and is_possible(day, now, hearing, slot)
      }
    }

    invariant every id, hearing in day.hearings {
      if hearing.is_pending() and not _rest.has(hearing.listing.room) {
        slots.get(id)?.start == expected_call(day, id, now)
      }
    }

    forecast_room(edit slots, day, room, now)
  }

  slots
}

// A hearing that's under way isn't over yet. No other is expected in the past, before its listed
// time or during its room's recess. Only another firm's case in an unwatched room may have moved on
// since that was last seen.
spec fn is_possible(day: Day, now: Minute, hearing: Hearing, slot: Slot) -> Bool {
  room = day.rooms[hearing.listing.room]
  known_until = if hearing.is_ours() or room.is_watched {
    now
  } else {
    min(room.seen_at else 0, now)
  }

  if hearing.stage is :in_session(since) { return slot.start == since and slot.end > known_until }
  slot.start >= known_until and slot.start >= hearing.listing.time and slot.start >= room.resumes_at
}

spec fn hears_one_at_a_time(day: Day, room: RoomId, slots: Forecast) -> Bool {
  every i, a in day.hearings {
    every j, b in day.hearings {
      if i != j and is_due_in(room, a) and is_due_in(room, b) { are_apart(slots, i, j) }
    }
  }
}

spec fn is_due_in(room: RoomId, hearing: Hearing) -> Bool {
  hearing.is_unfinished() and hearing.listing.room == room
}

spec fn are_apart(slots: Forecast, i: HearingId, j: HearingId) -> Bool {
  slots.get(i) is some(a) and slots.get(j) is some(b) and (a.end <= b.start or b.end <= a.start)
}

// The minute that a case is forecast from. For other firms' cases, an unwatched room's clock
// stopped when it was last seen, which is never taken to be later than now.
fn clock_for(hearing: Hearing, room: Room, now: Minute) -> Minute {
  if room.is_watched or hearing.is_ours() { now } else { min(room.seen_at else 0, now) }
}

fn forecast_room(edit slots: Forecast, day: Day, room: RoomId, now: Minute) {
  proved require day.rooms.has(room)
  claim hears_one_at_a_time(day, room, slots)
  claim every id, hearing in day.hearings {
    if hearing.listing.room != room {
      slots.get(id) == (old slots).get(id)
    } else if hearing.is_unfinished() {
      slots.get(id) is some(slot) and is_possible(day, now, hearing, slot)
    }
  }

  claim every id, hearing in day.hearings {
    if hearing.is_pending() and hearing.listing.room == room {
      slots.get(id)?.start == expected_call(day, id, now)
    }
  }

  pace = pace_of(day, room)
  var next_call: Int = day.rooms[room].resumes_at
  if last_end(sittings(day, room)) is some(end) { next_call = max(next_call, end + pace.pause) }

  if day.in_session(room) is some(id) and day.hearings[id].stage is :in_session(since) {
    end = max(
      since + pace.length,
      clock_for(day.hearings[id], day.rooms[room], now) + overrun_minutes,
    )
    slots[id] = Slot { start: since, end }
    next_call = max(next_call, end + pace.pause)
  }

  pending = queue(day, room)
  for position, id in pending {
    // No case takes 400 minutes with its pause, which keeps every time within an Estimate.
    invariant day.rooms[room].resumes_at <= next_call <= 2000 + 400 * position
    invariant every other, hearing in day.hearings {
      if hearing.listing.room != room {
        slots.get(other) == (old slots).get(other)
      } else if hearing.is_in_session() or pending[..position].has(other) {
        slots.get(other) is some(slot)
          and is_possible(day, now, hearing, slot)
          and slot.end <= next_call
      }
    }

    invariant every i in pending[..position] {
      every j, other in day.hearings {
        if i != j
            and other.listing.room == room
            and (other.is_in_session() or pending[..position].has(j)) {
          are_apart(slots, i, j)
        }
      }
    }

    invariant next_call == free_to_call(day, room, pending[..position], now)
    invariant every done in pending[..position] {
      slots.get(done)?.start == expected_call(day, done, now)
    }

    prove pending.find(id) == position

    // The parties needn't be there before the listed time, so a fast room waits for it.
    due = max(day.hearings[id].listing.time, clock_for(day.hearings[id], day.rooms[room], now))
    start = max(next_call, due)
    slots[id] = Slot { start, end: start + pace.length }
    next_call = start + pace.length + pace.pause
  }
}

// Not watching a room never makes a case there expected later than if it were watched.
pub proof fn looking_away_delays_nothing(day: Day, watched: Day, id: HearingId, now: Minute) {
  require day.hearings.has(id) and day.hearings[id].is_pending()
  require differs_by_watching(day, watched, day.hearings[id].listing.room)
  claim forecast(day, now)[id].start <= forecast(watched, now)[id].start

  room = day.hearings[id].listing.room
  pending = queue(day, room)
  is_free_no_later(day, watched, room, pending[..pending.find(id) else pending.size], now)
}

spec fn differs_by_watching(day: Day, watched: Day, room: RoomId) -> Bool {
  identical(watched.hearings, day.hearings)
    and watched.timings == day.timings
    and day.rooms.get(room) is some(was)
    and watched.rooms.get(room) == Room { ..was, is_watched: true }
}

// A day as it looks at one minute, which is all that clashes and handoffs are worked out from.
pub type Outlook {
  pub readonly day: Day,
  pub readonly now: Minute,
  pub readonly slots: Forecast,
  // If it's past, nothing that follows from the slots may be shown.
  pub readonly tense: Tense,
}
  claim every id, hearing in @day.hearings {
    if hearing.is_unfinished() {
      @slots.get(id) is some(slot) and is_possible(@day, @now, hearing, slot)
    }
  }

pub fn Outlook.new(day: Day, now: Minute, tense: Tense = :today) -> Outlook {
  claim identical(result.day, day) and result.now == now and result.tense == tense
  claim identical(result.slots, forecast(day, now))

  Outlook { day, now, slots: forecast(day, now), tense }
}

// Whether this is one of the firm's unfinished cases.
pub fn Outlook.is_open(self, id: HearingId) -> Bool {
  @day.hearings.get(id) is some(hearing) and hearing.is_ours() and hearing.is_unfinished()
}

// The firm's unfinished cases, soonest first. On a day that's over, that's as they were listed.
pub fn Outlook.open_cases(self) -> List<HearingId> {
  claim every id, hearing in @day.hearings {
    result.has(id) == (hearing.is_ours() and hearing.is_unfinished())
  }

  claim every id in result { @day.hearings.has(id) }
  claim every later in 0..result.size {
    every earlier in 0..later {
      result[earlier] != result[later]
        and if @tense == :past {
          @day.hearings[result[earlier]].listing.time <= @day.hearings[result[later]].listing.time
        } else {
          @slots[result[earlier]].start <= @slots[result[later]].start
        }
    }
  }

  @day.hearings.keys()
    .filter(id => @day.hearings[id].is_ours() and @day.hearings[id].is_unfinished())
    .sorted_by(
      id => (
        if @tense == :past { @day.hearings[id].listing.time } else { @slots[id].start },
        Int(id),
      )
    )
}
