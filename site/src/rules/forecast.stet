// Estimates when each unfinished case will be called, and when it will end.
import ./day { Day }
import ./hearing { Hearing, HearingId, RoomId }
import ./minutes { Minute }
import ./pace { pace_of, sittings }

// A hearing that has outlasted its room's pace is expected to need this much longer.
const overrun_minutes = 2

pub data Slot { start: Int, end: Int } where start < end

pub type Forecast = Map<HearingId, Slot>

// A room's pending cases, in the order that it's expected to call them. Skipped ones go last.
pub fn queue(day: Day, room: RoomId) -> List<HearingId> {
  claim every id, hearing in day.hearings {
    result.has(id) == (hearing.is_pending() and hearing.listing.room == room)
  }

  claim every id in result { day.hearings.has(id) }

  day.hearings.keys()
    .filter(id => day.hearings[id].is_pending() and day.hearings[id].listing.room == room)
    .sorted_by(id => (skipped_at(day.hearings[id]), day.hearings[id].listing.time, Int(id)))
}

fn skipped_at(hearing: Hearing) -> Int {
  if hearing.stage is :skipped(at) { at } else { -1 }
}

pub fn forecast(day: Day, now: Minute) -> Forecast {
  claim every id, hearing in day.hearings {
    if hearing.is_unfinished() { result.has(id) }
  }

  var slots = Forecast()
  for room, _ in day.rooms {
    invariant every id, hearing in day.hearings {
      if hearing.is_unfinished() and not _rest.has(hearing.listing.room) { slots.has(id) }
    }

    forecast_room(edit slots, day, room, now)
  }

  slots
}

fn forecast_room(edit slots: Forecast, day: Day, room: RoomId, now: Minute) {
  claim every id, _ in old slots { slots.has(id) }
  claim every id, hearing in day.hearings {
    if hearing.is_unfinished() and hearing.listing.room == room { slots.has(id) }
  }

  pace = pace_of(day, room)
  var next_call: Int = max(now, day.rooms[room].resumes_at)
  if sittings(day, room).last() is some(last) {
    next_call = max(next_call, last.until + pace.pause)
  }

  if day.in_session(room) is some(id) and day.hearings[id].stage is :in_session(since) {
    end = max(since + pace.length, now + overrun_minutes)
    slots[id] = Slot { start: since, end }
    next_call = max(next_call, end + pace.pause)
  }

  for id in queue(day, room) {
    // The parties needn't be there before the listed time, so a fast room waits for it.
    start = max(next_call, day.hearings[id].listing.time)
    slots[id] = Slot { start, end: start + pace.length }
    next_call = start + pace.length + pace.pause
  }
}

// A day as it looks at one minute, which is all that clashes and handoffs are worked out from.
pub type Outlook { pub readonly day: Day, pub readonly now: Minute, pub readonly slots: Forecast }
  claim every id, hearing in @day.hearings {
    if hearing.is_unfinished() { @slots.has(id) }
  }

pub fn Outlook.new(day: Day, now: Minute) -> Outlook {
  claim identical(result.day, day) and result.now == now

  Outlook { day, now, slots: forecast(day, now) }
}

// The firm's unfinished cases, soonest first.
pub fn Outlook.open_cases(self) -> List<HearingId> {
  claim every id, hearing in @day.hearings {
    result.has(id) == (hearing.is_ours() and hearing.is_unfinished())
  }

  claim every id in result { @day.hearings.has(id) }

  @day.hearings.keys()
    .filter(id => @day.hearings[id].is_ours() and @day.hearings[id].is_unfinished())
    .sorted_by(id => (@slots[id].start, Int(id)))
}
