// Brings a room up to the case that it's hearing now. Each step is one of Day's methods, and so
// keeps Day's promises.
import ./day { Day, Refusal, changes_one_case, is_free, sees_one_room }
import ./forecast { has_no_repeats, queue }
import ./hearing { Hearing, HearingId, RoomId }
import ./minutes { Minute }
import ./pace { last_end, sittings }

pub fn catch_up(edit day: Day, id: HearingId, now: Minute) {
  claim succeeds == can_be_on_now(old day, id)
  claim if fails { identical(day, old day) }
  claim identical(day.lawyers, old day.lawyers) and day.timings == old day.timings
  claim if succeeds {
    is_caught_up(old day, day, id, now)
      and sees_one_room(old day, day, day.hearings[id].listing.room, now)
  }

  // It never ends a case of ours, or takes another from its lawyer, and leaves none behind
  // unmarked.
  claim every case, hearing in old day.hearings {
    if hearing.is_ours() {
      day.hearings.get(case) is some(later)
        and later.is_unfinished() == hearing.is_unfinished()
        and (case == id or later.lawyer == hearing.lawyer)
        and (if succeeds and is_ahead(old day, case, id) { later.stage != :waiting })
    }
  }

  called = copy (day.hearings.get(id) else fail Refusal.unknown)
  if called.stage != :waiting { fail Refusal.not_waiting }
  room = called.listing.room
  if day.in_session(room) is some(current) and day.hearings[current].is_ours() {
    fail Refusal.ours_under_way
  }

  closed = cases_to_close(day, id)
  passed = waiting_ahead(day, id, are_ours: true)

  // Another firm's case is taken to be half over.
  since = close_in_turn(edit day, room, closed, now, is_half_over: not called.is_ours())
  pass_over_all(edit day, passed, now)
  day.call(id, since)
  day.see(room, now)
}

// The hearing that's under way in this case's room, and then other firms' cases ahead of it.
fn cases_to_close(day: Day, id: HearingId) -> List<HearingId> {
  proved require day.hearings.has(id)
  claim has_no_repeats(result) and result.all(case => day.hearings.has(case))
  claim every case, hearing in day.hearings {
    if hearing.is_in_session() and hearing.listing.room == day.hearings[id].listing.room {
      result.first() == case
    } else {
      result.has(case)
        == (hearing.stage == :waiting and not hearing.is_ours() and is_ahead(day, case, id))
    }
  }

  waiting = waiting_ahead(day, id, are_ours: false)
  current = day.in_session(day.hearings[id].listing.room) else return waiting
  [current] + waiting
}

// Either the firm's or other firms', in the order of the list.
fn waiting_ahead(day: Day, id: HearingId, are_ours: Bool = false) -> List<HearingId> {
  proved require day.hearings.has(id)
  claim has_no_repeats(result) and result.all(case => day.hearings.has(case))
  claim every case, hearing in day.hearings {
    result.has(case)
      == (hearing.stage == :waiting and hearing.is_ours() == are_ours and is_ahead(day, case, id))
  }

  listing = day.hearings[id].listing
  queue(day, listing.room).filter(case => {
    hearing = day.hearings[case]
    hearing.stage == :waiting
      and hearing.is_ours() == are_ours
      and (hearing.listing.time, Int(case)) < (listing.time, Int(id))
  })
}

// Shares the time until now among these cases and the next, which gets half a share if it's half
// over, and otherwise none. Returns when the next one was called.
fn close_in_turn(
  edit day: Day,
  room: RoomId,
  cases: [HearingId],
  now: Minute,
  is_half_over: Bool = false,
) -> Minute {
  proved require day.rooms.has(room) and has_no_repeats(cases)
  proved require every case in cases {
    day.hearings.get(case) is some(hearing)
      and hearing.listing.room == room
      and hearing.is_unfinished()
  }

  proved require every case, hearing in day.hearings {
    if hearing.is_in_session() and hearing.listing.room == room { cases.first() == case }
  }

  claim succeeds and result <= now and (is_half_over or result == now)
  claim has_closed(old day, day, room, cases, now)

  first = cases.first() else return now
  from = min(began_at(day, first), now)
  halves = 2 * cases.size + if is_half_over { 1 } else { 0 }
  var since = from
  for position, case in cases {
    invariant since == from + (now - from) * 2 * position / halves and since <= now
    invariant has_closed(old day, day, room, cases[..position], now)

    prove not cases[..position].has(case) and day.hearings.get(case) == (old day).hearings.get(case)
    until = Minute(from + (now - from) * 2 * (position + 1) / halves)
    prove since <= until <= now
    close(edit day, case, since, until)
    since = until
  }

  since
}

fn close(edit day: Day, id: HearingId, since: Minute, until: Minute) {
  proved require day.hearings.has(id) and day.hearings[id].is_unfinished() and since <= until
  proved require every case, hearing in day.hearings {
    if hearing.is_in_session() and hearing.listing.room == day.hearings[id].listing.room {
      case == id
    }
  }

  spec was = (old day).hearings[id]
  claim succeeds
    and changes_one_case(old day, day, id)
    and sees_one_room(old day, day, was.listing.room, until)
  claim day.hearings.get(id) is some(later) and is_closed(was, later, until)

  if day.hearings[id].is_pending() { day.call(id, since) }
  day.end(id, :no_deal, until)
}

spec fn has_closed(was: Day, day: Day, room: RoomId, cases: [HearingId], now: Minute) -> Bool {
  identical(day.lawyers, was.lawyers)
    and day.timings == was.timings
    and (every id, earlier in was.rooms {
      day.rooms.get(id) is some(later) and (id == room or later.seen_at == earlier.seen_at)
    })
    and every case: HearingId {
      if cases.has(case) {
        was.hearings.get(case) is some(hearing)
          and day.hearings.get(case) is some(later)
          and is_closed(hearing, later, now)
      } else {
        day.hearings.get(case) == was.hearings.get(case)
      }
    }
}

// A hearing that was under way keeps the time of its call.
spec fn is_closed(was: Hearing, later: Hearing, now: Minute) -> Bool {
  :ended(since, until, :no_deal) = later.stage else return false
  if was.stage is :in_session(called) { since == called } else { since <= until <= now }
}

fn pass_over_all(edit day: Day, cases: [HearingId], now: Minute) {
  proved require has_no_repeats(cases)
  proved require every case in cases {
    day.hearings.get(case) is some(hearing) and hearing.is_ours() and hearing.stage == :waiting
  }

  claim succeeds and has_passed_over(old day, day, cases, now)

  for position, case in cases {
    invariant has_passed_over(old day, day, cases[..position], now)

    day.pass_over(case, now)
  }
}

spec fn has_passed_over(was: Day, day: Day, cases: [HearingId], now: Minute) -> Bool {
  identical(day.lawyers, was.lawyers)
    and day.timings == was.timings
    and identical(day.rooms, was.rooms)
    and every case: HearingId {
      if cases.has(case) {
        was.hearings.get(case) is some(hearing)
          and day.hearings.get(case) == Hearing { ..hearing, stage: :passed_over(now) }
      } else {
        day.hearings.get(case) == was.hearings.get(case)
      }
    }
}

// When the first of the closed cases was called, or else the soonest that it could have been.
fn began_at(day: Day, id: HearingId) -> Minute {
  proved require day.hearings.has(id)

  hearing = day.hearings[id]
  if hearing.stage is :in_session(since) { return since }
  room = hearing.listing.room
  max(last_end(sittings(day, room)) else 0, max(day.rooms[room].resumes_at, hearing.listing.time))
}

spec fn can_be_on_now(day: Day, id: HearingId) -> Bool {
  called = day.hearings.get(id) else return false
  called.stage == :waiting and every _, other in day.hearings {
    if other.stage is :in_session(_) and other.listing.room == called.listing.room {
      not other.is_ours()
    }
  }
}

// Cases that are listed for the same minute are in the order that they were added.
spec fn is_ahead(day: Day, case: HearingId, id: HearingId) -> Bool {
  (a, b) = (day.hearings[case].listing, day.hearings[id].listing)
  a.room == b.room and (a.time < b.time or (a.time == b.time and Int(case) < Int(id)))
}

// What becomes of each case. How the closed ones share the time is left to the tests.
spec fn is_caught_up(was: Day, day: Day, id: HearingId, now: Minute) -> Bool {
  every case, hearing in was.hearings {
    day.hearings.get(case) is some(later)
      and if case == id {
        later.stage is :in_session(since)
          and (if hearing.is_ours() { since == now } else { since <= now })
          and later.lawyer
            == if hearing.lawyer is some(lawyer) and is_free(was, lawyer, now) {
              lawyer
            } else {
              none
            }
      } else if hearing.is_in_session() and hearing.listing.room == was.hearings[id].listing.room {
        is_closed(hearing, later, now)
      } else if hearing.stage != :waiting or not is_ahead(was, case, id) {
        later == hearing
      } else if hearing.is_ours() {
        later == Hearing { ..hearing, stage: :passed_over(now) }
      } else {
        is_closed(hearing, later, now)
      }
  }
}
