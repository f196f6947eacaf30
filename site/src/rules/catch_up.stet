// Brings a room up to the case that it's hearing now. Each step is one of Day's methods, and so
// keeps Day's promises.
import ./day { Day, Refusal, is_free, sees_one_room }
import ./forecast { queue }
import ./hearing { Hearing, HearingId, RoomId }
import ./minutes { Minute }
import ./pace { last_end, sittings }

pub fn catch_up(edit day: Day, id: HearingId, now: Minute) {
  claim succeeds == can_be_on_now(old day, id)
  claim if fails { identical(day, old day) }
  claim identical(day.lawyers, old day.lawyers) and day.timings == old day.timings
  claim if succeeds {
    is_caught_up(old day, day, id, now)
      and sees_one_room(old day, day, day.hearings[id].listing.room, now)
  }

  // It never ends a case of ours, or takes another from its lawyer, and leaves none behind
  // unmarked.
  claim every case, hearing in old day.hearings {
    if hearing.is_ours() {
      day.hearings.get(case) is some(later)
        and later.is_unfinished() == hearing.is_unfinished()
        and (case == id or later.lawyer == hearing.lawyer)
        and (if succeeds and is_ahead(old day, case, id) { later.stage != :waiting })
    }
  }

  called = copy (day.hearings.get(id) else fail Refusal.unknown)
  if called.stage != :waiting { fail Refusal.not_waiting }
  room = called.listing.room
  var closed = List<HearingId>()
  if day.in_session(room) is some(current) {
    if day.hearings[current].is_ours() { fail Refusal.ours_under_way }
    closed.push(current)
  }

  ahead = queue(day, room).filter(
    case => day.hearings[case].stage == :waiting
      and (day.hearings[case].listing.time, Int(case)) < (called.listing.time, Int(id))
  )
  closed += ahead.filter(case => not day.hearings[case].is_ours())
  passed = ahead.filter(case => day.hearings[case].is_ours())

  // Another firm's case is taken to be half over.
  halves = 2 * closed.size + if called.is_ours() { 0 } else { 1 }
  from = if closed.first() is some(first) { min(began_at(day, first), now) } else { now }
  var since = from
  for position, case in closed {
    if day.hearings[case].is_pending() { day.call(case, since) }
    since = from + (now - from) * 2 * (position + 1) / halves
    day.end(case, :no_deal, since)
  }

  for case in passed { day.pass_over(case, now) }
  day.call(id, since)
  day.see(room, now)
}

// When the first of the closed cases was called, or else the soonest that it could have been.
fn began_at(day: Day, id: HearingId) -> Minute {
  proved require day.hearings.has(id)

  hearing = day.hearings[id]
  if hearing.stage is :in_session(since) { return since }
  room = hearing.listing.room
  max(last_end(sittings(day, room)) else 0, max(day.rooms[room].resumes_at, hearing.listing.time))
}

spec fn can_be_on_now(day: Day, id: HearingId) -> Bool {
  called = day.hearings.get(id) else return false
  called.stage == :waiting and every _, other in day.hearings {
    if other.stage is :in_session(_) and other.listing.room == called.listing.room {
      not other.is_ours()
    }
  }
}

// Cases that are listed for the same minute are in the order that they were added.
spec fn is_ahead(day: Day, case: HearingId, id: HearingId) -> Bool {
  (a, b) = (day.hearings[case].listing, day.hearings[id].listing)
  a.room == b.room and (a.time < b.time or (a.time == b.time and Int(case) < Int(id)))
}

// What becomes of each case. How the closed ones share the time is left to the tests.
spec fn is_caught_up(was: Day, day: Day, id: HearingId, now: Minute) -> Bool {
  every case, hearing in was.hearings {
    day.hearings.get(case) is some(later)
      and if case == id {
        later.stage is :in_session(since)
          and (if hearing.is_ours() { since == now } else { since <= now })
          and later.lawyer
            == if hearing.lawyer is some(lawyer) and is_free(was, lawyer, now) {
              lawyer
            } else {
              none
            }
      } else if hearing.stage is :in_session(since)
          and hearing.listing.room == was.hearings[id].listing.room {
            later.stage is :ended(still, _, :no_deal) and still == since
          } else if hearing.stage != :waiting or not is_ahead(was, case, id) {
            later == hearing
          } else if hearing.is_ours() {
            later == Hearing { ..hearing, stage: :passed_over(now) }
          } else {
            later.stage is :ended(since, until, :no_deal) and since <= until <= now
          }
  }
}
