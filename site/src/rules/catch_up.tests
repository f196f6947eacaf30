import random
import ./hearing { Stage }
import ./minutes { later, time_text }
import ./office { add_case, add_other, ana, at, bruno, empty_day, hear_other, room_1, room_2 }

fn heard(since: Str, until: Str) -> Stage { :ended(at(since), at(until), :no_deal) }

test "the shared time starts at the last ending, the recess's end or the listed time, or else now" {
  (ended, resumed, listed, since, until) = each(
    ("9:30", "9:20", "9:10", "9:30", "9:50"),
    ("9:20", "9:30", "9:10", "9:30", "9:50"),
    ("9:10", "9:20", "9:30", "9:30", "9:50"),
    ("9:10", "10:15", "9:30", "10:00", "10:00"),
    ("9:10", "9:20", "10:15", "10:00", "10:00"),
  )
  var day = empty_day()
  hear_other(edit day, room_1, "9:00", ended)
  day.set_recess(room_1, at(resumed), none)
  (closed, called) = (add_other(edit day, room_1, listed), add_other(edit day, room_1, "11:00"))
  catch_up(edit day, called, at("10:00"))
  expect day.hearings[closed].stage == heard(since, until)
  expect day.hearings[called].stage == :in_session(at(until))
  expect day.rooms[room_1].seen_at == at("10:00") and day.rooms[room_1].resumes_at == 0
}

test "another firm's case begins now if nothing was closed, though ours was passed over" {
  var day = empty_day()
  ours = add_case(edit day, room_1, "9:00", ana)
  called = add_other(edit day, room_1, "9:15")
  catch_up(edit day, called, at("9:40"))
  expect day.hearings[ours].stage == :passed_over(at("9:40"))
  expect day.hearings[called].stage == :in_session(at("9:40"))
}

test "a hearing that was called out of order is closed first, and keeps its call if the clock is set back" {
  var day = empty_day()
  ids = ["9:00", "9:15", "9:30"].map(time => add_other(edit day, room_1, time))
  day.call(ids[2], at("9:10"))
  (now, stages) = each(
    ("9:35", [heard("9:20", "9:30"), :in_session(at("9:30")), heard("9:10", "9:20")]),
    ("9:05", [heard("9:05", "9:05"), :in_session(at("9:05")), heard("9:10", "9:10")]),
  )
  catch_up(edit day, ids[1], at(now))
  expect ids.map(id => day.hearings[id].stage) == stages
}

test "it's refused during a hearing of ours, even one that nobody is in" {
  var day = empty_day()
  day.call(add_case(edit day, room_1, "9:00", each(some(ana), none)), at("9:00"))
  expect catch_up(
    edit day,
    add_other(edit day, room_1, "9:15"),
    at("9:30"),
  ) fails Refusal.ours_under_way
}

// Two rooms whose lists are out of order and have ties, part of the way through their morning.
fn untidy_day(seed: Int) -> (Day, Minute) {
  var dice = random.new(seed), day = empty_day(), now = at("8:50")
  for _ in 0..14 {
    room = if dice.below(4) == 0 { room_2 } else { room_1 }
    time = time_text(at("9:00") + 15 * dice.below(8))
    _ = match dice.below(8) {
      0 => add_case(edit day, room, time, ana)
      1 => add_case(edit day, room, time, bruno)
      else => add_other(edit day, room, time)
    }
  }

  for _ in 0..dice.below(12) {
    now = later(now, dice.below(25))
    case = day.hearings.keys()[dice.below(14)]
    {
      match dice.below(8) {
        0 => day.skip(case, now)
        1 => day.mark_heard(case, now)
        2 => day.set_recess(room_1, later(now, 30), now)
        3 => day.pass_over(case, now)
        4 | 5 => day.call(case, now)
        else => if day.in_session(room_1) is some(current) { day.end(current, :settled, now) }
      }
    } catch Refusal(_) {}
  }

  (day, later(now, dice.below(90)))
}

// README.md's rules, which call none of the code. It gives the stages that change, or none if
// On now is refused.
fn plain_catch_up(day: Day, id: HearingId, now: Minute) -> Map<HearingId, Stage>? {
  called = day.hearings[id]
  if called.stage != :waiting { return none }
  list = day.hearings.keys()
    .filter(case => day.hearings[case].listing.room == called.listing.room)
    .sorted_by(case => day.hearings[case].listing.time)

  var changed = Map<HearingId, Stage>(), closed = List<HearingId>(), under_way: Int? = none
  var starts: List<Int> = [day.rooms[called.listing.room].resumes_at]
  for position, case in list {
    hearing = day.hearings[case]
    is_ours = hearing.listing.matter is not none
    match hearing.stage {
      :in_session(_) if is_ours => return none
      :in_session(since) => {
        under_way = since
        closed.insert(0, case)
      }
      :ended(_, until, _) => starts.push(until)
      :waiting if list[position + 1..].has(id) => if is_ours {
        changed[case] = :passed_over(now)
      } else {
        closed.push(case)
      }
      else => {}
    }
  }

  changed[id] = :in_session(now)
  starts.push(day.hearings[closed.first() else return changed].listing.time)
  start = under_way else min(now, starts.max() else 0)
  shares = F64(closed.size) + if called.listing.matter is none { 0.5 } else { 0.0 }
  boundaries = List.filled_by(closed.size + 1, done => {
    Minute(start + (F64((now - start) * done) / shares).floor().to_int_clamped(0, 9999))
  })

  for i, case in closed {
    changed[case] = :ended(boundaries[i], boundaries[i + 1], :no_deal)
  }

  changed[id] = :in_session(boundaries[closed.size])
  changed
}

test "On now does what the plain version does, for any case of any day" (seed: Int) {
  (was, now) = untidy_day(seed)
  for id in was.hearings.keys() {
    var day = copy was
    changed = plain_catch_up(was, id, now) else {
      expect catch_up(edit day, id, now) fails Refusal(_)
      continue
    }

    catch_up(edit day, id, now)
    for case, hearing in was.hearings {
      expect day.hearings[case].stage == (changed.get(case) else hearing.stage)
    }
  }
}
