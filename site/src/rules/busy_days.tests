// Days that are drawn at random and played for a while, with all that can happen in a corridor.
import random
import ./catch_up { catch_up }
import ./day { Day, Refusal }
import ./forecast { queue }
import ./hearing { Attendance, Record }
import ./minutes { Minute, later, time_text }
import ./office { add_case, add_other, ana, at, bruno, carla, empty_day, room_1, room_2, upstairs }

const rooms = [room_1, room_2, upstairs]
const clients: List<Text> = ["Banco Aurora", "Voa Sabiá", "Conecta"]

// The day, and the time that it has got to. No two cases in a room are listed for the same minute.
pub fn busy_day(seed: Int) -> (Day, Minute) {
  var dice = random.new(seed), day = empty_day(), now = at("8:50")
  team = [ana, bruno, carla, day.add_lawyer("Diego")]
  for room in rooms {
    var time = at("9:00")
    for _ in 0..8 {
      if dice.below(4) == 0 {
        _ = add_other(edit day, room, time_text(time))
      } else {
        lawyer = if dice.below(10) == 0 { none } else { some(team[dice.below(4)]) }
        _ = add_case(edit day, room, time_text(time), lawyer, client: clients[dice.below(3)])
      }

      time += 10 + dice.below(25)
    }
  }

  for lawyer in team[1..] { day.set_bars(lawyer, [clients[dice.below(3)]]) }
  for _ in 0..dice.below(50) {
    now = later(now, dice.below(6))
    room = rooms[dice.below(3)]
    (case, lawyer) = (day.hearings.keys()[dice.below(24)], team[dice.below(4)])
    {
      match (dice.below(16), day.in_session(room), queue(day, room).first()) {
        (0, _, _) => day.skip(case, now)
        (1, _, _) => day.call(case, now)
        (2, _, _) => day.mark_heard(case, now)
        (3, _, _) => day.set_recess(room, later(now, 15), now)
        (4, _, _) => day.set_presence(lawyer, :out_until(later(now, 30)))
        (5 | 6, _, _) => day.hand_over(case, lawyer, now)
        (_, some(current), _) => day.end(current, :no_deal, now)
        (_, none, some(next)) => day.call(next, now)
        else => {}
      }
    } catch Refusal(_) {}
  }

  (day, now)
}

// Stops watching some rooms. They may have been seen just now, long ago or never, or later than now
// if the clock has been set back.
pub fn look_away_at_random(edit day: Day, now: Minute, seed: Int) {
  var dice = random.new(seed)
  for room in rooms {
    if dice.below(4) == 0 { continue }
    seen_at = if dice.below(2) == 0 { none } else { Minute.of(now + dice.between(-60, 10)) }
    day.set_watched(room, false, seen_at) catch Refusal(_) {}
  }
}

// Taps On now for a few cases, which passes over some of ours.
pub fn catch_up_at_random(edit day: Day, now: Minute, seed: Int) {
  var dice = random.new(seed)
  for _ in 0..3 {
    catch_up(edit day, day.hearings.keys()[dice.below(24)], now) catch Refusal(_) {}
  }
}

// Corrects the ended cases at random, so that some overlap in their room or change hands.
pub fn correct_at_random(edit day: Day, now: Minute, seed: Int) {
  var dice = random.new(seed)
  for id in day.hearings.keys() {
    since = Minute(dice.between(at("8:50"), now))
    until = Minute(dice.between(since, now))
    lawyer = day.lawyers.keys().get(dice.below(5))
    attendance = lawyer.map(it => Attendance { lawyer: it, from: since })
    day.correct_record(id, Record { since, until, attendance }, now) catch Refusal(_) {}
  }
}
