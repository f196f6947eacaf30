// Learns how fast a room is going from the hearings that it has ended today.
import ./day { Day }
import ./hearing { RoomId }
import ./minutes { Minute }

// Older hearings are forgotten, since a room speeds up and slows down through the day.
const remembered = 5

// A longer hearing or pause is more often a missed tap or a lunch than a room's real pace.
const longest_in_usual_lengths = 3
const longest_pause = 10

const usual_pause = 1

// The usual length is two hours at most.
type Minutes = Int where 0 <= it <= 120 * longest_in_usual_lengths

// `length` is how long a hearing takes, and `pause` how long the room takes to call the next one.
pub data Pace { length: Minutes, pause: Minutes, hearings_timed: Int }
  where length >= 1 and pause <= longest_pause

pub data Sitting { listed: Minute, since: Minute, until: Minute }

// The hearings that a room has ended, in the order that it heard them.
pub fn sittings(day: Day, room: RoomId) -> List<Sitting> {
  var found = List<Sitting>()
  for _, hearing in day.hearings {
    if hearing.listing.room == room and hearing.stage is :ended(since, until, _) {
      found.push(Sitting { listed: hearing.listing.time, since, until })
    }
  }

  found.sort_by(sitting => (sitting.since, sitting.until))
  found
}

// Corrected hearings may overlap, so the one that began last needn't be the one that ended last.
pub fn last_end(heard: [Sitting]) -> Minute? { heard.map(sitting => sitting.until).max() }

pub fn pace_of(day: Day, room: RoomId) -> Pace {
  // However late a tap was, it can't make a room look more than three times as slow as usual.
  claim result.length <= 3 * day.timings.hearing

  heard = sittings(day, room)
  usual = day.timings.hearing

  // A case that began and ended within a minute was tapped through to catch up with the room.
  lengths = heard
    .filter(sitting => sitting.until > sitting.since)
    .map(sitting => Minutes(min(sitting.until - sitting.since, usual * longest_in_usual_lengths)))

  Pace {
    length: recent_mean(lengths, usual),
    pause: recent_mean(pauses(heard), usual_pause),
    hearings_timed: lengths.size,
  }
}

// Waiting for a case's listed time doesn't count as a pause.
fn pauses(heard: [Sitting]) -> List<Minutes> {
  claim result.all(pause => pause <= longest_pause)

  var found = List<Minutes>(), free_at = (heard.first() else return []).until
  for next in heard[1..] {
    if next.listed <= free_at { found.push((next.since - free_at).clamp(0, longest_pause)) }
    free_at = max(free_at, next.until)
  }

  found
}

// The usual value counts as one more sample, so one odd hearing doesn't swing the whole forecast.
fn recent_mean(samples: [Minutes], usual: Minutes) -> Minutes {
  // It's neither below all of them nor above all of them.
  claim usual <= result or samples.any(sample => sample <= result)
  claim usual >= result or samples.any(sample => sample >= result)

  recent = samples[max(0, samples.size - remembered)..]
  count = recent.size + 1
  (recent.sum() + usual + count / 2) / count
}
