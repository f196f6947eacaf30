// How far a room has got through its list, as its card shows it.
import ./forecast { Outlook, queue }
import ./hearing { HearingId, RoomId }
import ./minutes { Estimate }
import ./pace { Pace, pace_of }

pub data Progress {
  // The whole list, in the court's order.
  list: List<HearingId>,
  in_session: HearingId?,
  queue: List<HearingId>,
  skipped: Int,
  passed_over: Int,
  our_next: HearingId?,
  // A day that's over has none.
  prospect: Prospect?,
}

// All that's forecast for a room.
pub data Prospect {
  pace: Pace,
  // How long after its listed time the next case that wasn't skipped should be called.
  minutes_behind: Int?,
  our_call: OurCall?,
  // The last unfinished case that the forecast has the room calling by now.
  reached: HearingId?,
}

// When the firm's next case should be called, and how many others are to be called before it.
pub data OurCall { start: Estimate, ahead: Size }

pub fn progress(outlook: Outlook, room: RoomId) -> Progress {
  claim (result.prospect is none) == (outlook.tense == :past)

  day = outlook.day
  pending = queue(day, room)
  Progress {
    list: day.hearings.keys()
      .filter(id => day.hearings[id].listing.room == room)
      .sorted_by(id => (day.hearings[id].listing.time, Int(id))),
    in_session: day.in_session(room),
    skipped: pending.count(id => day.hearings[id].stage is :skipped(_)),
    passed_over: pending.count(id => day.hearings[id].stage is :passed_over(_)),
    our_next: pending.first_where(id => day.hearings[id].is_ours()),
    prospect: if outlook.tense == :past { none } else { prospect(outlook, room) },
    queue: pending,
  }
}

fn prospect(outlook: Outlook, room: RoomId) -> Prospect {
  day = outlook.day
  pending = queue(day, room)
  Prospect {
    pace: pace_of(day, room),
    minutes_behind: pending
      .first_where(id => day.hearings[id].stage == :waiting)
      .map(id => outlook.slots[id].start - day.hearings[id].listing.time),
    our_call: pending
      .find_where(id => day.hearings[id].is_ours())
      .map(ahead => OurCall { start: outlook.slots[pending[ahead]].start, ahead }),
    reached: pending.last_where(id => outlook.slots[id].start <= outlook.now)
      else day.in_session(room),
  }
}
