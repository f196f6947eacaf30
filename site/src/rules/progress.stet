// How far a room has got through its list, as its card shows it.
import ./forecast { Outlook, queue }
import ./hearing { HearingId, RoomId }
import ./minutes { Estimate }
import ./pace { Pace, pace_of }

pub data Progress {
  pace: Pace,
  // The whole list, in the court's order.
  list: List<HearingId>,
  in_session: HearingId?,
  queue: List<HearingId>,
  skipped: Int,
  passed_over: Int,
  // How long after its listed time the next case that wasn't skipped should be called.
  minutes_behind: Int?,
  our_next: OurNext?,
  // The last unfinished case that the forecast has the room calling by now.
  reached: HearingId?,
}

// The firm's next case in a room, and how many others are to be called before it.
pub data OurNext { hearing: HearingId, start: Estimate, ahead: Size }

pub fn progress(outlook: Outlook, room: RoomId) -> Progress {
  day = outlook.day
  pending = queue(day, room)
  current = day.in_session(room)
  Progress {
    pace: pace_of(day, room),
    list: day.hearings.keys()
      .filter(id => day.hearings[id].listing.room == room)
      .sorted_by(id => (day.hearings[id].listing.time, Int(id))),
    in_session: current,
    reached: pending.last_where(id => outlook.slots[id].start <= outlook.now) else current,
    minutes_behind: pending
      .first_where(id => day.hearings[id].stage == :waiting)
      .map(id => outlook.slots[id].start - day.hearings[id].listing.time),
    skipped: pending.count(id => day.hearings[id].stage is :skipped(_)),
    passed_over: pending.count(id => day.hearings[id].stage is :passed_over(_)),
    our_next: pending.find_where(id => day.hearings[id].is_ours()).map(ahead => OurNext {
      hearing: pending[ahead],
      start: outlook.slots[pending[ahead]].start,
      ahead,
    }),
    queue: pending,
  }
}
