import ./busy_days { busy_day }
import ./plan { Plan }

test "a lawyer comes from the last case before that they can make, whether held or proposed" (
  seed: Int,
) {
  (day, now) = busy_day(seed)
  plan = Plan(day, now)
  outlook = plan.outlook
  proposed = if each(true, false) { plan.handoffs.values() } else { [] }
  for lawyer, _ in day.lawyers {
    attended = held_visits(outlook, lawyer).filter(held => plan.alert(held.hearing) is none)
      + proposed.filter(handoff => handoff.lawyer == lawyer)
    for id in outlook.open_cases() {
      if attended.any(other => other.hearing == id) { continue }
      next = visit(outlook, id, lawyer, now)
      last = attended.filter(it => it.slot.start <= next.slot.start).max_by(it => it.slot.start)
      expect departure_for(outlook, next, proposed)
        == (last.map(it => it.departure()) else first_departure(outlook, lawyer))
    }
  }
}
