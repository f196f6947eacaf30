import random
import ./busy_days { busy_day }
import ./lawyer { LawyerId }
import ./office {
  Line, add_case, ana, at, bruno, carla, empty_day, morning, room_1, room_2, upstairs,
}

fn advice(day: Day, id: HearingId) -> List<(HearingId, LawyerId)> {
  Plan(day, at("9:00")).advice(id).map(handoff => (handoff.hearing, handoff.lawyer))
}

test "if nobody else may take a case, its lawyer's other case is handed off" {
  var day = empty_day()
  first = add_case(edit day, room_1, "10:00", ana)
  second = add_case(edit day, room_2, "10:00", ana, client: "Voa Sabiá")
  day.set_bars(bruno, ["Voa Sabiá"])
  day.set_presence(carla, :gone)
  expect advice(day, second) == [(first, bruno)]
}

test "a lawyer is freed for a case by handing off one of their own" {
  var day = empty_day()
  _ = add_case(edit day, room_1, "10:00", ana, client: "Voa Sabiá")
  second = add_case(edit day, room_2, "10:00", ana, client: "Voa Sabiá")
  brunos = add_case(edit day, upstairs, "10:05", bruno)
  day.set_bars(carla, ["Voa Sabiá"])
  expect advice(day, second) == [(brunos, carla), (second, bruno)]

  day.set_bars(carla, ["Voa Sabiá", "Banco Aurora"])
  expect advice(day, second).is_empty()
}

test "two relays don't both count on the same free lawyer" {
  var day = empty_day()
  first = add_case(edit day, room_1, "10:00", ana)
  second = add_case(edit day, room_1, "10:00", ana, client: "Voa Sabiá")
  other_first = add_case(edit day, room_2, "10:00", bruno)
  other_second = add_case(edit day, room_2, "10:00", bruno, client: "Voa Sabiá")
  for (id, lawyer) in [(second, ana), (other_second, bruno)] {
    day.set_file_read(id, lawyer, false)
  }

  day.set_bars(carla, ["Voa Sabiá"])
  expect advice(day, second) == [(first, carla)]
  expect advice(day, other_second).is_empty()

  day.set_bars(day.add_lawyer("Diego"), ["Voa Sabiá"])
  expect advice(day, other_second) == [(other_first, day.lawyers.keys()[3])]
}

test "following any one piece of advice clears its alert, and raises none" (lines: List<Line>) {
  now = at("9:00")
  plan = Plan(morning(lines), now)
  for alert in plan.alerts {
    moves = plan.advice(alert.hearing)
    if moves.is_empty() { continue }
    var day = copy plan.outlook.day
    for handoff in moves { day.hand_over(handoff.hearing, handoff.lawyer, now) }
    for left in alerts(Outlook(day, now)) {
      expect left.hearing != alert.hearing and plan.alert(left.hearing) is not none
    }
  }
}

fn alerted(day: Day, now: Minute) -> List<HearingId> {
  alerts(Outlook(day, now)).map(alert => alert.hearing)
}

fn follow(edit day: Day, plan: Plan, id: HearingId) {
  for step in plan.advice(id) { day.hand_over(step.hearing, step.lawyer, plan.outlook.now) }
}

test "on a busy day, each piece of advice clears its alert and raises none" (seed: Int) {
  (day, now) = busy_day(seed)
  plan = Plan(day, now)
  for alert in plan.alerts {
    if plan.advice(alert.hearing).is_empty() { continue }
    var changed = copy day
    follow(edit changed, plan, alert.hearing)
    expect alerted(changed, now).all(id => id != alert.hearing and plan.alert(id) is not none)
  }
}

test "on a busy day, the direct handoffs clear just their alerts, in any order" (seed: Int) {
  var (day, now) = busy_day(seed)
  plan = Plan(day, now)
  var dice = random.new(seed), order = plan.handoffs.keys(), left = alerted(day, now)
  dice.shuffle(edit order)
  for id in order {
    follow(edit day, plan, id)
    left.retain(other => other != id)
    expect alerted(day, now) == left
  }
}

test "all the advice can be followed, in any order, and nobody is late for what they're handed" (
  seed: Int,
) {
  var (day, now) = busy_day(seed)
  plan = Plan(day, now)
  var dice = random.new(seed), order = alerted(day, now), handed = List<HearingId>()
  dice.shuffle(edit order)
  for id in order {
    follow(edit day, plan, id)
    handed += plan.advice(id).map(step => step.hearing)
    expect alerted(day, now).all(other => not handed.has(other))
  }
}

test "if two relays free a lawyer for cases that collide, making one withdraws the other" {
  var day = empty_day()
  early = add_case(edit day, room_1, "9:45", ana)
  first = add_case(edit day, upstairs, "10:00", ana, client: "Voa Sabiá")
  late = add_case(edit day, upstairs, "10:16", ana)
  second = add_case(edit day, room_2, "10:17", ana, client: "Voa Sabiá")
  for lawyer in [bruno, carla] { day.set_bars(lawyer, ["Voa Sabiá"]) }
  expect advice(day, first) == [(early, bruno)] and advice(day, second) == [(late, carla)]

  day.hand_over(early, bruno, at("9:00"))
  expect alerted(day, at("9:00")).has(second) and advice(day, second).is_empty()
}

test "the busy days need direct handoffs and both kinds of relay, some of them several relays" {
  plans = List.filled_by(100, seed => {
    (day, now) = busy_day(seed)
    Plan(day, now)
  })

  expect plans.count(plan => plan.handoffs.size >= 2) >= 10
  expect plans.count(plan => plan.relays.any((_, relay) => relay.second is none)) >= 3
  expect plans.count(plan => plan.relays.any((_, relay) => relay.second is not none)) >= 10
  expect plans.count(plan => plan.relays.size >= 2) >= 3
}
