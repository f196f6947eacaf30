import ./lawyer { LawyerId }
import ./office {
  Line, add_case, ana, at, bruno, carla, empty_day, morning, room_1, room_2, upstairs,
}

fn advice(day: Day, id: HearingId) -> List<(HearingId, LawyerId)> {
  Plan(day, at("9:00")).advice(id).map(handoff => (handoff.hearing, handoff.lawyer))
}

test "if nobody else may take a case, its lawyer's other case is handed off" {
  var day = empty_day()
  first = add_case(edit day, room_1, "10:00", ana)
  second = add_case(edit day, room_2, "10:00", ana, client: "Voa Sabiá")
  day.set_bars(bruno, ["Voa Sabiá"])
  day.set_presence(carla, :gone)
  expect advice(day, second) == [(first, bruno)]
}

test "a lawyer is freed for a case by handing off one of their own" {
  var day = empty_day()
  _ = add_case(edit day, room_1, "10:00", ana, client: "Voa Sabiá")
  second = add_case(edit day, room_2, "10:00", ana, client: "Voa Sabiá")
  brunos = add_case(edit day, upstairs, "10:05", bruno)
  day.set_bars(carla, ["Voa Sabiá"])
  expect advice(day, second) == [(brunos, carla), (second, bruno)]

  day.set_bars(carla, ["Voa Sabiá", "Banco Aurora"])
  expect advice(day, second).is_empty()
}

test "two relays don't both count on the same free lawyer" {
  var day = empty_day()
  first = add_case(edit day, room_1, "10:00", ana)
  second = add_case(edit day, room_1, "10:00", ana, client: "Voa Sabiá")
  other_first = add_case(edit day, room_2, "10:00", bruno)
  other_second = add_case(edit day, room_2, "10:00", bruno, client: "Voa Sabiá")
  for (id, lawyer) in [(second, ana), (other_second, bruno)] {
    day.set_file_read(id, lawyer, false)
  }

  day.set_bars(carla, ["Voa Sabiá"])
  expect advice(day, second) == [(first, carla)]
  expect advice(day, other_second).is_empty()

  day.set_bars(day.add_lawyer("Diego"), ["Voa Sabiá"])
  expect advice(day, other_second) == [(other_first, day.lawyers.keys()[3])]
}

test "following any one piece of advice clears its alert, and raises none" (lines: List<Line>) {
  now = at("9:00")
  plan = Plan(morning(lines), now)
  for alert in plan.alerts {
    moves = plan.advice(alert.hearing)
    if moves.is_empty() { continue }
    var day = copy plan.outlook.day
    for handoff in moves { day.hand_over(handoff.hearing, handoff.lawyer, now) }
    for left in alerts(Outlook(day, now)) {
      expect left.hearing != alert.hearing and plan.alert(left.hearing) is not none
    }
  }
}
