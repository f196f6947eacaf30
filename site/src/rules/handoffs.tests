import ./alerts { alerts }
import ./day { Day }
import ./lawyer { LawyerId }
import ./minutes { Minute }
import ./office {
  Line, morning, add_case, ana, at, bruno, carla, empty_day, room_1, room_2, upstairs,
}

fn proposals(day: Day, now: Minute) -> List<(HearingId, LawyerId)> {
  outlook = Outlook(day, now)
  handoffs(outlook, alerts(outlook)).map((id, handoff) => (id, handoff.lawyer))
}

// Ana has two cases at 10:00, and the second is the one that needs cover.
fn day_with_a_clash() -> (Day, HearingId) {
  var day = empty_day()
  _ = add_case(edit day, room_1, "10:00", ana)
  second = add_case(edit day, room_2, "10:00", ana, client: "Voa Brasil")
  (day, second)
}

test "a barred lawyer isn't proposed, even if that leaves nobody" {
  var (day, case) = day_with_a_clash()
  expect proposals(day, at("9:00")) == [(case, bruno)]
  day.set_bars(bruno, ["voa brasil"])
  expect proposals(day, at("9:00")) == [(case, carla)]
  day.set_bars(carla, ["Voa Brasil"])
  expect proposals(day, at("9:00")).is_empty()
}

test "a barred lawyer isn't proposed when the list writes an apostrophe as an accent" {
  var day = empty_day()
  case = add_case(edit day, room_1, "10:00", none, client: "Clínica D´Ouro")
  day.set_bars(ana, ["Clínica D'Ouro"])
  expect proposals(day, at("9:00")) == [(case, bruno)]
}

test "a lawyer in a hearing isn't proposed until it has ended" {
  var (day, case) = day_with_a_clash()
  day.set_presence(carla, :gone)
  early = add_case(edit day, upstairs, "9:00", bruno)
  day.call(early, at("9:00"))
  expect proposals(day, at("9:05")).is_empty()
  day.end(early, :settled, at("9:15"))
  expect proposals(day, at("9:15")) == [(case, bruno)]
}

test "a handoff needs three minutes to walk from the entrance, and five to read" {
  var (day, case) = day_with_a_clash()
  expect proposals(day, at("9:52")) == [(case, bruno)]
  expect proposals(day, at("9:53")).is_empty()
  day.set_file_read(case, carla, true)
  expect proposals(day, at("9:57")) == [(case, carla)]
  expect proposals(day, at("9:58")).is_empty()
}

test "a handoff never makes a lawyer late for a case of their own" {
  time = each("10:19", "10:20")
  var (day, case) = day_with_a_clash()
  day.set_presence(carla, :gone)
  _ = add_case(edit day, upstairs, time, bruno)
  expect proposals(day, at("9:00")) == if time == "10:20" { [(case, bruno)] } else { [] }
}

test "two cases at the same time go to different lawyers" {
  var (day, case) = day_with_a_clash()
  third = add_case(edit day, upstairs, "10:00", none)
  expect proposals(day, at("9:00")) == [(case, bruno), (third, carla)]
}

test "the lawyer with the lighter day is preferred, unless the other knows the file" {
  var (day, case) = day_with_a_clash()
  _ = add_case(edit day, upstairs, "14:00", bruno)
  expect proposals(day, at("9:00")) == [(case, carla)]
  day.set_file_read(case, bruno, true)
  expect proposals(day, at("9:00")) == [(case, bruno)]
}

test "a lawyer with time to spare is preferred to one who would only just make it" {
  var (day, case) = day_with_a_clash()
  day.set_presence(bruno, :out_until(at("9:52")))
  _ = add_case(edit day, upstairs, "14:00", carla)
  expect proposals(day, at("9:00")) == [(case, carla)]
}

test "accepting any of the handoffs clears just those alerts, and raises none" (
  lines: List<Line>,
  accepts: [Bool; 16],
) {
  now = at("9:00")
  var day = morning(lines)
  var expected = alerts(Outlook(day, now)).map(alert => alert.hearing)
  for i, (id, lawyer) in proposals(day, now) {
    if not accepts[i] { continue }
    day.hand_over(id, lawyer, now)
    expected.retain(other => other != id)
    expect alerts(Outlook(day, now)).map(alert => alert.hearing) == expected
  }
}
