import ./office { add_case, ana, at, day_to_report, empty_day, room_1 }

test "every one of our cases has its attendance and outcome, and no other firm's is there" {
  expect rows(day_to_report()).map(line => "{line.listed} | {line.attendance} | {line.outcome}")
    == [
      "09:00 | Ana | Settled",
      "09:05 | Nobody attended | Adjourned",
      "09:30 | Ana (from 09:34) | Settled",
      "09:45 | Bruno (assigned) | Skipped, pending",
    ]
}

test "the totals add up, and an amount counts only while its case is settled" {
  var day = day_to_report()
  expect totals(day) == Totals {
    cases: 4,
    heard: 3,
    attended: 2,
    agreed: 1500.50,
    amounts_missing: 1,
    tasks: 7,
    tasks_done: 0,
  }

  day.correct_outcome(our_cases(day)[0], :no_deal)
  expect totals(day).agreed == 0 and totals(day).tasks == 6
  expect totals(empty_day()).cases == 0
}

test "the spreadsheet has a line for each case" {
  lines = csv.rows(spreadsheet(day_to_report()), ';')
  expect lines.size == 5
  expect lines[1] == [
    "09:00",
    "Room 1",
    "1",
    "Maria × Voa Sabiá",
    "Voa Sabiá",
    "09:06–09:20",
    "Ana",
    "Settled",
    "1500,50",
    "",
    "Send the agreement to the client; Calendar the payment date",
  ]
}

test "a lawyer who had the case at its call didn't join it late, even if the clock went back" {
  var day = empty_day()
  case = add_case(edit day, room_1, "9:00", none)
  day.hand_over(case, ana, at("9:50"))
  day.call(case, at("9:05"))
  day.end(case, :no_deal, at("9:20"))
  expect rows(day).map(line => line.attendance) == ["Ana"]
}

test "an ended case has a task for as long as its lawyer is barred from its client" {
  var day = day_to_report()
  day.set_bars(ana, ["Voa"])
  expect rows(day).map(line => line.follow_up.contains("Review the attendance of a barred lawyer"))
    == [true, false, false, false]
  expect totals(day).tasks == 8
  day.set_bars(ana, [])
  expect totals(day).tasks == 7
}
