import ./busy_days { busy_day }
import ./hearing { Stage }
import ./office { ana }

test "a bar that an earlier version missed changes a day just as entering it does" (seed: Int) {
  var (day, now) = busy_day(seed)
  day.set_bars(ana, ["missed"])
  saved =
    json.encode(Board { day, timekeeping: :practice(now) }).replace(`["missed"]`, `["Conecta!"]`)

  day.set_bars(ana, ["Conecta!"])
  expect read_board(saved).map(board => json.encode(board))
    == json.encode(Board { day, timekeeping: :practice(now) })
}

// As the page saved it when a bar had to match a client's whole name.
const saved_with_a_missed_bar = `{"day":{"rooms":[[2,{"name":"Sala 1","floor":1,"resumes_at":0}],[4,{"name":"Sala 2","floor":1,"resumes_at":0}]],"lawyers":[[1,{"name":"Ana","barred":["Banco Aurora"],"presence":"here"}]],"hearings":[[3,{"listing":{"room":2,"time":660,"matter":{"number":"0801","client":"Banco Aurora S.A. - em recuperação judicial","claimant":"Marta Souza"}},"stage":"waiting","lawyer":1,"handed_at":540,"readers":[1],"notes":{"remark":"","done":[]}}],[5,{"listing":{"room":4,"time":720,"matter":{"number":"0802","client":"Voa Sabiá","claimant":"João Lima"}},"stage":"waiting","lawyer":1,"handed_at":540,"readers":[1],"notes":{"remark":"","done":[]}}]],"timings":{"hearing":15,"reading":5,"corridor":1,"per_floor":2},"next_id":6},"timekeeping":{"real":"2027-03-01"}}`

test "a day that gave a longer name's case to a barred lawyer opens with just that case uncovered" {
  case = `"Marta Souza"}},"stage":"waiting"`
  expect read_board(saved_with_a_missed_bar).map(board => json.encode(board))
    == saved_with_a_missed_bar
      .replace(case + `,"lawyer":1`, case)
      .replace(`"resumes_at":0`, `"resumes_at":0,"is_watched":true,"is_closed":false`)
}

test "a day that was saved before rooms had switches opens with every room watched" {
  board = read_board(saved_with_a_missed_bar.replace(`["Banco Aurora"]`, "[]"))
  expect board?.day.rooms.values()
    == ["Sala 1", "Sala 2"].map(name => Room { name, is_watched: true })
}

test "a day that was saved before rooms could be closed opens with every room open" {
  saved = saved_with_a_missed_bar
    .replace(`["Banco Aurora"]`, "[]")
    .replace(`"resumes_at":0`, `"resumes_at":0,"is_watched":false,"seen_at":540`)
  expect read_board(saved)?.day.rooms.values() == ["Sala 1", "Sala 2"].map(name => Room {
    name,
    is_watched: false,
    seen_at: 540,
    is_closed: false,
  })
}

test "each stage is read and written as saved days have always spelled it" {
  (spelled, stage) = each(
    (`"waiting"`, Stage.waiting),
    (`{"skipped":540}`, Stage.skipped(540)),
    (`{"in_session":540}`, Stage.in_session(540)),
    (`{"ended":[540,550,"no_deal"]}`, Stage.ended(540, 550, :no_deal)),
    (`"missed"`, Stage.already_heard),
    (`{"passed_over":540}`, Stage.passed_over(540)),
  )

  // Only another firm's case can have been marked Heard.
  matter = if stage == :already_heard {
    ""
  } else {
    `,"matter":{"number":"1","client":"Voa","claimant":"Rui"}`
  }

  saved = `{"day":{"rooms":[[1,{"name":"Sala 1"}]],"hearings":[[2,{"listing":{"room":1,"time":540`
    + matter
    + `},"stage":`
    + spelled
    + `}]],"next_id":3},"timekeeping":{"real":"2027-03-01"}}`
  board = read_board(saved) else panic("it keeps the rules")
  expect board.day.hearings.values().map(hearing => hearing.stage) == [stage]
  expect json.encode(board).contains(`"stage":` + spelled)
}
