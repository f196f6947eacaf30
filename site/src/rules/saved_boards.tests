import ./busy_days { busy_day }
import ./office { ana }

test "a bar that an earlier version missed changes a day just as entering it does" (seed: Int) {
  var (day, now) = busy_day(seed)
  day.set_bars(ana, ["missed"])
  saved =
    json.encode(Board { day, timekeeping: :practice(now) }).replace(`["missed"]`, `["Conecta!"]`)

  day.set_bars(ana, ["Conecta!"])
  expect read_board(saved).map(board => json.encode(board))
    == json.encode(Board { day, timekeeping: :practice(now) })
}
