// The bar that heads a real day.
import locale
import time { Date }
import widgets/dialog
import ../board
import ../rules/boards { Board }
import ../screens

action start_new_day() {
  skip if running

  is_sure = await dialog.confirm(
    "Start a new day?",
    detail: "This day’s list and report are cleared, so download the report first if you need it. The team, its bars and the rooms stay.",
    accept: "Start a new day",
    is_destructive: true,
  )

  // Another tab may have gone back to the practice day meanwhile.
  if not is_sure or board.date is none { return }
  day = board.day.next_day() catch _ { never }
  board.replace("started a new day", Board { day, timekeeping: :real(board.today) })
  screens.show(:setup)
}

pub view OwnDayBar(date: Date) {
  <section class="notice-bar" class.is-quiet={board.tense == :today} aria-label="Your day">
    <p>
      <b>"{locale.date(date, :long)}. "</b>
      if board.is_unreadable {
        "The day that was saved here couldn’t be read, so this one is empty."
      } else {
        match board.tense {
          :past => "This day is over."
          :today => "Saved in this browser only."
          :to_come => "You can plan this day now, and tap its rooms when it comes."
        }
      }
    </p>
    <div class="row">
      <button class="small ghost" on.click={start_new_day()}>"New day…"</button>
      <button class="small ghost" on.click={board.show_own_day(false)}>"Practice day"</button>
    </div>
  </section>
}
