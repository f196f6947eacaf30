// The controls for the practice day's clock.
import icons { Icon }
import ../board
import ../rules/boards { practice_board }
import ../rules/courthouse
import ../rules/minutes { last_minute, later }
import ../screens
import ../sheets

const time_per_minute = 700ms

var is_playing = false

live is_all_heard = board.day.hearings.all((_, hearing) => not hearing.is_unfinished())
live has_stopped = @is_all_heard or board.now == last_minute

pub fn pause() { @is_playing = false }

fn play_a_minute() {
  board.advance((edit day, now) => {
    courthouse.play_minute(edit day, later(now, 1)) catch _ { never }
    later(now, 1)
  })
}

fn toggle_playing() {
  if not @is_playing { board.checkpoint("let the rooms run") }
  @is_playing = not @is_playing
}

fn add_five_minutes() {
  board.checkpoint("moved the clock on")
  board.advance((edit _day, now) => later(now, 5))
}

fn skip_to_the_end() {
  pause()
  board.checkpoint("skipped to the end")
  board.advance((edit day, now) => courthouse.play_to_the_end(edit day, now) catch _ { never })
}

fn start_over() {
  pause()
  board.replace("started the practice day over", practice_board())
}

fn use_own_day() {
  pause()
  board.show_own_day(true)
  screens.show(if board.day.hearings.is_empty() { :setup } else { :board })
}

pub view PracticeBar() {
  task play {
    run while @is_playing

    while not @has_stopped {
      await sleep(time_per_minute)

      // The day holds still while someone is choosing in a sheet.
      if sheets.shown is none { play_a_minute() }
    }

    pause()
  }

  <section class="notice-bar" aria-label="Practice day">
    <p>
      <b>"Practice day. "</b>
      if @is_all_heard {
        "Every case has been heard. The report has what came of them."
      } else if @has_stopped {
        "The clock has stopped at midnight."
      } else if @is_playing {
        "The rooms are running. Keep every case covered."
      } else {
        "Tap the rooms as they call cases, or let them run and handle the clashes."
      }
    </p>
    <div class="row">
      <button class="small primary" disabled={@has_stopped} on.click={toggle_playing()}>
        if @is_playing {
          <Icon name={icons.pause}/>"Pause"
        } else {
          <Icon name={icons.play}/>"Let the rooms run"
        }
      </button>
      <button class="small ghost" disabled={@has_stopped} on.click={add_five_minutes()}>
        "+5 min"
      </button>
      <button class="small ghost" disabled={@has_stopped} on.click={skip_to_the_end()}>
        "Skip to the end"
      </button>
      <button class="small ghost" on.click={start_over()}>"Start over"</button>
      <button class="small" on.click={use_own_day()}>"Use my own day"</button>
    </div>
  </section>
}
