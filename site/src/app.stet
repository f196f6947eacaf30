import icons { Icon }
import widgets/tabs
import widgets/toasts
import widgets/tooltips
import ./board
import ./rules/minutes { time_text }
import ./sheets
import ./views/alerts { Alerts }
import ./views/case_sheet { CaseSheet }
import ./views/lanes { Lanes }
import ./views/practice
import ./views/report { Report }
import ./views/room_sheet { RoomSheet }
import ./views/rooms { Rooms }

table Screen | label: Str {
  board      | "Board"
  report     | "Report"
}

var screen = Screen.board

view Page() {
  <div class="app">
    <TopBar/>
    <practice.PracticeBar/>
    <main>
      <tabs.Panel id="screens">
        match @screen {
          :board => <div class="board"><Alerts/><Rooms/><Lanes/></div>
          :report => <Report/>
        }
      </tabs.Panel>
    </main>
    <OpenSheet/>
    <toasts.ToastList/>
    <tooltips.Tooltips/>
  </div>
}

view OpenSheet() {
  match sheets.shown {
    some(:case(id)) => <CaseSheet id={id} key={id}/>
    some(:room(id)) => <RoomSheet id={id} key={id}/>
    none => {}
  }
}

fn undo() {
  practice.pause()
  board.undo_change()
}

view TopBar() {
  uncovered = board.plan.alerts.count(alert => alert.problem == :uncovered)

  <header class="top-bar dark">
    <h1><Icon name={icons.scale}/><span>"Corridor Board"</span></h1>
    <tabs.Tabs
      id="screens"
      aria-label="Screens"
      items={Screen.all}
      selected={@screen}
      on.select={@screen = value}
    >
      view label(tab) {
        {tab.label}
        // An uncovered case shows on every screen.
        if tab == :board and uncovered > 0 {
          <span class="flag uncovered">"{uncovered} uncovered"</span>
        }
      }
    </tabs.Tabs>
    <div class="history">
      <button
        class="ghost icon"
        aria-label="Undo"
        data-tip="Undo"
        disabled={not board.can_undo}
        on.click={undo()}
      >
        <Icon name={icons.undo_2}/>
      </button>
      <button
        class="ghost icon"
        aria-label="Redo"
        data-tip="Redo"
        disabled={not board.can_redo}
        on.click={board.redo_change()}
      >
        <Icon name={icons.redo_2}/>
      </button>
    </div>
    <p class="clock" role="timer" aria-label="Time">{time_text(board.now)}</p>
  </header>
}
