import icons { Icon }
import widgets/toasts
import widgets/tooltips
import ./board
import ./rules/minutes { time_text }
import ./sheets
import ./views/alerts { Alerts }
import ./views/case_sheet { CaseSheet }
import ./views/lanes { Lanes }
import ./views/practice
import ./views/room_sheet { RoomSheet }
import ./views/rooms { Rooms }

view Page() {
  <div class="app">
    <TopBar/>
    <practice.PracticeBar/>
    <main><div class="board"><Alerts/><Rooms/><Lanes/></div></main>
    <OpenSheet/>
    <toasts.ToastList/>
    <tooltips.Tooltips/>
  </div>
}

view OpenSheet() {
  match sheets.shown {
    some(:case(id)) => <CaseSheet id={id} key={id}/>
    some(:room(id)) => <RoomSheet id={id} key={id}/>
    none => {}
  }
}

fn undo() {
  practice.pause()
  board.undo_change()
}

view TopBar() {
  <header class="top-bar dark">
    <h1><Icon name={icons.scale}/><span>"Corridor Board"</span></h1>
    <div class="history">
      <button
        class="ghost icon"
        aria-label="Undo"
        data-tip="Undo"
        disabled={not board.can_undo}
        on.click={undo()}
      >
        <Icon name={icons.undo_2}/>
      </button>
      <button
        class="ghost icon"
        aria-label="Redo"
        data-tip="Redo"
        disabled={not board.can_redo}
        on.click={board.redo_change()}
      >
        <Icon name={icons.redo_2}/>
      </button>
    </div>
    <p class="clock" role="timer" aria-label="Time">{time_text(board.now)}</p>
  </header>
}
