must only panic explicitly

import icons { Icon }
import widgets/dialog
import widgets/tabs
import widgets/toasts
import widgets/tooltips
import ./board
import ./rules/minutes { time_text }
import ./screens { Screen }
import ./sheets
import ./views/alerts { Alerts }
import ./views/case_sheet { CaseSheet }
import ./views/lanes { Lanes }
import ./views/listing_form { ListingForm }
import ./views/own_day { OwnDayBar }
import ./views/paste_list { PasteList }
import ./views/practice
import ./views/report { Report }
import ./views/room_sheet { RoomSheet }
import ./views/rooms { Rooms }
import ./views/setup { Setup }

view Page() {
  <div class="app">
    <TopBar/>
    if board.date is some(date) { <OwnDayBar date={date}/> } else { <practice.PracticeBar/> }
    <main>
      <tabs.Panel id="screens">
        match screens.shown {
          :board => <Corridor/>
          :report => <Report/>
          :setup => <Setup/>
        }
      </tabs.Panel>
    </main>
    <OpenSheet/>
    <dialog.ConfirmDialog/>
    <toasts.ToastList/>
    <tooltips.Tooltips/>
  </div>
}

view Corridor() {
  if board.day.hearings.is_empty() {
    <div class="empty">
      <Icon name={icons.list_ordered}/>
      <p>"Nothing is listed yet. Add your team and paste the court’s list."</p>
      <button class="primary" on.click={screens.show(:setup)}>"Set up the day"</button>
    </div>
  } else {
    <div class="board"><Alerts/><Rooms/><Lanes/></div>
  }
}

view OpenSheet() {
  match sheets.shown {
    some(:case(id)) => <CaseSheet id={id} key={id}/>
    some(:heard(id)) => <CaseSheet id={id} was_heard={true} key={id}/>
    some(:room(id)) => <RoomSheet id={id} key={id}/>
    some(:listing(id)) => <ListingForm id={id}/>
    some(:paste) => <PasteList/>
    none => {}
  }
}

fn undo() {
  practice.pause()
  board.undo_change()
}

view TopBar() {
  uncovered = board.plan.alerts.count(alert => alert.problem == :uncovered)

  <header class="top-bar dark">
    <h1><Icon name={icons.scale}/><span>"Corridor Board"</span></h1>
    <tabs.Tabs
      id="screens"
      aria-label="Screens"
      items={Screen.all}
      selected={screens.shown}
      on.select={screens.show(value)}
    >
      view label(tab) {
        {tab.label}
        // An uncovered case shows on every screen.
        if tab == :board and uncovered > 0 {
          <span class="flag uncovered">"{uncovered} uncovered"</span>
        }
      }
    </tabs.Tabs>
    <div class="history">
      <button
        class="ghost icon"
        aria-label="Undo"
        data-tip="Undo"
        disabled={not board.can_undo}
        on.click={undo()}
      >
        <Icon name={icons.undo_2}/>
      </button>
      <button
        class="ghost icon"
        aria-label="Redo"
        data-tip="Redo"
        disabled={not board.can_redo}
        on.click={board.redo_change()}
      >
        <Icon name={icons.redo_2}/>
      </button>
    </div>
    <p class="clock" role="timer" aria-label="Time">
      if board.tense == :today { {time_text(board.now)} } else { "––:––" }
    </p>
  </header>
}
