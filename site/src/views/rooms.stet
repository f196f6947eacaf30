// A card for each courtroom, with the buttons for what it's doing now.
import icons { Icon }
import widgets/menus
import ../board
import ../rules/hearing { Hearing, HearingId, Outcome, RoomId }
import ../rules/minutes { time_text }
import ../rules/pace { Pace }
import ../rules/progress { Progress, progress }
import ../rules/words { floor_and_pace_text, span_text }
import ../sheets
import ../taps
import ./badges { CaseLink, Cover, team_color }
import ./watching { Watching }

// A smaller delay isn't worth a coordinator's attention.
const notable_delay = 5

pub view Rooms() {
  rooms = board.day.rooms

  <section class="rooms" aria-label="Courtrooms" tabindex="-1">
    for id, room in rooms key id {
      if not room.is_closed { <RoomCard id={id}/> }
    }
    if rooms.any((_, room) => room.is_closed) { <ClosedRooms/> }
  </section>
}

view ClosedRooms() {
  <p class="row closed-rooms">
    <span class="muted">"Closed for the day:"</span>
    for id, room in board.day.rooms key id {
      if not room.is_closed { continue }
      <span class="closed-room">
        <b>{room.name}</b>
        <button class="small" aria-label="Reopen {room.name}" on.click={taps.reopen_room(id)}>
          "Reopen"
        </button>
      </span>
    }
  </p>
}

view RoomCard(id: RoomId) {
  room = board.day.rooms.get(id) else return
  state = progress(board.plan.outlook, id)

  <article class="room" aria-label={room.name} tabindex="-1">
    <header>
      <h3>{room.name}</h3>
      if state.prospect?.minutes_behind is some(behind) {
        <span class="delay" class.is-behind={behind >= notable_delay}>
          if behind >= notable_delay { "{span_text(behind)} behind" } else { "On time" }
        </span>
      }
      <button
        class="ghost icon small"
        aria-label="List for {room.name}"
        data-tip="The whole list"
        on.click={sheets.open(:room(id))}
      >
        <Icon name={icons.list_ordered}/>
      </button>
    </header>
    <p class="pace">{floor_and_pace_text(room, state.prospect?.pace)}</p>
    <Watching id={id} room={room} state={state}/>
    if room.resumes_at > board.now {
      <p class="recess">"In recess until {time_text(room.resumes_at)}"</p>
    }
    <Pips list={state.list}/>
    if state.in_session is some(current) {
      <InSession id={current} room={room.name} pace={state.prospect?.pace}/>
    } else if state.queue.first() is some(next) {
      <UpNext id={next} room={room.name}/>
    } else {
      <p class="current is-done"><Icon name={icons.circle_check}/>"Nothing left to call"</p>
    }
    <OurNext state={state}/>
    if state.skipped > 0 {
      <button
        class="link skipped"
        aria-label="Skipped in {room.name}"
        on.click={sheets.open(:room(id))}
      >
        "{state.skipped} skipped, still pending"
      </button>
    }
    if state.passed_over > 0 {
      <button
        class="link skipped"
        aria-label="Passed over in {room.name}"
        on.click={sheets.open(:room(id))}
      >
        "{state.passed_over} passed over, still pending"
      </button>
    }
  </article>
}

// The room's list at a glance, with the firm's cases in their lawyers' colors.
view Pips(list: [HearingId]) {
  <div class="pips" aria-hidden="true">
    for id in list key id {
      hearing = board.day.hearings.get(id) else continue
      <span
        class="pip team-{team_color(board.day, hearing.lawyer)}"
        class.is-ours={hearing.is_ours()}
        class.is-finished={not hearing.is_unfinished()}
        class.is-on={hearing.is_in_session()}
        class.is-skipped={hearing.stage is :skipped(_) | :passed_over(_)}
      ></span>
    }
  </div>
}

view InSession(id: HearingId, room: Str, pace: Pace?) {
  hearing = board.day.hearings.get(id) else return
  :in_session(since) = hearing.stage else return
  elapsed = max(0, board.now - since)

  <div
    class="current team-{team_color(board.day, hearing.lawyer)}"
    class.is-ours={hearing.is_ours()}
  >
    <p class="state">
      <span>
        <b class="live">"In session"</b>
        " {span_text(elapsed)} · listed {time_text(hearing.listing.time)}"
      </span>
      <Cover id={id}/>
    </p>
    <CaseName id={id} hearing={hearing}/>
    if pace?.length is some(length) {
      <div class="elapsed" class.is-overrun={elapsed > length}>
        <span style.width="{min(100, elapsed * 100 / length)}%"></span>
      </div>
    }
    <div class="taps">
      <button aria-label="Settled in {room}" on.click={taps.end(id, :settled)}>
        <Icon name={icons.handshake}/>"Settled"
      </button>
      <FinishButton id={id} room={room} is_ours={hearing.is_ours()}/>
    </div>
  </div>
}

// The report needs to know how each of the firm's own cases finished.
view FinishButton(id: HearingId, room: Str, is_ours: Bool) {
  if is_ours {
    <menus.Menu aria-label="Finished in {room}">
      view label() { <Icon name={icons.check}/>"Finished…" }
      for outcome in Outcome.all if outcome != :settled {
        <menus.MenuItem on.click={taps.end(id, outcome)}>{outcome.label}</menus.MenuItem>
      }
    </menus.Menu>
  } else {
    <button aria-label="Finished in {room}" on.click={taps.end(id, :no_deal)}>
      <Icon name={icons.check}/>"Finished"
    </button>
  }
}

view UpNext(id: HearingId, room: Str) {
  hearing = board.day.hearings.get(id) else return

  <div class="current is-idle">
    <p class="state">
      <span>
        <b>
          match hearing.stage {
            :skipped(_) => "Skipped"
            :passed_over(_) => "Passed over"
            else => "Next"
          }
        </b>
        " · listed {time_text(hearing.listing.time)}"
      </span>
      <Cover id={id}/>
    </p>
    <CaseName id={id} hearing={hearing}/>
    <div class="taps">
      <button class="primary" aria-label="Begin in {room}" on.click={taps.call(id)}>
        <Icon name={icons.gavel}/>"Begin"
      </button>
      <button aria-label="Skip in {room}" on.click={taps.skip(id)}>
        <Icon name={icons.redo}/>"Skip"
      </button>
    </div>
  </div>
}

view CaseName(id: HearingId, hearing: Hearing) {
  <p class="title" class.muted={not hearing.is_ours()}><CaseLink id={id}/></p>
}

view OurNext(state: Progress) {
  <footer>
    if state.our_next is some(next) {
      <span>
        if state.prospect?.our_call is some(call) {
          "Ours at " <b>"~{time_text(call.start)}"</b>
          if call.ahead == 0 { ", next up" } else { ", after {call.ahead}" }
        } else if board.day.hearings.get(next) is some(hearing) {
          "Ours listed for " <b>{time_text(hearing.listing.time)}</b>
        }
      </span>
      <Cover id={next}/>
    } else {
      <span>"No more of ours to call"</span>
    }
  </footer>
}
