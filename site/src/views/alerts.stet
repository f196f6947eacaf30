// The cases that need the coordinator, each with the handoff that would solve it.
import icons { Icon }
import ../board
import ../rules/alerts { Alert }
import ../rules/explain
import ../rules/hearing { HearingId, RoomId }
import ../rules/minutes { time_text }
import ../rules/plan { Plan }
import ../rules/reminders { due_minutes }
import ../rules/travel { Visit }
import ../rules/triage { Card, soon_minutes, triage }
import ../rules/words { case_title, listing_name, room_name, seen_text, short_name }
import ../screens
import ../sheets
import ../taps
import ./badges { Flag, LawyerChip }

const many_handoffs = 4

pub view Alerts() {
  plan = board.plan
  cards = triage(plan)

  <section class="alerts" aria-label="Needs you" tabindex="-1">
    <header>
      <h2>"Needs you"</h2>
      <p role="status">
        if board.tense != :past { "{cards.count(:clash).with_noun("clash", "clashes")} · " }
        "{cards.count(:uncovered)} uncovered"
        if cards.count(:barred) > 0 { " · {cards.count(:barred)} barred" }
        if cards.count(:passed_over) > 0 { " · {cards.count(:passed_over)} passed over" }
        if cards.count(:reminder) > 0 { " · {cards.count(:reminder)} to look in on" }
      </p>
    </header>
    if cards.pressing.is_empty() {
      <p class="all-clear">
        <Icon name={icons.shield_check}/>
        if plan.outlook.open_cases().is_empty() {
          "None of our cases is left to hear."
          <button class="primary end" on.click={screens.show(:report)}>"See the report"</button>
        } else if board.tense == :past {
          "Every case has a lawyer."
        } else {
          "Every case has a lawyer, and nothing clashes in the next {soon_minutes} minutes."
        }
      </p>
    }
    // A list that comes with no lawyers would otherwise take a tap for each case.
    if plan.handoffs.size >= many_handoffs {
      <button class="primary" on.click={taps.hand_over(plan.handoffs.values())}>
        "Make all {plan.handoffs.size} direct handoffs"
      </button>
    }
    <CardRow id="pressing-cards" first={cards.pressing.first()}>
      for card in cards.pressing key element_key(card) { <AnyCard plan={plan} card={card}/> }
    </CardRow>
    if not cards.later.is_empty() {
      <details>
        <summary>"{cards.later.size.with_noun("clash", "clashes")} later in the day"</summary>
        <CardRow id="later-cards" first={cards.later.first()}>
          for card in cards.later key element_key(card) { <AnyCard plan={plan} card={card}/> }
        </CardRow>
      </details>
    }
  </section>
}

// An alert keeps its element, and so the focus, while its problem changes.
fn element_key(card: Card) -> Text {
  match card {
    :alert(alert) => "alert {Int(alert.hearing)}"
    :passed_over(id) => "passed over {Int(id)}"
    :reminder(room) => "reminder {Int(room)}"
  }
}

// On a phone this is swiped. The browser keeps it on the card that's in view, even when a more
// urgent one is put before that.
view CardRow(id: HtmlName, first: Card?, children: view()) {
  // A clash is the same card while its minutes change, but a new kind of warning is another.
  live identity = first.map(card => (element_key(card), card.kind()))

  task show_first_card {
    restart on @identity

    Window.scroll(id, 0, 0)
  }

  <div id={id} class="cards">children()</div>
}

view AnyCard(plan: Plan, card: Card) {
  require card.is_on(plan.outlook)

  match card {
    :alert(alert) => <AlertCard plan={plan} alert={alert}/>
    :passed_over(id) => <PassedOverCard plan={plan} id={id}/>
    :reminder(room) => <ReminderCard plan={plan} id={room}/>
  }
}

// This has no way to return early, so an alert can't go without its card.
view AlertCard(plan: Plan, alert: Alert) {
  require alert.is_on(plan.outlook)

  id = alert.hearing
  outlook = plan.outlook
  hearing = outlook.day.hearings[id]
  advice = plan.advice(id)

  <article
    class="problem"
    class.is-uncovered={alert.problem == :uncovered}
    class.is-barred={alert.problem == :barred}
    aria-label={listing_name(outlook.day, id)}
  >
    <p class="when">
      <Flag problem={alert.problem}/>
      <span><b>{room_name(outlook.day, id)}</b>" · {explain.when_text(outlook, id)}"</span>
    </p>
    <h3>{case_title(hearing)}</h3>
    <p class="why">{explain.problem_text(outlook, alert)}</p>
    if not advice.is_empty() {
      <ol class="advice">
        for handoff in advice key handoff.hearing {
          <AdviceStep plan={plan} id={id} handoff={handoff}/>
        }
      </ol>
    } else if alert.problem == :barred or board.tense != :past {
      <p class="fallback">{explain.fallback_text(outlook, id)}</p>
    }
    if alert.problem != :barred {
      <div class="buttons">
        if advice.first() is some(first) {
          <button class="primary" on.click={taps.hand_over(advice)}>
            if advice.size > 1 {
              "Make both handoffs"
            } else {
              "Hand to {short_name(outlook.day, first.lawyer)}"
            }
          </button>
        }
        <button
          aria-label="Choose a lawyer for {listing_name(outlook.day, id)}"
          on.click={sheets.open(:case(id))}
        >
          if advice.is_empty() { "Choose a lawyer…" } else { "Others…" }
        </button>
      </div>
    }
  </article>
}

view PassedOverCard(plan: Plan, id: HearingId) {
  require plan.outlook.is_open(id)

  day = plan.outlook.day
  hearing = day.hearings[id]

  <article class="problem is-passed-over" aria-label="{listing_name(day, id)}, passed over">
    <p class="when">
      <span class="flag passed-over"><Icon name={icons.triangle_alert}/>"Passed over"</span>
      <span><b>{room_name(day, id)}</b>" · listed {time_text(hearing.listing.time)}"</span>
    </p>
    <h3>{case_title(hearing)}</h3>
    <p class="why">{explain.passed_over_text}</p>
    <div class="buttons">
      <button on.click={taps.answer_skipped(id)}>"It was skipped"</button>
      <button on.click={sheets.open(:heard(id))}>"It was heard"</button>
    </div>
  </article>
}

view ReminderCard(plan: Plan, id: RoomId) {
  require plan.outlook.day.rooms.has(id)

  room = plan.outlook.day.rooms[id]

  <article class="problem is-reminder" aria-label="Reminder for {room.name}">
    <h3>"Look in on {room.name}"</h3>
    <p class="why">"{seen_text(room)}, and a case of ours is expected within {due_minutes} min."</p>
    <div class="buttons">
      <button aria-label="Open the list for {room.name}" on.click={sheets.open(:room(id))}>
        "Open its list"
      </button>
    </div>
  </article>
}

view AdviceStep(plan: Plan, id: HearingId, handoff: Visit) {
  require handoff.is_on(plan.outlook.day) and plan.outlook.is_open(handoff.hearing)

  <li>
    <LawyerChip id={handoff.lawyer}/>
    if handoff.hearing != id {
      " takes {explain.held_case_text(plan.outlook, handoff.hearing)}."
    } else {
      " takes this case."
    }
    // The second step of a relay is only possible after the first, so it has no timing yet.
    if handoff.hearing != id or plan.handoffs.has(id) {
      <small>{explain.readiness_text(plan.outlook, handoff)}</small>
    }
  </li>
}
