// Works out the cards of Needs you: their order, and which of them are folded away.
import ./alerts { Alert }
import ./forecast { Outlook }
import ./hearing { HearingId, RoomId }
import ./plan { Plan }
import ./reminders { rooms_to_look_in_on }

// A clash that's further off than this will probably have moved by then.
pub const soon_minutes = 90

// A case that was passed over has a card for that, besides any alert.
pub type Card = alert(Alert) | passed_over(HearingId) | reminder(RoomId)

// The cards are shown in this order.
pub type Kind = barred | passed_over | uncovered | clash | reminder

pub table Card.kind(self) -> Kind {
  :alert(Alert { problem: :barred, .. })    => :barred
  :passed_over(_)                           => :passed_over
  :alert(Alert { problem: :uncovered, .. }) => :uncovered
  :alert(Alert { problem: :clash(_), .. })  => :clash
  :reminder(_)                              => :reminder
}

// Whether the day has what this names.
pub fn Card.is_on(self, outlook: Outlook) -> Bool {
  match self {
    :alert(alert) => alert.is_on(outlook)
    :passed_over(id) => outlook.is_open(id)
    :reminder(room) => outlook.day.rooms.has(room)
  }
}

// The pressing cards are in plain sight, and the later ones are folded away.
pub data Triage { pressing: List<Card>, later: List<Card> }

pub fn Triage.count(self, kind: Kind) -> Int {
  @pressing.count(card => card.kind() == kind) + @later.count(card => card.kind() == kind)
}

pub fn triage(plan: Plan) -> Triage {
  spec outlook = plan.outlook
  spec cards = result.pressing + result.later

  // Each alert has one card.
  claim every alert: Alert { cards.has(:alert(alert)) == plan.alerts.has(alert) }
  claim result.count(:barred) == plan.alerts.count(alert => alert.problem == :barred)
    and result.count(:uncovered) == plan.alerts.count(alert => alert.problem == :uncovered)
    and result.count(:clash) == plan.alerts.count(alert => alert.problem is :clash(_))

  // An uncovered case is never folded away, however far off it is.
  claim every id, hearing in outlook.day.hearings {
    result.pressing.has(:alert(Alert { hearing: id, problem: :uncovered }))
      == (hearing.is_ours() and hearing.is_unfinished() and hearing.lawyer is none)
  }

  // No barred lawyer has an unfinished case without a warning in plain sight.
  claim every id, hearing in outlook.day.hearings {
    if hearing.is_unfinished()
        and hearing.lawyer is some(lawyer)
        and hearing.bars(outlook.day.lawyers[lawyer]) {
      result.pressing.has(:alert(Alert { hearing: id, problem: :barred }))
    }
  }

  claim every id, hearing in outlook.day.hearings {
    result.pressing.has(:passed_over(id)) == (hearing.stage is :passed_over(_))
  }

  claim every room: RoomId {
    result.pressing.has(:reminder(room))
      == (outlook.tense == :today and rooms_to_look_in_on(outlook).has(room))
  }

  // A closed room has no alert and no warning, though none is left out.
  claim every id, hearing in outlook.day.hearings {
    if outlook.day.rooms[hearing.listing.room].is_closed {
      cards.all(card => not is_about(card, id))
    }
  }

  claim cards.all(card => card.is_on(outlook))
  claim result.later.all(card => is_far_off(outlook, card))
  claim is_in_order(result.pressing)

  // The sort is stable, so the cases of each kind stay soonest first.
  fold_away(all_cards(plan).sorted_by(card => Int(card.kind())), plan.outlook)
}

fn all_cards(plan: Plan) -> List<Card> {
  claim every card: Card { result.has(card) == is_due(plan, card) }
  claim result.all(card => card.is_on(plan.outlook))
  claim has_as_many(result, plan.alerts)

  outlook = plan.outlook
  var cards = List<Card>()
  for position, alert in plan.alerts {
    invariant every card: Card {
      cards.has(card) == (card is :alert(done) and plan.alerts[..position].has(done))
    }

    invariant has_as_many(cards, plan.alerts[..position])

    cards.push(:alert(alert))
  }

  cases = outlook.open_cases()
  for position, id in cases {
    invariant every card: Card {
      cards.has(card)
        == (is_due(plan, card)
          and (card is :alert(_) or (card is :passed_over(done) and cases[..position].has(done))))
    }

    invariant has_as_many(cards, plan.alerts)

    if outlook.day.hearings[id].stage is :passed_over(_) { cards.push(:passed_over(id)) }
  }

  if outlook.tense != :today { return cards }
  rooms = rooms_to_look_in_on(outlook)
  for position, room in rooms {
    invariant every card: Card {
      cards.has(card)
        == if card is :reminder(done) { rooms[..position].has(done) } else { is_due(plan, card) }
    }

    invariant has_as_many(cards, plan.alerts)

    cards.push(:reminder(room))
  }

  cards
}

fn fold_away(cards: [Card], outlook: Outlook) -> Triage {
  proved require cards.all(card => card.is_on(outlook))
  claim is_folded_rightly(cards, outlook, result)

  var split = Triage { pressing: [], later: [] }
  for position, card in cards {
    invariant is_folded_rightly(cards[..position], outlook, split)

    if card is :alert(Alert { hearing, problem: :clash(_) })
        and outlook.slots[hearing].start > outlook.now + soon_minutes {
      split.later.push(card)
    } else {
      split.pressing.push(card)
    }
  }

  split
}

// The spec functions for the claims above.

spec fn is_due(plan: Plan, card: Card) -> Bool {
  match card {
    :alert(alert) => plan.alerts.has(alert)
    :passed_over(id) => plan.outlook.day.hearings.get(id)?.stage is some(:passed_over(_))
    :reminder(room) => plan.outlook.tense == :today and rooms_to_look_in_on(plan.outlook).has(room)
  }
}

spec fn has_as_many(cards: [Card], alerts: [Alert]) -> Bool {
  cards.count(card => card.kind() == :barred) == alerts.count(alert => alert.problem == :barred)
    and cards.count(card => card.kind() == :uncovered)
      == alerts.count(alert => alert.problem == :uncovered)
    and cards.count(card => card.kind() == :clash)
      == alerts.count(alert => alert.problem is :clash(_))
}

spec fn is_folded_rightly(cards: [Card], outlook: Outlook, split: Triage) -> Bool {
  (every card: Card {
    split.pressing.has(card) == (cards.has(card) and not is_far_off(outlook, card))
      and split.later.has(card) == (cards.has(card) and is_far_off(outlook, card))
  })
    and (every kind: Kind {
      split.count(kind) == cards.count(card => card.kind() == kind)
    })
    and (if is_in_order(cards) { is_in_order(split.pressing) })
}

spec fn is_in_order(cards: [Card]) -> Bool {
  every second in 0..cards.size {
    every first in 0..second { urgency(cards[first]) >= urgency(cards[second]) }
  }
}

spec fn urgency(card: Card) -> Int {
  match card {
    :alert(alert) if alert.problem == :barred => 5
    :passed_over(_) => 4
    :alert(alert) if alert.problem == :uncovered => 3
    :alert(_) => 2
    :reminder(_) => 1
  }
}

spec fn is_about(card: Card, id: HearingId) -> Bool {
  card == :passed_over(id) or (card is :alert(alert) and alert.hearing == id)
}

spec fn is_far_off(outlook: Outlook, card: Card) -> Bool {
  card is :alert(alert)
    and alert.problem is :clash(_)
    and outlook.slots.get(alert.hearing) is some(slot)
    and slot.start > outlook.now + 90
}
