// What the coordinator taps as the day goes on.
import ./board
import ./rules/hearing { HearingId, Outcome }
import ./rules/words { listing_name }

pub fn call(id: HearingId) {
  board.tap("called {listing_name(board.day, id)}", (edit day, now) => day.call(id, now))
}

pub fn skip(id: HearingId) {
  board.tap("skipped {listing_name(board.day, id)}", (edit day, now) => day.skip(id, now))
}

pub fn end(id: HearingId, outcome: Outcome) {
  board.tap("ended {listing_name(board.day, id)}", (edit day, now) => day.end(id, outcome, now))
}
