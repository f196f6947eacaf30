// Whether a day is past, today or still to come.
import time { Date }

// Only today's rooms can be tapped or seen, and nothing is forecast for a day that's past.
pub type Tense = past | today | to_come

pub fn tense_of(date: Date, today: Date) -> Tense {
  if date < today { :past } else if date > today { :to_come } else { :today }
}
