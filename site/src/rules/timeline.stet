// Lays out the firm's cases along the clock, in a lane for each lawyer.
import ./hearing { HearingId }
import ./lawyer { LawyerId }
import ./minutes { Estimate }
import ./plan { Plan }

const minutes_back = 25
const minutes_ahead = 155

pub table BlockKind | label: Str {
  heard             | "heard"
  in_session        | "in session"
  expected          | "expected"
  clash             | "clash"
  proposed          | "proposed"
  uncovered         | "uncovered"
}

// A case as it's drawn in a lane. Blocks that overlap are stacked, and `row` counts from the top.
pub data Block {
  key hearing: HearingId,
  kind: BlockKind,
  start: Estimate,
  end: Estimate,
  row: Size = 0,
}

// The stretch of the day that's drawn, which has a margin round the times that it shows.
pub data Span { from: Int, to: Int } where -minutes_back <= from < to <= 1 << 43

pub fn coming_hours(now: Size) -> Span {
  proved require now <= (1 << 42) + minutes_back

  Span { from: now - minutes_back, to: now + minutes_ahead }
}

pub fn whole_day(plan: Plan) -> Span {
  claim result.from <= 1 << 42

  outlook = plan.outlook
  all = outlook.day.hearings.keys().filter_map(id => block_for(plan, id))
  first = all.map(block => block.start).min() else {
    listed = outlook.day.hearings.values().map(hearing => hearing.listing.time).min()
    return coming_hours(
      if outlook.tense == :past and listed is some(time) { time } else { outlook.now }
    )
  }

  last = all.map(block => block.end).max() else never
  Span { from: first - 15, to: last + 15 }
}

// The coming hours are shown from now, or from the first case if the day hasn't begun.
pub fn next_hours(plan: Plan) -> Span {
  coming_hours(max(plan.outlook.now, whole_day(plan).from + minutes_back))
}

// How far along the span a minute is, from 0 to 100.
pub fn Span.percent(self, minute: Int) -> F64 {
  F64(minute.clamp(@from, @to) - @from) * 100.0 / F64(@to - @from)
}

pub fn Span.ticks(self) -> List<Int> {
  step = if @to - @from > 4 * 60 { 60 } else { 30 }
  var found = List<Int>()
  for tick in @from.floor_div(step) + 1..@to.ceil_div(step) { found.push(tick * step) }
  found
}

// A lawyer's blocks, or with none the cases that have no lawyer.
pub fn lane(plan: Plan, lawyer: LawyerId?, span: Span) -> List<Block> {
  day = plan.outlook.day
  var blocks = day.hearings.keys()
    .filter(id => day.hearings[id].lawyer == lawyer)
    .filter_map(id => block_for(plan, id))

  for alert in plan.alerts {
    for handoff in plan.advice(alert.hearing) {
      if handoff.lawyer != lawyer { continue }
      blocks.push(Block {
        hearing: handoff.hearing,
        kind: :proposed,
        start: handoff.slot.start,
        end: handoff.slot.end,
      })
    }
  }

  stacked(blocks.filter(block => block.end > span.from and block.start < span.to))
}

fn block_for(plan: Plan, id: HearingId) -> Block? {
  proved require plan.outlook.day.hearings.has(id)
  claim if result is some(block) { block.start < block.end }

  hearing = plan.outlook.day.hearings[id]
  if not hearing.is_ours() { return none }
  if hearing.stage is :ended(since, until, _) {
    return Block { hearing: id, kind: :heard, start: since, end: max(until, since + 1) }
  }

  kind: BlockKind = match plan.alert(id)?.problem {
    some(:uncovered) => :uncovered
    some(:clash(_)) => :clash
    some(:barred) | none => if hearing.is_in_session() { :in_session } else { :expected }
  }

  // A hearing that was left open lasts until the day's clock stopped.
  if plan.outlook.tense == :past {
    :in_session(since) = hearing.stage else return none
    return Block { hearing: id, kind, start: since, end: max(plan.outlook.now, since + 1) }
  }

  slot = plan.outlook.slots[id]
  Block { hearing: id, kind, start: slot.start, end: slot.end }
}

// Puts each block in the top row that has space for it.
fn stacked(blocks: [Block]) -> List<Block> {
  var placed = blocks.sorted_by(block => (block.start, Int(block.kind))), row_ends = List<Int>()
  for edit block in placed {
    block.row = row_ends.find_where(end => end <= block.start) else row_ends.size
    if block.row == row_ends.size {
      row_ends.push(block.end)
    } else {
      row_ends[block.row] = block.end
    }
  }

  placed
}
