// One line of a courtroom's list. Most lines are other firms' cases, which matter only because the
// firm's own have to wait for them.
import json { Json }
import ./client { Client }
import ./follow_up { Task }
import ./lawyer { Lawyer, LawyerId }
import ./minutes { Minute }

pub type HearingId = distinct Int
pub type RoomId = distinct Int

pub table Outcome | label: Str {
  settled         | "Settled"
  no_deal         | "No agreement"
  claimant_absent | "Claimant absent"
  adjourned       | "Adjourned"
}

pub type Stage =
  | waiting
  | skipped(at: Minute)
  | in_session(since: Minute)
  | ended(since: Minute, until: Minute, outcome: Outcome)
  // Another firm's case that was marked Heard, with no times, or cleared as its room closed.
  | already_heard
  // One of the firm's, which its room has gone past. It may have been skipped, or heard.
  | passed_over(at: Minute)

// Saved days spell out the stages, and have this one under its earlier name.
pub Stage is Json { already_heard as "missed" }

// What the firm knows of one of its own cases.
pub data Matter { number: Text, client: Text, claimant: Text }

// What the court's list says. It has a matter only if the case is the firm's.
pub data Listing { room: RoomId, time: Minute, matter: Matter? = none }

pub type Reais = Decimal(2)
pub type Amount = Reais where 0 <= it <= 1_000_000_000, "Enter an amount from 0 to 1 billion."

// What the coordinator adds for the report.
pub data Notes { amount: Amount? = none, remark: Text = "", done: List<Task> = [] }

pub data Attendance { lawyer: LawyerId, from: Minute }

// When an ended case was heard, and who was there for the firm.
pub data Record { since: Minute, until: Minute, attendance: Attendance? }

pub data Hearing {
  listing: Listing,
  stage: Stage = :waiting,
  // One optional field, so a case can't have two lawyers. Once it has ended, this is who attended.
  lawyer: LawyerId? = none,
  // If this is after the case's call, it's when its lawyer arrived.
  handed_at: Minute = 0,
  // Those who already know the file, and so need no time to read it.
  readers: List<LawyerId> = [],
  notes: Notes = Notes {},
}

pub Hearing is Json

pub fn Hearing.is_ours(self) -> Bool { @listing.matter is not none }

// A pending case has still to be called.
pub fn Hearing.is_pending(self) -> Bool {
  claim result == (@stage is not :in_session(_) | :ended(_, _, _) | :already_heard)

  @stage is :waiting | :skipped(_) | :passed_over(_)
}

pub fn Hearing.is_in_session(self) -> Bool {
  claim result
    == (@stage is not :waiting | :skipped(_) | :passed_over(_) | :ended(_, _, _) | :already_heard)

  @stage is :in_session(_)
}

pub fn Hearing.is_unfinished(self) -> Bool {
  claim result == (@stage is not :ended(_, _, _) | :already_heard)

  @is_pending() or @is_in_session()
}

pub fn Hearing.outcome(self) -> Outcome? {
  claim if @stage is :ended(_, _, outcome) { result == outcome } else { result is none }

  if @stage is :ended(_, _, outcome) { outcome } else { none }
}

pub fn Hearing.put_on_record(edit self, outcome: Outcome, record: Record) {
  @stage = :ended(record.since, record.until, outcome)
  @lawyer = record.attendance?.lawyer
  @handed_at = record.attendance?.from else record.since
}

// Whether its lawyer was in it between these times. One may leave a hearing and join another in the
// same minute.
pub fn Hearing.is_attended_between(self, from: Minute, to: Minute) -> Bool {
  match @stage {
    :in_session(since) => max(since, @handed_at) < to
    :ended(since, until, _) => max(since, @handed_at) < to and from < until
    :waiting | :skipped(_) | :passed_over(_) | :already_heard => false
  }
}

pub fn Hearing.bars(self, lawyer: Lawyer) -> Bool {
  claim result == any bar in lawyer.barred {
    @listing.matter is some(matter) and Client(matter.client).is_covered_by(bar)
  }

  @listing.matter is some(matter) and lawyer.is_barred_from(matter.client)
}
