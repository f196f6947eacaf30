# Hearing Day Corridor Board

A board for the coordinator of a law firm that has a day of short hearings in one building. Tap each
room's cases as they begin, settle, finish or are skipped. The page learns each room's pace,
estimates when the firm's cases will be called, and proposes handoffs that leave time to walk and
read the file. The day ends with a report of attendance, outcomes and follow-up tasks.

It has no server, and saves its data only in the browser. It's written in Stet, whose pages are
experimental, and it has been tried only in Chromium.

    stet run --watch    # serves it at http://127.0.0.1:8080, with Node 22.15 or later
    stet test
    stet prove
    stet release        # writes the site to site/dist

## Limits

- **A file can count as read before it's ticked off.** A lawyer is taken to have been walking and
  reading since they were handed a case. So a relay can free one three minutes before a case that
  needs twelve, and the clash goes.
- **Two rival relays are both shown,** if they free one lawyer for cases that collide, so two alerts
  can look solvable when only one is.

## Using it

It opens on a made-up practice day of forty cases and five lawyers. Tap the rooms yourself, or **Let
the rooms run** and deal with the clashes. **Use my own day** switches to the real clock.

- **Board.** Each room's card has the buttons for what it's doing now, and a switch for whether
  you're watching it. Its list button is for cases called out of order, catching up, recesses and
  closing the room. **Needs you** has the clashes and uncovered cases, with a handoff to accept
  where there is one. Click a case to choose its lawyer yourself, and a lawyer's name on the
  timeline to record a break. Undo takes back a wrong tap.
- **Report.** Tick off the follow-ups, print the report or download it as CSV. Click a case to enter
  a settlement's amount or a note, or to correct its outcome, times or attendance.
- **Setup.** Paste the court's list from a spreadsheet, and set the lawyers' bars, the rooms' floors
  and the minutes for walking and reading. The columns are room, time, client, claimant, number,
  lawyer and floor. A row with no client is another firm's case, and a cell with just a dash is
  empty. A lawyer is known by their whole name, or by a first name that nobody shares. If a name only
  resembles someone's, as "Dra. Ana" does, its case is left uncovered and the preview says so. Any
  other name joins the team.

### Rooms that you can't watch

A watched room that isn't tapped is taken to be standing still. Turn its switch to **Not watching**,
and it's taken to be getting on with its list.

- A room is *seen* when you switch, close or reopen it, change its recess, call, skip, end or mark
  Heard one of its cases, or press **Still on 09:00** on its card. That button has the listed time
  of the hearing under way, and says **Nothing new called** if there's none. Corrections don't
  count, and nor do the answers about a case that was passed over. On another date you can still
  switch or reopen a room, change its recess or mark a case Heard, but that isn't seeing it.
- In an unwatched room, other firms' cases are forecast as if the clock had stopped when it was last
  seen, so they may be expected in the past. If it was never seen, it runs from its listed times.
  It still calls nothing before its last ending on record. The firm's cases are never expected
  before now, the firm's hearing isn't over until you end it, and the cases behind them wait.
  Clashes, handoffs and the timeline follow that forecast.
- Its card says when it was last seen, and guesses which case it has reached. That's the last one
  that the forecast has it calling by now.
- On the day itself, **Needs you** says "Look in on Sala 1" if that room is unwatched, hasn't been
  seen for at least 20 minutes, and expects a pending case of the firm's within 15. That's in plain
  sight, after the other alerts there, and the heading counts them last, as "· 1 to look in on".
- The switch lasts through a reload, a new date and New day. New day forgets when rooms were seen,
  and so does a new date before the day has begun. A day that was saved before there were switches
  opens with every room watched.
- When the practice day's rooms run, their taps count as seeing them, and the switches make no
  difference to what they do.

### Catching up

In a room's list, each waiting case has **On now**. One Undo takes back all that it does.

- It closes another firm's hearing that's under way there, and other firms' waiting cases that are
  ahead of this one on the list. Then it calls this case, as Begin would. Skipped and later cases
  stay as they are.
- It's refused while a hearing of the firm's is under way there, and on any other date.
- The closed cases share the time until now equally, and the pace learns from them. That time starts
  at the call of the hearing under way. Failing that, it starts at the latest of the room's last
  ending, its recess's end and the first closed case's listed time, but never after now. A recess
  that you end early ends at that minute.
- If the called case is another firm's, it's taken to be half over, and gets half a share. The
  firm's begins now, as does any case when nothing was closed. Each boundary is rounded down to a
  minute.

A waiting case of the firm's that's ahead is *passed over*. It takes no share, stays pending, keeps
its lawyer, and is forecast as if it had just been skipped.

- It may have been called with nobody there. So the report marks it, and **Needs you** warns of it
  in plain sight, just after barred lawyers, besides any other alert that it has. That lasts until
  it's called or skipped, or you answer, on the warning or on the case's sheet.
- **It was skipped** leaves an ordinary skipped case, in the same place in its room's order.
- **It was heard** takes an outcome, times and attendance, and is refused as a correction is. The
  attendance starts at Nobody. An ordinary skipped case doesn't offer it.
- Both answers work while the room is busy, and on a later date.

### Closing a room

A room's list has **Close for the day**. It finishes another firm's hearing that's under way there,
at this minute, marks other firms' waiting cases as Heard, and ends any recess.

- The room's card leaves the board, and it puts nothing in **Needs you**. The timeline and the
  report keep what was heard there, and that can still be corrected.
- **It's refused while a case of the firm's is unfinished there,** whether that's waiting, skipped,
  passed over or under way, since such a case needs an outcome and may need a warning. It's also
  refused on any other date.
- **Another firm's skipped case stays skipped,** since a skipped case stays pending until it's
  called. The room closes all the same. When the practice day's rooms run, they still hear it.
- A line under the cards names the closed rooms in their usual order, each with **Reopen**, which
  works on any date. The card comes back in its place, with its switch as it was, and cleared cases
  stay cleared.
- **Listing a case of the firm's in a closed room reopens it,** whether it's pasted, added or
  corrected, and a paste's preview says so. That isn't seeing the room. Another firm's case waits
  there, and leaves it closed.
- One Undo takes back a closing or a reopening, with all that it did.
- A room stays closed through a reload. New day opens every room, and so does a new date before the
  day has begun. A day that was saved before rooms could be closed opens with every room open.

### Pasting another list

- A row that the day already has is left out. So is one with a known case number, with a note, even
  if it's for another client.
- The other rows are paired, one to one, with cases that were on the day before this paste and that
  no row has matched. A pair has the same room and time, and of several the first is taken.
- A row of the firm's pairs with another firm's waiting case. It takes that case's place, and gets
  its lawyer as any new case would. A row with no client pairs with a case of the firm's, and is
  left out.
- The preview names each pair. It also says when a row gives a different lawyer for a known case, or
  a different floor for a known room. Neither is applied, and cases are moved or removed by hand.
- Pasting the same list twice in a row changes nothing the second time.

### Bars

- A bar covers any client whose name has the bar's words, whole, together and in order. Case,
  accents, punctuation and the bar's final "S.A." or "Ltda." don't count. So "Aurora Ltda." covers
  "Banco Aurora" and "AURORA LTDA - ME", but not "Auroral Seguros".
- It also covers a whole name that has just its letters and digits, however they're spaced, and with
  or without "S.A." or "Ltda.". So "Banco Aurora" covers "BancoAurora".
- In Setup, Enter keeps a typed bar that covers a client on the list, and completes half a word to
  a client's name.
- **Abbreviations are missed.** "Banco Aurora" doesn't cover "Bco. Aurora", so enter that as a bar
  too.
- A bar can cover an unrelated company. "Sera S.A." covers "Serasa", and a bar's final "Sá" is read
  as "S.A.". Setup shows, under each lawyer, which of the day's clients their bars cover, and points
  out a bar that covers none.
- A new bar uncovers the lawyer's pending cases for that client. If they're in one of its hearings
  they stay, and while it lasts **Needs you** warns of that first, and offers no handoff.
- Any ended case whose lawyer is barred from its client has the task "Review the attendance of a
  barred lawyer".

### Correcting a case

A call puts a free lawyer on record even if they can't have got there yet, and a hearing that's left
open overnight ends at 23:59. So the sheet of an ended case of the firm's has **Correct its times or
attendance**, for when it began and ended, who attended and when they arrived.

- A lawyer who is newly named, or wasn't late, is there from its start unless you give an arrival.
  One who was late keeps their arrival until you change it or empty it.
- It's no handoff. It works on a later date, and may name a lawyer who has left or is now in another
  hearing.
- It's refused if its times are out of order or still to come, if it newly names a barred lawyer, or
  if it puts a lawyer in two hearings at once. Leaving one and joining another in the same minute is
  fine, and so is overlapping another case in the room.
- The report, the tasks, the room's pace and where lawyers set off from all follow it. One Undo
  takes it back.

### Changing the date

A real day's date is under Setup, and can be set before or after its list is prepared.

- **While no case has been called or skipped,** changing the date leaves the day as if its lawyers
  had been given their cases before it began. No break, "Has left for the day" or recess carries
  over, and no room is closed or has been seen. The list, who has each case, who has read each file,
  the bars, the rooms, their switches and the timings stay. So a case that became uncovered when its
  lawyer left is still uncovered.
- **Once a case has been called or skipped,** changing the date changes only the date. Marking
  another firm's case as **Heard** doesn't count, since that can be done on any date.
- One Undo takes back a change of date, with all that it did. A date that's typed is one change,
  until you press Enter or leave the field.
- A handoff that's made on the day counts walking and reading from when it was made.

## The rules that it keeps

These are proved, for every call that returns. The claims are in site/src/rules. Each rule says
where its proof stops.

### The day's record

- **A lawyer in a hearing is never reassigned.** No change takes them out of it or gives them
  another unfinished case, no handoff is proposed to them, and nobody is in two hearings that are
  both under way.
- **Nobody is proposed for, or given, a client whom their bars cover.** No pending case is left with
  a barred lawyer either. A bar lasts until it's edited or its lawyer is removed, and carries over
  to a new day. It covers a client of exactly its name. Which other names it covers is only tested.
- **A skipped case stays pending** until its room calls it. One that was passed over stays so until
  it's called, skipped or answered.
- **A lawyer who is free stays with their case when it's called,** and is on record from its start.
  If they're in another room or away, it begins uncovered. On its day, any pending case can be
  called if its room is free.
- **Ending a case records the outcome that was given, from its call until now,** with whoever was in
  it. It never ends before it began. Afterward its times, attendance and outcome change only when
  that case is corrected. That each button gives the right case, outcome and time is only tested.
- **A correction of times or attendance records what was given, and changes no other case,** so
  never an unfinished one. It's refused just as "Correcting a case" says, and then changes nothing.
  What the form fills in, such as an arrival at the start, and the reasons that it shows are only
  tested.
- **On now never ends a case of the firm's,** and passes over each waiting one that's ahead, with
  its lawyer. It closes, calls and leaves alone just the cases that "Catching up" says, and the
  firm's begins now. It's refused just when the case isn't waiting or a hearing of the firm's is
  under way there, and then changes nothing. How the closed cases share the time is only tested,
  against a plain version. The refusal on another date is only tested too.
- **An answer about a case that was passed over records what was given,** and changes no other case
  and no room. It's refused for any other case, and **It was heard** also just when a correction's
  times and attendance would be. What its form fills in is only tested.
- **A room's switch changes no case,** and nor does **Still on** or **Nothing new called**. Each tap
  that sees a room sees that one alone, and no correction, answer or handoff sees any. That a tap on
  another date isn't seeing, and what New day keeps of the switches, are only tested.
- **Closing or reopening a room changes no other room or its list,** no case of the firm's, no ended
  case and no skipped one. Closing finishes the hearing that's under way, clears the waiting cases
  and ends the recess. It's refused just when a case of the firm's is unfinished there, and then
  changes nothing. Reopening changes no case, and neither moves the switch. The refusal on another
  date is only tested.
- **A closed room never has an unfinished case of the firm's.** No other change closes a room, and
  only Reopen, listing such a case there, a new date or New day opens one. New day opens them all.
  The note in a paste's preview is only tested.
- **Nothing that was entered changes as a side effect.** A case leaves the list or moves, a lawyer
  leaves the team or gains a case, and a note, an absence, a room's switch or who has read a file
  changes, only through the edit that's for that, or for absences a new date. That the page calls
  the right edit is only tested, and so is that editing a room's name or floor leaves the rest of it
  alone.
- **A paste removes no case, and changes only another firm's waiting one.** Which rows are paired,
  and that a second paste of one list changes nothing, are only tested.
- **A new date holds nobody up,** if no case has been called or skipped: every case was handed over
  before the day began, nobody is away, no room is closed, in recess or has been seen, and the list,
  the team, the rooms and the timings are otherwise the same. If one has, only the date changes.
  That the Date field does this, and that the board and report are the same with the date set first
  or last, are only tested.

Undo, Redo, Start over and New day put a whole other day in place, so the rules about what a change
may do don't cover them. A saved day is checked as it's loaded, and isn't shown if it breaks the
rules, as by giving a pending case to a barred lawyer. If that bar isn't exactly the client's name,
an earlier version may have missed it, so the day is shown with that case uncovered.

### Warnings and handoffs

All of these go by the forecast. Walking, reading and setting off are as "How it decides" gives
them. For the proofs, those are written out again in punctuality.stet, which calls none of the code
that works them out.

- **The forecast is one that could happen.** No pending case is expected before its listed time, in
  a recess, or at the same time as another in its room. None is expected in the past, apart from
  another firm's in an unwatched room, and that not before the room was last seen. The pace, the
  order of a room's cases and the exact minutes are only tested, against a plain version.
- **Not watching a room never makes a pending case there expected later** than if it were watched.
  The card's guess is only tested.
- **Every case that was passed over is among the warnings,** whatever other alert it has, and no
  other case is. That each has a card in plain sight, just after barred lawyers, is only tested.
- **A room has a reminder just when** it's unwatched, unseen for 20 minutes and expects a pending
  case of the firm's within 15. That it's shown only on the day itself, and last, and its count in
  the heading are only tested.
- **A closed room has no alert, warning or reminder.** That its card goes is only tested.
- **Every unfinished case of the firm's has exactly one lawyer, or else is among the uncovered
  alerts.** Those are all in the list that's in plain sight, ahead of the clashes. Only a clash
  that's more than 90 minutes off is folded away. The view loops over that list, and that it draws a
  card for each alert is only tested, since no claim can say what a view draws.
- **A hearing with a barred lawyer in it has a warning,** at the head of that list, and no other
  case has that warning. No handoff of that case is proposed. What its card shows is only tested.
- **Every clash is found.** A lawyer has time to walk to, and read for, all of their pending cases
  that have no alert. A clash is raised only when they'd be late, coming from their last hearing or
  from the last case before it that they can make.
- **A proposed handoff leaves time to walk and read** before the forecast call, fits round every
  pending case that the lawyer holds, and won't be refused if it's made on the board as it stands.
  No case is proposed twice, and any two handoffs to one lawyer fit round each other, whether
  they're direct or steps of relays. That making a direct handoff clears its alert and raises no
  other is only tested.
- **An alert has a direct handoff if anyone could take the case** alongside the other direct ones.
  Who is preferred is only tested.
- **Choosing by hand,** another lawyer is marked as fitting just when they'd be on time for the
  pending case and it collides with none of their own. They're ruled out just when the handoff would
  be refused. The reasons that are shown are only tested.

Where nobody has a gap, the page looks for a *relay*, which first hands off the case that's in the
way. Each step is proved to keep the rules above when its turn comes. That a relay clears its alert
and raises no other is checked on every call, and it's proved that none is offered without passing.
That's true of each relay by itself: two may free one lawyer for cases that collide, and then making
one withdraws the other. That a relay is found is only tested.

### The report

- **It has a row for each of the firm's cases, once,** whose attendance, times, outcome and amount
  are the record's, and which says if it's passed over. Its counts of cases, of those heard and
  attended, of each outcome and of each lawyer's hearings are the record's too. How a time is
  spelled, the other words, the sum of the amounts, the count of tasks and the CSV are only tested.
- **Every case has a follow-up task.** One that nobody attended has a task to check for a default,
  and an ended one has a task to review its attendance just when its lawyer is barred from it.

### Panics

- **Working out the forecast, the alerts and the advice never panics, and always ends,** for any day
  and any minute.
- **No lookup, index, sum or division in the page's own code can fail,** in its views and handlers
  too, apart from the counter of ids reaching 2^63. app.stet requires that of any code that's added.
- Four calls of `panic` remain. Two check the practice day's fixed data, which every test that opens
  the page runs. One, in `read_line`, checks that a list has seven kinds of column, which every test
  that pastes a row runs. The fourth needs over 90 million settlements in one day.
- That Stet's own parts don't panic, such as the data table, dialogs, toasts and undo, isn't proved,
  so the page can't have `must not panic`. Random clicking and typing test it. No proof covers
  running out of memory.

Everything else is only tested: reading a pasted list, saving, Undo, the timeline, and all that the
page shows. That a real day outlasts a browser that's killed has only been tried by hand.

## How it decides

- A lawyer in a hearing gets no other case until it ends, not even one that's hours away. Their
  later cases can still be handed to others. So a clash sometimes has no proposal until someone
  comes out.
- A skipped case is forecast at the end of its room's list, and can be called at any time. Those
  that were skipped in the same minute keep their listed order.
- A room's pace is the mean of its last five hearings, with the usual length as one more sample. The
  pause between cases is learned in the same way. A hearing counts for at most three usual lengths,
  and a pause for at most ten minutes. Where hearings overlap, a pause begins when the last of them
  ends. No case is expected before its listed time.
- A lawyer sets off from their last hearing, or from the entrance on floor 0 if they've had none or
  have been on a break since. Of two hearings that ended in the same minute, the last is the one
  that was called later.
- A walk takes the minutes to change rooms, plus the extra for each floor, and nothing within a
  room. The lawyer on the pasted list is taken to know the file. Anyone else needs the reading time,
  unless it's ticked off.
- The soonest case gets the first pick, and goes to a lawyer with three minutes to spare, then to
  one who knows the file, and then to the one with the fewest cases. The search can miss a solution
  that needs a longer chain of handoffs. By hand, you may choose a lawyer who would be late.
- A case that's called while its lawyer is in another room or away begins uncovered.
- A day that isn't today can be planned and reported on, but its cases can't be called or skipped,
  its rooms can't be closed, and **Still on** and **Nothing new called** are refused.
- The follow-up tasks are reminders. They don't work out legal deadlines.

## The code

site/src/rules has the plain functions and their claims: start with day.stet, promises.stet,
punctuality.stet and plan.stet. board.stet has the page's state, taps.stet and edits.stet change it,
and site/src/views draws it. A proof takes each read of the page's state for a new value, so a view
reads the day into a local before it looks an id up.

The page uses Stet's look, data table, dialogs, tabs, menus, toasts, tooltips, MultiSelect, file
button, icons and undo. It leaves out extra/sortable, since a case's place on the timeline comes
from the forecast and can't be dragged, and avatar, since a lawyer's color has to match their lane
and stay clear of the warnings' red and amber.
