# Hearing Day Corridor Board

A board for the coordinator of a law firm that has a day of short hearings in one building. Tap each
room's cases as they begin, settle, finish or are skipped. The page learns each room's pace,
estimates when the firm's cases will be called, and proposes handoffs that leave time to walk and
read the file. The day ends with a report of attendance, outcomes and follow-up tasks.

It has no server, and saves its data only in the browser. It's written in Stet, whose pages are
experimental, and it has been tried only in Chromium.

    stet run --watch    # serves it at http://127.0.0.1:8080, with Node 22.15 or later
    stet test
    stet prove
    stet release        # writes the site to site/dist

## Limits

- **A file can count as read before it's ticked off.** A lawyer is taken to have been walking and
  reading since they were handed a case. So a relay can free one three minutes before a case that
  needs twelve, and the clash goes.
- **Two rival relays are both shown,** if they free one lawyer for cases that collide, so two alerts
  can look solvable when only one is.
- **Only five wordings mean that a pasted case has no lawyer.** They're under "Using it". Any other,
  such as "Estagiário" or "N/A", is taken for a name, and the preview says that it joins the team.

## Using it

It opens on a made-up practice day of forty cases and five lawyers. Tap the rooms yourself, or **Let
the rooms run** and deal with the clashes. **Use my own day** switches to the real clock.

- **Board.** Each room's card has the buttons for what it's doing now, and a switch for whether
  you're watching it. Its list button is for cases called out of order, catching up, recesses and
  closing the room. **Needs you** has the clashes and uncovered cases, with a handoff to accept
  where there is one. Click a case to choose its lawyer yourself, and a lawyer's name on the
  timeline to record a break. Undo takes back a wrong tap.
- **On a phone,** the cards of Needs you are in a row that starts at its first card. Once you swipe
  it, it stays where you left it until another card becomes the first, and then goes back to its
  start. A new kind of warning for the same case counts as another card.
- **Report.** Tick off the follow-ups, print the report or download it as CSV. Click a case to enter
  a settlement's amount or a note, or to correct its outcome, times or attendance.
- **Setup.** Paste the court's list from a spreadsheet, and set the lawyers' bars, the rooms' floors
  and the minutes for walking and reading. The columns are room, time, client, claimant, number,
  lawyer and floor. A row with no client is another firm's case, and a cell with just a dash is
  empty. A lawyer is known by their whole name, or by a first name that nobody shares. If a name only
  resembles someone's, as "Dra. Ana" does, its case is left uncovered and the preview says so. Any
  other name joins the team.
- **A pasted lawyer's cell is empty** if it has no letter or digit, as with "?", or is just "A
  definir", "A confirmar", "A designar", "Sem advogado" or "TBD". Case, accents, spacing and
  punctuation don't count. Nobody who is already on the team is removed.
- **Two names are different rooms if their digits are grouped differently,** whether they're pasted,
  added or renamed. Otherwise case, accents, spacing and punctuation don't count. So "sala 1-11" is
  Sala 1.11, and Sala 11.1 and Sala 111 are two others. A saved day keeps the rooms that it has.

### Rooms that you can't watch

A watched room that isn't tapped is taken to be standing still. Turn its switch to **Not watching**,
and it's taken to be getting on with its list.

- A room is *seen* when you switch, close or reopen it, change its recess, call, skip, end or mark
  Heard one of its cases, or press **Still on 09:00** on its card. That button has the listed time
  of the hearing under way, and says **Nothing new called** if there's none. Corrections don't
  count, and nor do the answers about a case that was passed over. On another date you can still
  switch or reopen a room, change its recess or mark a case Heard, but that isn't seeing it.
- In an unwatched room, other firms' cases are forecast as if the clock had stopped when it was last
  seen, so they may be expected in the past. If it was never seen, it runs from its listed times.
  It still calls nothing before its last ending on record. The firm's cases are never expected
  before now, the firm's hearing isn't over until you end it, and the cases behind them wait.
  Clashes, handoffs and the timeline follow that forecast.
- Its card says when it was last seen, and guesses which case it has reached. That's the last one
  that the forecast has it calling by now.
- On the day itself, **Needs you** says "Look in on Sala 1" if that room is unwatched, hasn't been
  seen for at least 20 minutes, and expects a pending case of the firm's within 15. That's in plain
  sight, after the other alerts there, and the heading counts them last, as "· 1 to look in on".
- The switch lasts through a reload, a new date and New day. New day forgets when rooms were seen,
  and so does a new date before the day has begun. A day that was saved before there were switches
  opens with every room watched.
- When the practice day's rooms run, their taps count as seeing them, and the switches make no
  difference to what they do.

### Catching up

In a room's list, each waiting case has **On now**. One Undo takes back all that it does.

- It closes another firm's hearing that's under way there, and other firms' waiting cases that are
  ahead of this one on the list. Then it calls this case, as Begin would. Skipped and later cases
  stay as they are.
- It's refused while a hearing of the firm's is under way there, and on any other date.
- The closed cases share the time until now equally, and the pace learns from them. That time starts
  at the call of the hearing under way. Failing that, it starts at the latest of the room's last
  ending, its recess's end and the first closed case's listed time, but never after now. A recess
  that you end early ends at that minute.
- If the called case is another firm's, it's taken to be half over, and gets half a share. The
  firm's begins now, as does any case when nothing was closed. Each boundary is rounded down to a
  minute.

A waiting case of the firm's that's ahead is *passed over*. It takes no share, stays pending, keeps
its lawyer, and is forecast as if it had just been skipped.

- It may have been called with nobody there. So the report marks it, and **Needs you** warns of it
  in plain sight, just after barred lawyers, besides any other alert that it has. That lasts until
  it's called or skipped, or you answer, on the warning or on the case's sheet.
- **It was skipped** leaves an ordinary skipped case, in the same place in its room's order.
- **It was heard** takes an outcome, times and attendance, and is refused as a correction is. The
  attendance starts at Nobody. An ordinary skipped case doesn't offer it.
- Both answers work while the room is busy, and on a later date.

### Closing a room

A room's list has **Close for the day**. It finishes another firm's hearing that's under way there,
at this minute, marks other firms' waiting cases as Heard, and ends any recess.

- The room's card leaves the board, and it puts nothing in **Needs you**. The timeline and the
  report keep what was heard there, and that can still be corrected.
- **It's refused while a case of the firm's is unfinished there,** whether that's waiting, skipped,
  passed over or under way, since such a case needs an outcome and may need a warning. It's also
  refused on any other date.
- **Another firm's skipped case stays skipped,** since a skipped case stays pending until it's
  called. The room closes all the same. When the practice day's rooms run, they still hear it.
- A line under the cards names the closed rooms in their usual order, each with **Reopen**, which
  works on any date. The card comes back in its place, with its switch as it was, and cleared cases
  stay cleared.
- **Listing a case of the firm's in a closed room reopens it,** whether it's pasted, added or
  corrected, and a paste's preview says so. That isn't seeing the room. Another firm's case waits
  there, and leaves it closed.
- One Undo takes back a closing or a reopening, with all that it did.
- A room stays closed through a reload. New day opens every room, and so does a new date before the
  day has begun. A day that was saved before rooms could be closed opens with every room open.

### Pasting another list

- A row that the day already has is left out. So is one with a known case number, with a note, even
  if it's for another client.
- The other rows are paired, one to one, with cases that were on the day before this paste and that
  no row has matched. A pair has the same room and time, and of several the first is taken.
- A row of the firm's pairs with another firm's waiting case. It takes that case's place, and gets
  its lawyer as any new case would. A row with no client pairs with a case of the firm's, and is
  left out.
- The preview names each pair. It also says when a row gives a different lawyer for a known case, or
  a different floor for a known room. Neither is applied, and cases are moved or removed by hand.
- Pasting the same list twice in a row changes nothing the second time.

### Bars

- A bar covers any client whose name has the bar's words, whole, together and in order. Case,
  accents, punctuation and the bar's final "S.A." or "Ltda." don't count. So "Aurora Ltda." covers
  "Banco Aurora" and "AURORA LTDA - ME", but not "Auroral Seguros".
- It also covers a whole name that has just its letters and digits, however they're spaced, and with
  or without "S.A." or "Ltda.". So "Banco Aurora" covers "BancoAurora".
- In Setup, Enter saves a bar as you typed it, as leaving the field does, and completes nothing. A
  suggestion is taken only when you pick it, by a click or with the arrow keys and Enter.
- A comma or a semicolon separates bars. So pick a name that has a comma, or put it in double
  quotes. The quotes are kept, and count for nothing. Editing a picked name splits it at its commas.
- **Abbreviations are missed.** "Banco Aurora" doesn't cover "Bco. Aurora", so enter that as a bar
  too.
- A bar can cover an unrelated company. "Sera S.A." covers "Serasa", and a bar's final "Sá" is read
  as "S.A.". Setup shows, under each lawyer, which of the day's clients their bars cover, and points
  out a bar that covers none.
- A new bar uncovers the lawyer's pending cases for that client. If they're in one of its hearings
  they stay, and while it lasts **Needs you** warns of that first, and offers no handoff.
- Any ended case whose lawyer is barred from its client has the task "Review the attendance of a
  barred lawyer".

### Correcting a case

A call puts a free lawyer on record even if they can't have got there yet, and a hearing that's left
open overnight ends at 23:59. So the sheet of an ended case of the firm's has **Correct its times or
attendance**, for when it began and ended, who attended and when they arrived.

- A lawyer who is newly named, or wasn't late, is there from its start unless you give an arrival.
  One who was late keeps their arrival until you change it or empty it.
- It's no handoff. It works on a later date, and may name a lawyer who has left or is now in another
  hearing.
- It's refused if its times are out of order or still to come, if it newly names a barred lawyer, or
  if it puts a lawyer in two hearings at once. Leaving one and joining another in the same minute is
  fine, and so is overlapping another case in the room.
- The report, the tasks, the room's pace and where lawyers set off from all follow it. One Undo
  takes it back.

### Changing the date

A real day's date is under Setup, and can be set before or after its list is prepared.

- **While no case has been called or skipped,** changing the date leaves the day as if its lawyers
  had been given their cases before it began. No break, "Has left for the day" or recess carries
  over, and no room is closed or has been seen. The list, who has each case, who has read each file,
  the bars, the rooms, their switches and the timings stay. So a case that became uncovered when its
  lawyer left is still uncovered.
- **Once a case has been called or skipped,** changing the date changes only the date. Marking
  another firm's case as **Heard** doesn't count, since that can be done on any date.
- One Undo takes back a change of date, with all that it did. A date that's typed is one change,
  until you press Enter or leave the field.
- A handoff that's made on the day counts walking and reading from when it was made.

### A day that's over

Once a day's date has passed, nothing that's forecast is shown: no delay, pace, expected time,
guess, clash or proposed handoff. Today, a day to come and the practice day are forecast.

- The warnings for uncovered, barred and passed-over cases stay. Each gives its case's listed time,
  and those of one kind are in that order. The heading of **Needs you** has no count of clashes.
- A room's card gives the listed time of the firm's next case, and a waiting case is "Not called".
- The timeline shows the whole day, with just the hearings that were called. One that was left open
  runs until 23:59, there and on its room's card, since that's what ending it would record.
- You can still choose a lawyer on a case's sheet, where nobody is marked as fitting or late.
- The record and the report are unchanged.

## The rules that it keeps

These rules are proved, apart from what's marked as only tested. The claims are in site/src/rules.
Three gaps apply to all of them:

- **The proofs cover the rules, and not the page round them.** What the page shows is only tested,
  and so is that each button and form passes on the right case, time and text. So are saving, the
  reading of a pasted list, and what a tap does on a day that isn't today.
- **They go by what's on record.** If Setup or a paste saves the wrong bar, lawyer or room, the
  rules hold for the wrong one. That a bar is saved as it was typed or picked is only tested, as are
  which cells name no lawyer and which names are one room. REVIEWS.md has a case where a shared
  first name still goes to the wrong lawyer.
- **Undo, Redo, Start over and New day put a whole other day in place,** so the rules about what a
  change may do don't cover them. Undo and Redo are only tested.

### Lawyers and bars

- **A lawyer in a hearing is never reassigned.** They stay in it until it ends, and meanwhile aren't
  given or proposed for another unfinished case. Nobody is in two hearings that are both under way.
- **Nobody is proposed for, or given, a client whom their saved bars cover,** or keeps a pending
  case for one. A bar covers a client of exactly its name. Which other names it covers is only
  tested.
- **A bar lasts until it's edited or its lawyer is removed,** and carries over to a new day.
- **A free lawyer stays with their case when it's called,** and is on record from its start, even if
  they can't have got there yet. If they're in another room or away, it begins uncovered.

### The day's record

- **A skipped case stays pending** until its room calls it. Any pending case can be called if its
  room is free.
- **Ending a case records the given outcome, from its call until now,** with whoever was in it. It
  never ends before it began, and only a correction changes that record.
- **A correction records what was given, and changes no other case.** It's refused just when
  "Correcting a case" says, and then changes nothing.
- **On now never ends a case of the firm's.** It closes, calls and passes over just the cases that
  "Catching up" says. It's refused just when the case isn't waiting or a hearing of the firm's is
  under way there, and then changes nothing. How the closed cases share the time is only tested.
- **A case that was passed over stays so until it's called, skipped or answered.** An answer records
  what was given, and changes no other case and no room. **It was heard** is refused just when a
  correction with those times and that attendance would be.
- **A new date holds nobody up,** if no case has been called or skipped. It clears just what
  "Changing the date" says. Once a case has been called or skipped, only the date changes.
- **A paste removes no case, and changes only another firm's waiting one.** Which rows it adds or
  pairs, with what room and lawyer, is only tested. So is that a second paste changes nothing.
- **Other edits leave these alone:** the list, the team, notes, absences, the rooms' switches and who
  has read a file. Each changes only through the edit that's for it, and so does a lawyer's gaining
  a case. There are three gaps:
  - A note, and who has read the file, belong to a row of the list. They stay when a correction or a
    paste puts another case in that row.
  - It isn't proved of every edit that a pending case keeps its lawyer. One that loses its lawyer
    does get a warning.
  - That editing a room's name or floor leaves the rest of the room alone is only tested.

### Rooms

- **A room's switch changes no case,** and nor does **Still on** or **Nothing new called**. That New
  day keeps the switches is only tested.
- **A tap that counts as seeing a room counts for that room alone.** A correction, an answer or a
  handoff counts for none.
- **Closing a room finishes its hearing, clears its waiting cases and ends its recess.** It's
  refused just when a case of the firm's is unfinished there, and then changes nothing.
- **Closing or reopening changes no other room or its list,** no switch, and no case that's the
  firm's, ended or skipped. Reopening changes no case at all.
- **A closed room has no unfinished case of the firm's, and no alert, warning or reminder.** Only
  **Close for the day** closes a room. Only Reopen, listing a case of the firm's there, a new date or
  New day opens one, and New day opens them all.

### Warnings and handoffs

These go by the forecast, and by the times for walking and reading under "How it decides". A lawyer
is taken to start walking and reading as soon as they're free and have been handed the case. The
warnings for uncovered, barred and passed-over cases hold on any date. The rules for clashes,
proposals and who fits are for a day that isn't over, and reminders show only on the day itself.

- **A day that's over has no clash and no proposed handoff,** and nobody is marked as fitting or
  late. Telling that its date has passed is only tested, and so is that it shows no delay, expected
  time or guess.
- **Every unfinished case of the firm's has exactly one lawyer, or else an uncovered alert.** Those
  alerts come before the clashes. Only a clash that's more than 90 minutes off is folded away.
- **A hearing with a barred lawyer in it has a warning,** ahead of all the others, and no handoff is
  proposed for it. No other case has that warning.
- **Every case that was passed over has a warning of that,** whatever other alert it has. No other
  case does.
- **A room has a reminder just when** it's unwatched, hasn't been seen for 20 minutes, and expects a
  pending case of the firm's within 15.
- **The forecast is one that could happen.** No pending case is expected before its listed time, in
  a recess, or at the same time as another in its room. None is expected in the past, except that
  another firm's in an unwatched room may go back to when the room was last seen. The pace, the
  order of a room's cases and the exact minutes are only tested.
- **Not watching a room never makes a pending case there expected later** than if it were watched.
- **Every clash is found.** A lawyer has time to walk to, and read for, all of their pending cases
  that have no alert. A clash is raised only when they'd be late, coming from their last hearing or
  from the last earlier case that they can make.
- **A proposed handoff leaves time to walk and read,** fits round the lawyer's pending cases, and
  won't be refused on the board as it stands. No case is proposed twice, and any two handoffs to one
  lawyer fit round each other. That making one clears its alert and raises no other is only tested.
- **A pending case with an alert gets a handoff if a lawyer could take it on time,** besides their
  own cases and the other direct handoffs. Who is preferred is only tested. A hearing that has begun
  uncovered gets no proposal, even if someone is free, so send a lawyer by hand.
- **When you choose by hand,** a lawyer is marked as fitting just when they could be proposed: they'd
  be on time, and the case collides with none of their own. They're ruled out just when the handoff
  would be refused.

Where nobody has a gap for a direct handoff, the page looks for a *relay*, which first hands off the
case that's in the way. Each step is proved to keep the rules above when its turn comes. Before a
relay is offered, the page checks that it clears its alert and raises no other. That holds for each
relay by itself, so making one may withdraw another. That a relay is found is only tested.

### The report

- **It has one row for each of the firm's cases,** whose attendance, times, outcome and amount are
  the record's, and which says if the case is passed over. The counts of cases, of those heard and
  attended, of each outcome and of each lawyer's hearings are the record's too. The other columns,
  the spelling of times, the sum of the amounts, the count of tasks and the CSV are only tested.
- **Every case has a follow-up task.** One that ended with nobody on record has a task to check for
  a default. An ended one has a task to review its attendance just when its lawyer is barred from it.

### Saved days

A saved day is checked as it's loaded, and isn't shown if it breaks the rules, as by giving a pending
case to a barred lawyer. If that bar isn't exactly the client's name, an earlier version may have
missed it, so the day is shown with that case uncovered. All of that is only tested. That a real day
outlasts a browser that's killed has only been tried by hand.

### Panics

- **Working out the forecast, the alerts and the advice never panics, and always ends,** for any day
  and any minute.
- **No lookup, index, sum or division in the page's own code can fail,** in its views and handlers
  too, apart from the counter of ids reaching 2^63. app.stet requires that of any code that's added.
- Four calls of `panic` remain. Two check the practice day's fixed data, and one checks that a list
  has seven kinds of column. The tests run all three. The fourth needs over 90 million settlements
  in one day.
- It isn't proved that Stet's own parts, such as the data table, dialogs, toasts and undo, don't
  panic. Random clicking and typing test that. No proof covers running out of memory.

## How it decides

- A lawyer in a hearing gets no other case until it ends, not even one that's hours away. Their
  later cases can still be handed to others. So a clash sometimes has no proposal until someone
  comes out.
- A skipped case is forecast at the end of its room's list, and can be called at any time. Those
  that were skipped in the same minute keep their listed order.
- A room's pace is the mean of its last five hearings, with the usual length as one more sample. The
  pause between cases is learned in the same way. A hearing counts for at most three usual lengths,
  and a pause for at most ten minutes. Where hearings overlap, a pause begins when the last of them
  ends. No case is expected before its listed time.
- A lawyer sets off from their last hearing, or from the entrance on floor 0 if they've had none or
  have been on a break since. Of two hearings that ended in the same minute, the last is the one
  that was called later.
- A walk takes the minutes to change rooms, plus the extra for each floor, and nothing within a
  room. The lawyer on the pasted list is taken to know the file. Anyone else needs the reading time,
  unless it's ticked off.
- The soonest case gets the first pick, and goes to a lawyer with three minutes to spare, then to
  one who knows the file, and then to the one with the fewest cases. The search can miss a solution
  that needs a longer chain of handoffs. By hand, you may choose a lawyer who would be late.
- A case that's called while its lawyer is in another room or away begins uncovered.
- A day that isn't today can be planned and reported on, but its cases can't be called or skipped,
  its rooms can't be closed, and **Still on** and **Nothing new called** are refused.
- The follow-up tasks are reminders. They don't work out legal deadlines.

## The code

site/src/rules has the plain functions and their claims: start with day.stet, promises.stet,
punctuality.stet and plan.stet. board.stet has the page's state, taps.stet and edits.stet change it,
and site/src/views draws it. A proof takes each read of the page's state for a new value, so a view
reads the day into a local before it looks an id up. For the proofs, punctuality.stet writes out
walking, reading and setting off again, and calls none of the code that works them out.

The page uses Stet's look, data table, dialogs, tabs, menus, toasts, tooltips, MultiSelect, file
button, icons and undo. It leaves out extra/sortable, since a case's place on the timeline comes
from the forecast and can't be dragged, and avatar, since a lawyer's color has to match their lane
and stay clear of the warnings' red and amber.
