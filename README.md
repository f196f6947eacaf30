# Hearing Day Corridor Board

This page is for the coordinator of a law firm that has a day of short hearings in one building,
such as forty cases for five lawyers. Courtrooms drift from their lists, so a lawyer can end up
being needed in two rooms at once. You tap each room's cases as they begin, settle, finish or are
skipped. The page learns each room's pace, estimates when the firm's cases will be called, and
proposes handoffs that leave time to walk and read the file. The day ends with a report of
attendance, outcomes and follow-up tasks.

It has no server, and saves its data only in the browser. It's written in Stet, whose pages are
experimental, and it has been tried only in Chromium.

## Starting it

    stet run --watch    # serves it at http://127.0.0.1:8080, with Node 22.15 or later
    stet test
    stet prove
    stet release        # writes the site to site/dist

It opens on a made-up practice day of forty cases and five lawyers. You can tap its rooms yourself,
or press **Let the rooms run** and deal with the clashes.

### An example

The practice day has its own clock, which moves only when you move it. So you'll get the times
below whatever the hour.

1. Press **Start over**, and then **Skip to the end**. The forty cases are out of the way, and the
   clock says 14:48.
2. Open **Setup**, press **Paste a list**, paste these rows, and press **Add to the day**. The first
   row is another firm's case, and the other two are Ana's.

       Sala 1;14:45
       Sala 1;15:00;Padaria Sol;João Lima;101;Ana
       Sala 2;15:25;Padaria Sol;Rita Nunes;102;Ana

3. Open **Board**, and press **Begin** on Sala 1's card, which comes after the six practice rooms.
   The card says "Ours at ~15:04, next up", and nothing clashes.
4. That hearing runs long. Press **+5 min** four times, then **Finished** in Sala 1, and then
   **Begin** for João's case. The room's pace is now 18 minutes, and **Needs you** has a clash:

       Clash  Sala 2 · ~15:25, in 17 min
       Rita Nunes × Padaria Sol
       Ana has Sala 1 until ~15:26, and would be 2 min late.
       Diego takes this case. Ready by 15:14: 1 min to walk, 5 min to read.

5. Press **Hand to Diego**, and the clash goes.
6. Press **+5 min** four times, then **Settled** in Sala 1, and then **Begin** in Sala 2.
7. Press **+5 min** four more times, then **Finished…** in Sala 2, and choose **No agreement**.
8. Press **See the report**, and search for "Padaria". The two rows say this:

| Case | Attendance | Outcome | Follow-up |
|-|-|-|-|
| João Lima × Padaria Sol | Ana Ribeiro, 15:08–15:28 | Settled | Send the agreement to the client. Calendar the payment date. |
| Rita Nunes × Padaria Sol | Diego Nakamura, 15:28–15:48 | No agreement | Calendar the next hearing or the judgment. |

### Running your own day

**Use my own day** switches to an empty day on the real clock, which is saved apart from the
practice day.

- In **Setup**, you paste the court's list from a spreadsheet. You also set the date, the lawyers'
  bars (the clients whom they may not represent), the rooms' floors, and the minutes for walking and
  reading.
- On the **Board**, each room's card has the buttons for what it's doing now, and a switch for
  whether you're watching it. Its list button is for cases called out of order, catching up,
  recesses and closing the room. Click a case to choose its lawyer yourself, and a lawyer's name on
  the timeline to record a break. Undo takes back a wrong tap.
- In the **Report**, you tick off the follow-ups, and print it or download it as CSV. Click a case
  to enter a settlement's amount or a note, or to correct its outcome, times or attendance.

## What is proved, and what is only tested

A proved rule holds for every day and every minute. "The rules", below, gives each one in full.

| Subject | Proved | Only tested |
|-|-|-|
| Lawyers | A lawyer in a hearing is never reassigned or in two at once, and a free one stays with their case when it's called. | That a pending case keeps its lawyer through every edit. One that loses its lawyer is proved to get a warning. |
| Bars | Nobody is proposed for or given a client whom their saved bars cover, or keeps a pending case for one. Bars last, and cover a client of exactly their name. | Which other names a bar covers, and that it's saved as it was entered. |
| The record | A skipped case stays pending until it's called, and a passed-over one stays so until it's called, skipped or answered. Endings, corrections and answers record what was given, and are refused just as the rules say. The list, the team, notes, absences, switches and who has read a file change only through their own edits. | That editing a room's name or floor leaves the rest of the room alone. |
| Rooms | What On now, closing, reopening and seeing a room change, and when they're refused. A closed room has no unfinished case of the firm's. | How On now shares out the time. |
| The forecast | It could happen, and not watching a room never makes a case later. | The pace, the order of a room's cases and the exact minutes. |
| Needs you | Each unfinished case of the firm's has one lawyer or a warning in plain sight. Every clash is found, unless the day is over. Each alert, passed-over case and reminder has its card, with the kinds in order. | The order within a kind, and the row on a phone. |
| Handoffs | A proposal leaves time to walk and read, and won't be refused. One is found if a lawyer has time. Lawyers are rightly marked when you choose by hand. | Who is preferred, that a direct handoff clears its alert and raises no other, and that a relay is found. A relay is checked for that each time. |
| Dates | A new date clears just what the rules say, and New day opens every room. A day that's over has no clash, proposal or reminder. | Telling whether a day is past, today or to come, and what a tap does then. That a past day shows no forecast, and that New day keeps the switches. |
| Pasting | It removes no case, and changes only another firm's waiting one. | Reading the text, matching rooms and lawyers, which rows are added or paired, and that a second paste changes nothing. |
| The report | Its rows have the record's attendance, times, outcome and amount. Its counts of cases are right. Every case has a task, with those for a default and a barred lawyer where due. | The other columns, the spelling of times, the sum of the amounts, the count of tasks and the CSV. |
| Saving | Nothing is proved. | Saving, loading, Undo and Redo. That a real day outlasts a killed browser has only been tried by hand. |
| Panics | The forecast, alerts and advice never panic, and always end. No lookup, index, sum or division in the page's own code can fail, short of 2^63 ids. | That Stet's own parts, such as the table, dialogs, toasts and undo, don't panic. No proof covers running out of memory. |

Three gaps apply to all of the proofs:

- They cover the rules, and not the page round them. What the page shows is only tested, and so is
  that each button and form passes on the right case, time and text.
- They go by what's on record. If Setup or a paste saves the wrong bar, lawyer or room, the rules
  hold for the wrong one.
- Undo, Redo, Start over and New day put a whole other day in place, so the rules about what a
  change may do don't cover them.

## The rules

### Lawyers

- **A lawyer in a hearing is never reassigned.** They stay in it until it ends, and meanwhile aren't
  given or proposed for another unfinished case, even one that's hours away. Their later cases can
  still be handed to others. So a clash sometimes has no proposal until someone comes out.
- Nobody is in two hearings that are both under way.
- A free lawyer stays with their case when it's called, and is on record from its start, even if
  they can't have got there yet. If they're in another room or away, it begins uncovered.

### Bars

- **Nobody is proposed for, or given, a client whom their bars cover.** A new bar uncovers the
  lawyer's pending cases for that client. If they're in one of its hearings they stay, and while it
  lasts **Needs you** warns of that, and offers no handoff.
- A bar lasts until it's edited or its lawyer is removed, and carries over to a new day.
- A bar covers any client whose name has the bar's words, whole, together and in order. Case,
  accents, punctuation and the bar's final "S.A." or "Ltda." don't count. So "Aurora Ltda." covers
  "Banco Aurora" and "AURORA LTDA - ME", but not "Auroral Seguros".
- It also covers a whole name that has just its letters and digits, however they're spaced, and with
  or without "S.A." or "Ltda.". So "Banco Aurora" covers "BancoAurora".
- Setup shows, under each lawyer, which of the day's clients their bars cover, and points out a bar
  that covers none.
- Enter saves a bar as you typed it, as leaving the field does, and completes nothing. A suggestion
  is taken only when you pick it, by a click or with the arrow keys and Enter.
- A comma or a semicolon separates bars. So pick a name that has a comma, or put it in double
  quotes. The quotes are kept, and count for nothing. Editing a picked name splits it at its commas.

### The record

- **A skipped case stays pending** until its room calls it. Any pending case can be called if its
  room is free.
- Ending a case records the given outcome, from its call until now, with whoever was in it. It never
  ends before it began, and only a correction changes that record.
- The list, the team, notes, absences, the rooms' switches and who has read a file each change only
  through the edit that's for them, and so does a lawyer's gaining a case.
- One Undo takes back all that a step did, even On now, a correction, a closing, a reopening or a
  change of date.

The sheet of an ended case of the firm's has **Correct its times or attendance**, for when it began
and ended, who attended and when they arrived.

- A correction records what was given, and changes no other case. The report, the tasks, the room's
  pace and where lawyers set off from all follow it.
- A lawyer who is newly named, or wasn't late, is there from its start unless you give an arrival.
  One who was late keeps their arrival until you change it or empty it.
- It's no handoff, so it may name a lawyer who has left or is now in another hearing.
- It's refused, and changes nothing, just when its times are out of order or still to come, it newly
  names a barred lawyer, or it puts a lawyer in two hearings at once. Leaving one and joining
  another in the same minute is fine, and so is overlapping another case in the room.

### The forecast

- A room's pace is the mean of its last five hearings, with the usual length as one more sample. The
  pause between cases is learned in the same way. A hearing counts for at most three usual lengths,
  and a pause for at most ten minutes. Where hearings overlap, a pause begins when the last of them
  ends.
- No pending case is expected before its listed time, in a recess, or at the same time as another in
  its room. None is expected in the past, except another firm's in an unwatched room.
- A skipped case is forecast at the end of its room's list. Those that were skipped in the same
  minute keep their listed order.

### Needs you

Its cards come in this order, and only a clash that's more than 90 minutes off is folded away.

1. Each hearing with a **barred** lawyer in it has a warning.
2. Each case that was **passed over** has a warning, besides any other alert that it has.
3. Each unfinished case of the firm's has exactly one lawyer, or else an **uncovered** alert.
4. A case has a **clash** just when its lawyer would be late, coming from their last hearing or from
   the last earlier case that they can make. So a lawyer has time to walk to, and read for, all of
   their pending cases that have no alert.
5. On the day itself, a room has a **reminder**, such as "Look in on Sala 1", just when it's
   unwatched, hasn't been seen for at least 20 minutes, and expects a pending case of the firm's
   within 15. The heading counts these last, as "· 1 to look in on".

On a phone, the cards are in a row that starts at its first card. Once you swipe it, it stays where
you left it until another card becomes the first, and then goes back to its start. A new kind of
warning for the same case counts as another card.

### Walking, reading and handoffs

- A lawyer sets off from their last hearing, or from the entrance on floor 0 if they've had none or
  have been on a break since. Of two hearings that ended in the same minute, the last is the one
  that was called later.
- A walk takes the minutes to change rooms, plus the extra for each floor, and nothing within a
  room. The lawyer on the pasted list is taken to know the file. Anyone else needs the reading time,
  unless it's ticked off. Both start as soon as the lawyer is free and has been handed the case.
- **A proposed handoff leaves time to walk and read,** fits round the lawyer's pending cases, and
  won't be refused on the board as it stands. Making it clears its alert and raises no other. No
  case is proposed twice, and any two handoffs to one lawyer fit round each other.
- A pending case with an alert gets a handoff if a lawyer could take it on time, besides their own
  cases and the other direct handoffs. The soonest case gets the first pick, and goes to a lawyer
  with three minutes to spare, then to one who knows the file, and then to the one with the fewest
  cases.
- Where nobody has a gap, the page looks for a *relay*, which first hands off the case that's in the
  way. Each step keeps these rules when its turn comes. A relay is offered only once the page has
  checked that, by itself, it clears its alert and raises no other.
- When you choose by hand, a lawyer is marked as fitting just when they could be proposed, and is
  ruled out just when the handoff would be refused. You may choose one who would be late.

### Rooms that you can't watch

A watched room that isn't tapped is taken to be standing still. Turn its switch to **Not watching**,
and it's taken to be getting on with its list.

- A room is *seen* when you switch, close or reopen it, change its recess, call, skip, end or mark
  Heard one of its cases, or press **Still on 09:00** on its card. That button has the listed time
  of the hearing under way, and says **Nothing new called** if there's none. Neither it nor the
  switch changes a case.
- A tap counts for its own room alone. Corrections, handoffs and the answers about a passed-over
  case count for none.
- In an unwatched room, other firms' cases are forecast as if the clock had stopped when it was last
  seen. If it was never seen, it runs from its listed times. It still calls nothing before its last
  ending on record. The firm's hearing isn't over until you end it, and the cases behind the firm's
  wait for them. Clashes, handoffs and the timeline follow that forecast.
- Not watching a room never makes a pending case there expected later than if it were watched.
- Its card says when it was last seen, and guesses which case it has reached. That's the last one
  that the forecast has it calling by now.
- When the practice day's rooms run, their taps count as seeing them, and the switches make no
  difference to what they do.

### Catching up

In a room's list, each waiting case has **On now**, which never ends a case of the firm's.

- It closes another firm's hearing that's under way there, and other firms' waiting cases that are
  ahead of this one on the list. Then it calls this case, as Begin would. Skipped and later cases
  stay as they are.
- It's refused, and changes nothing, if the case isn't waiting or a hearing of the firm's is under
  way there.
- The closed cases share the time until now equally, and the pace learns from them. That time starts
  at the call of the hearing under way. Failing that, it starts at the latest of the room's last
  ending, its recess's end and the first closed case's listed time, but never after now. A recess
  that you end early ends at that minute.
- If the called case is another firm's, it's taken to be half over, and gets half a share. The
  firm's begins now, as does any case when nothing was closed. Each boundary is rounded down to a
  minute.

A waiting case of the firm's that's ahead is *passed over*. It takes no share, stays pending, keeps
its lawyer, and is forecast as if it had just been skipped. It may have been called with nobody
there, so it stays passed over until it's called or skipped, or you answer on its warning or sheet.

- **It was skipped** leaves an ordinary skipped case, in the same place in its room's order.
- **It was heard** takes an outcome, times and attendance, and is refused just when a correction
  would be. The attendance starts at Nobody.
- Both answers work while the room is busy, and change no other case and no room.

### Closing a room

A room's list has **Close for the day**, and nothing else closes a room. It finishes another firm's
hearing that's under way there, at this minute, marks other firms' waiting cases as Heard, and ends
any recess.

- **It's refused, and changes nothing, while a case of the firm's is unfinished there,** whether
  that's waiting, skipped, passed over or under way.
- The room's card leaves the board, and it puts nothing in **Needs you**. The timeline and the
  report keep what was heard there, and that can still be corrected.
- Another firm's skipped case stays skipped, and the room closes all the same. When the practice
  day's rooms run, they still hear it.
- A line under the cards names the closed rooms in their usual order, each with **Reopen**. The card
  comes back in its place, and no case changes, so cleared cases stay cleared.
- Closing or reopening changes no other room or its list, no switch, and no case that's the firm's,
  ended or skipped.
- Listing a case of the firm's in a closed room reopens it, whether it's pasted, added or corrected,
  and a paste's preview says so. That isn't seeing the room. Another firm's case waits there, and
  leaves it closed. Only a new date or New day opens a room in any other way.

### Pasting a list

- The columns are room, time, client, claimant, number, lawyer and floor. A row with no client is
  another firm's case.
- A cell with just a dash is empty. A lawyer's cell is also empty if it has no letter or digit, as
  with "?", or is just "A definir", "A confirmar", "A designar", "Sem advogado" or "TBD". Case,
  accents, spacing and punctuation don't count.
- A lawyer is known by their whole name, or by a first name that nobody shares. If a name only
  resembles someone's, as "Dra. Ana" does, its case is left uncovered. Any other name joins the
  team, even "Estagiário" or "N/A". The preview says which has happened.
- Two names are different rooms if their digits are grouped differently, whether they're pasted,
  added or renamed. Otherwise case, accents, spacing and punctuation don't count. So "sala 1-11" is
  Sala 1.11, and Sala 11.1 and Sala 111 are two others.

**A paste removes no case, and changes only another firm's waiting one.** Pasting the same list
twice in a row changes nothing the second time.

- A row that the day already has is left out. So is one with a known case number, with a note, even
  if it's for another client.
- The other rows are paired, one to one, with cases that were on the day before this paste and that
  no row has matched. A pair has the same room and time, and of several the first is taken.
- A row of the firm's pairs with another firm's waiting case. It takes that case's place, and gets
  its lawyer as any new case would. A row with no client pairs with a case of the firm's, and is
  left out.
- The preview names each pair. It also says when a row gives a different lawyer for a known case, or
  a different floor for a known room. Neither is applied, and cases are moved or removed by hand.

### Dates

A real day's date is under Setup, and can be set before or after its list is prepared. A date that's
typed is one change, until you press Enter or leave the field.

- **While no case has been called or skipped,** a new date leaves the day as if its lawyers had been
  given their cases before it began. No break, "Has left for the day" or recess carries over, and no
  room is closed or has been seen. The list, who has each case, who has read each file, the bars,
  the rooms, their switches and the timings stay. So a case that became uncovered when its lawyer
  left is still uncovered.
- **Once a case has been called or skipped,** only the date changes. Marking a case Heard doesn't
  count.
- **New day** keeps the rooms' switches, opens every room, and forgets when they were seen.
- **A day that isn't today** can be planned and reported on. Its cases can't be called or skipped,
  its rooms can't be closed, and On now, Still on and Nothing new called are refused. You can still
  correct a case, and answer for one that was passed over. You can also switch or reopen a room,
  change its recess or mark a case Heard, but that isn't seeing it.

Today, a day to come and the practice day are forecast. **A day that's over** shows no delay, pace,
expected time, guess, clash or proposed handoff.

- Its warnings for uncovered, barred and passed-over cases stay. Each gives its case's listed time,
  and those of one kind are in that order. The heading of **Needs you** has no count of clashes.
- A room's card gives the listed time of the firm's next case, and a waiting case is "Not called".
- The timeline shows the whole day, with just the hearings that were called. One that was left open
  runs until 23:59, there and on its room's card, and that's what ending it records.
- You can still choose a lawyer on a case's sheet, where nobody is marked as fitting or late.

### The report

- It has one row for each of the firm's cases, whose attendance, times, outcome and amount are the
  record's, and which says if the case is passed over. The counts of cases, of those heard and
  attended, of each outcome and of each lawyer's hearings are the record's too.
- Every case has a follow-up task. One that ended with nobody on record has a task to check for a
  default. An ended one has "Review the attendance of a barred lawyer" just when its lawyer is
  barred from its client.

### Saved days

- A day lasts through a reload, with its switches and its closed rooms. One that was saved before
  there were switches or closing opens with every room watched and open.
- A saved day is checked as it's loaded, and isn't shown if it breaks the rules, as by giving a
  pending case to a barred lawyer. If that bar isn't exactly the client's name, an earlier version
  may have missed it, so the day is shown with that case uncovered.

## Limits

### Bars and pasted lists

- Abbreviations are missed, with no warning if another row has the full name. "Banco Aurora" doesn't
  cover "Bco. Aurora", so enter that as a bar too.
- A bar can cover an unrelated company. "Sera S.A." covers "Serasa", and a bar's final "Sá" is read
  as "S.A.".
- A second client on one case number is left out, so a lawyer who is barred from that client keeps
  the hearing.
- A row for "Ana" goes to Ana Souza, with no note, if Ana Lima only joins the team on a later row.
- A good list can be refused if its first row is short and has a comma, as "Sala 1, Bloco A;09:00"
  does.
- The preview doesn't name the columns that it ignores, so a "Piso" column leaves every new room on
  floor 1, and a "Data" column doesn't keep other days' rows out.
- If the firm's case has already been called as another firm's, pasting it adds a second case, with
  no warning that it may be being heard.

### Clashes and handoffs

- A file counts as read once its lawyer has had the time, and nothing reminds you that it isn't
  ticked off. So a relay can free a lawyer three minutes before a case that needs twelve, and the
  clash goes.
- Two relays are both shown even if they free one lawyer for cases that collide. Making one then
  withdraws the other.
- The search can miss a solution that needs a longer chain of handoffs.
- A hearing that has begun uncovered gets no proposal, even while a free lawyer is proposed for a
  later case, so send someone by hand.
- A lawyer isn't taken to be at a room that has just skipped their case, so a clash can go though
  they're still a long walk from their next one.
- A day that has begun can be moved to today with no warning, and its old times then hold up the
  forecast and are reported under the new date.

### The record and the report

- Undo is empty after a reload, so a wrong Begin can then only be ended, with an outcome that never
  happened.
- A skipped case can't be moved to another room or time, or answered with **It was heard**, and it's
  forecast after its room's last listing even if that's hours away.
- A waiting or skipped case can't take an outcome on a later date, so the report leaves it open.
- A lawyer who is sent into a hearing counts as having attended, even if it ends before they could
  get there.
- A note, and who has read the file, belong to a row of the list. They stay when a correction or a
  paste puts another case in that row.
- The follow-up tasks are reminders, and don't work out legal deadlines.
- A printed report doesn't say that a search has filtered it, and both its totals and the CSV still
  cover the whole day.
- A long link or code in a note doesn't wrap, and spoils the printed report's columns.
- The CSV doesn't have the day's date, even in its name, and puts an apostrophe before a case's
  number, which Excel shows.

### The screen

- The timeline can give different rooms one label, such as "SI" for both Sala I and Sala II.
- On a phone, a long lawyer's name pushes a card's **Others…** button under the next card.
- A very large day is slower, and a tap has taken from 0.2 to 1.3 seconds with about 150 cases and
  20 bars for each lawyer.

## The code

site/src/rules has the plain functions and their claims.

| To find | Read |
|-|-|
| A day's record, and what no change may do to it | day.stet, its parts in day/, and promises.stet |
| On now, and closing a room | catch_up.stet and closing.stet |
| What's saved, and whether a day is past, today or to come | boards.stet, saved_boards.stet and tense.stet |
| The forecast, clashes and handoffs | plan.stet, and then forecast.stet, alerts.stet, handoffs.stet and relays.stet |
| The order of Needs you | triage.stet |
| Pasting | pasted_list.stet, which reads the text, and list_import.stet, which merges it |
| Matching names | name_keys.stet, names.stet, and client.stet for bars |

In site/src, board.stet has the page's state, taps.stet and edits.stet change it, and views/ draws
it. The tests' shared helpers are in pages.tests, real_days.tests, rules/office.tests and
rules/busy_days.tests, and readme.tests runs the example above.

- The spec functions, punctuality.stet, rules/proofs and the tests' plain models repeat the code on
  purpose, so keep them apart from what they check.
- A proof takes each read of the page's state for a new value, so a view reads the day into a local
  before it looks an id up.
- app.stet requires that any code that's added can only panic explicitly. Four calls of `panic`
  remain. Two check the practice day's fixed data, one checks that a list has seven kinds of column,
  and the tests run all three. The fourth needs over 90 million settlements in one day.

The page uses Stet's look, data table, dialogs, tabs, menus, toasts, tooltips, MultiSelect, file
button, icons and undo. It leaves out extra/sortable, since a case's place on the timeline comes
from the forecast and can't be dragged, and avatar, since a lawyer's color has to match their lane
and stay clear of the warnings' red and amber.
