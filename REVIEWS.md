# Reviews

## 2027-01-09, at 2304dad

I read all of the code, and drove the built page in Chromium and in page tests. I tried odd lists
(quotes, commas, headings, repeats, similar names), typed bars, double clicks, full storage, a
phone's screen, closing rooms, and the next morning. About 1,250 random taps on the practice day
broke none of the spec's rules, and each Undo and Redo among them was exact. With 640 rows, the
paste's preview took 0.8 s and each tap under 0.2 s. The bugs are all in what Setup takes in.

### Bugs, worst first

Each starts on an empty day of one's own, on its date, at 09:00 or before.

1. **A typed bar is swapped for an unrelated client, and the barred lawyer is then proposed.** Paste
   `Sala 1;10:00;Lojas Boitatá;João Lima;0802;Ana`. Type `Oi` in Ana's "Barred from" and press
   Enter. Then paste `Sala 1;11:00;Oi S.A.;Rita Nunes;0803`.
   - Right: Ana is barred from Oi, keeps João's case, and isn't proposed for Rita's. SPEC.md says
     that nobody is proposed for a client they're barred from. README.md has Enter complete half a
     word, and "Oi" begins no word of "Lojas Boitatá".
   - Seen: the bar that's saved is "Lojas Boitatá", and João's case is uncovered. Rita's card says
     "Ana takes this case", and **Hand to Ana** works with no warning. Leaving the field by Tab does
     save "Oi".
2. **A bar with a comma becomes two, and takes a lawyer off another company's case.** Paste the rows
   below. Type or paste `Aurora Crédito, Financiamento e Investimento S.A.` in Ana's "Barred from",
   and press Enter. Many Brazilian lenders' names end that way.

       Sala 1;10:00;Aurora Crédito, Financiamento e Investimento S.A.;Marta;0801;Bruno
       Sala 2;10:00;Zenite Crédito, Financiamento e Investimento S.A.;João;0802;Ana

   - Right: one bar, which covers only Aurora. README.md says that Enter keeps a typed bar that
     covers a client on the list, and that punctuation doesn't count.
   - Seen: two bars, "Aurora Crédito" and "Financiamento e Investimento S.A.". Ana is barred from
     Zenite too, and João's case is uncovered.
3. **A pasted case gets another client's note.** Paste
   `Sala 1;09:00;Banco Aurora;Marta Souza;0801;Ana`, and give it the note "Offer Marta up to 3.000".
   Correct its listing, and untick "It's one of our cases". Then paste
   `Sala 1;09:00;Voa Sabiá;João Lima;0802`.
   - Right: João's case is new, so it has no note.
   - Seen: the report's CSV has "Offer Marta up to 3.000" as the note of "João Lima × Voa Sabiá".
4. **A shared first name goes to one of the two, if the other's row comes later.** Add Ana Souza to
   the team, and paste:

       Sala 1;10:00;Voa Sabiá;João;0802;Ana
       Sala 2;11:00;Luz do Vale;Rui;0803;Ana Lima

   - Right: João's case is left uncovered with a note, as README.md knows a lawyer only by "a first
     name that nobody shares". With the rows the other way round, it is uncovered.
   - Seen: it's given to Ana Souza, and the preview says only that Ana Lima joins the team.
5. **Two rooms are merged without a word, which hides a clash.** Paste:

       Sala 1.11;10:00;Voa Sabiá;João;0802;Ana;1
       Sala 11.1;10:00;Luz do Vale;Rui;0803;Ana;11

   - Right: two rooms, ten floors apart, and a clash, since Ana is due in both at 10:00.
   - Seen: one card, Sala 1.11, with the cases at ~10:00 and ~10:16, and "0 clashes". The preview
     mentions neither the room nor the floor. Adding Sala 11.1 by hand is refused as a repeat.
6. **A good list is refused if its first row is short and has a comma.** Paste:

       Sala 1, Bloco A;09:00
       Sala 1, Bloco A;09:15;Banco Aurora;Marta Souza;0801;Ana

   - Right: two cases are added. The rows have the form of the dialog's example.
   - Seen: "Row 1: “Bloco A;09:00” isn’t a time such as 09:30." A comma in each row's client does
     the same, if the first row stops at its claimant.

### For the owner to decide

These may be deliberate, and most are in README.md. I tried each, and each could hurt a user.

- **Should Enter complete a whole name to a longer word?** With Golden Cross on the list, the bar
  `Gol` is saved as "Golden Cross". A later paste then gives that lawyer a case of Gol Linhas Aéreas.
- **Should a near miss of a bar be pointed out?** Ana, barred from "Banco Aurora", is given "Bco.
  Aurora". If another row has the full name, Setup shows no warning either.
- **Should a second client on one case number be kept?** Its row is left out, with a note that
  suggests a moved case. So a lawyer who is barred from that second client keeps the hearing.
- **Should "A definir" or "?" be a lawyer?** It joins the team, as the preview says. Its case counts
  as covered, and it's proposed for others ("Hand to A").
- **Should a paste warn when our case has already been called as another firm's?** Begin a 09:00 row
  with no client, and at 09:05 paste our case for that room and time. It's added as a second case,
  at ~09:16, and the board is all clear while it may be being heard with nobody there.
- **Should the preview name the columns that it ignores?** With "Piso" for "Andar", every room is on
  floor 1, which hid a clash across six floors. With a "Data" column, other days' rows are added too.
- **Should a wrong Begin be mendable after a reload?** Undo is empty then, and the case can't be made
  pending again. It can only be ended, with an outcome that never happened.
- **Should a waiting or skipped case take an outcome on a later date?** Its sheet offers none and
  Begin is refused, so the report leaves it open. Only a case that was passed over can be answered.
- **Should an unread file raise a reminder?** A case that's handed over at 09:00 for 09:30, and never
  ticked as read, is all clear at 09:29.
- **Should only one of two rival relays be shown?** Give Ana four rooms' cases: Voa at 10:08 on floor
  3, Aurora at 10:23 and Voa at 10:40 on floor 0, and Aurora at 10:42 on floor 3. With Bruno free but
  barred from Aurora, both clashes have a relay, and making the first leaves the second with none.

## 2027-01-09, at e7db1a5

This looks where the review above didn't, whose bugs are still open. I read the code, and drove the
released page in Chromium, in São Paulo's time zone, with a phone's size and touch emulated.

I found nothing wrong with two tabs, a frozen tab, Back, a killed browser, a page left open
overnight, typed dates and amounts, accents typed with dead keys, or printing 100 cases. About 2,000
random steps on a real day, with corrections, On now, breaks, bars and reloads, broke none of the
spec's rules. A day of 40 cases and 26 clashes took under 0.2 s a tap. One of 150 cases and 106
clashes, with 20 bars for each lawyer, took 1.3 s a tap, and as long for each letter of a note.

### Bugs, worst first

All are in what the page shows, and none changes the record. The first three start on an empty day
of one's own, on its date, at 08:50.

1. **On a phone, the most urgent alert arrives off the left edge of the screen.** At 390 px wide,
   paste the rows below, and open the Board. Don't swipe the cards of Needs you.

       Sala 1;09:00;Voa;João;1;Bruno
       Sala 1;09:15
       Sala 2;10:00;Luz;Rui;2;Ana
       Sala 3;10:00;Luz;Eva;3;Ana
       Sala 4;10:00;Luz;Gil;4;Ana
       Sala 5;09:30;Voa;Ivo;5;Bruno

   Either leave the Board open until 09:15, or at 09:05 press On now for Sala 1's 09:15 case.
   - Right: the first card in view is Ivo's clash at 09:30, or the warning that João's case was
     passed over. README.md has that warning "in plain sight", and the reminders' count was added
     because a card that's out of view gets missed.
   - Seen: the first card in view is still Eva's clash at 10:00, and looks like the start of the
     row. The new cards are wholly out of view to its left, and only the heading's count and the
     scroll bar hint at them. At 09:15 Eva's card even offers **Hand to Bruno**, while Bruno's own
     clash is hidden. A reload shows the right card. On another list, a hearing that had begun with
     no lawyer showed only as a blank red edge.
2. **The timeline gives different rooms the same label.** Paste a case of ours in each of Sala I,
   Sala II, Sala III, Sala IV, Sala A1 and Sala A2.
   - Right: a bar's label tells its room from the others, since it's how a lane says where a lawyer
     goes next.
   - Seen: the first four are all "SI", which reads as Sala I, and the last two are both "SA". The
     room shows only on hovering over a bar, or opening it.
3. **On a phone, a long name puts Others… under the next card.** At 390 px wide, paste:

       Sala 1;10:00;Voa;João;1;Ana
       Sala 2;10:00;Luz;Rui;2;Ana
       Sala 3;10:00;Luz;Eva;3;Ana
       Sala 4;11:00;Luz;Gil;4;Dr. Carlos Eduardo Figueiredo

   - Right: Rui's clash has both its buttons, so another lawyer can be chosen from it.
   - Seen: "Hand to Dr. Carlos Eduardo Figueiredo" fills the card, and Eva's card covers all but a
     blank sliver of **Others…**, however the row is swiped. The case still opens from its room.
4. **One link in a note spoils the whole printed report.** On the practice day, press Skip to the
   end. Give the report's first case the note below, and print on A4.

       https://docs.example/document/d/1BxiMVs0XRA5nFMdKvBdBZjgmUUqptlbs74OgvE2upms/edit

   - Right: the note wraps, and the other rows are as they were.
   - Seen: every case's follow-ups are printed one word to a line, past the table's edge, and three
     pages become six. A pasted PIX payment code runs across the columns, and is overprinted by
     a task.

### For the owner to decide

These may be deliberate, and most follow from README.md. I tried each, and each could hurt a user.

- **Should a day that has begun be movable to today without a warning?** Hear a case in Sala 1 at
  16:00–16:15. Next morning Begin is refused with "Its date is under Setup", so set the date. At
  09:25, Sala 1's 09:30 case is expected at ~16:16 with no alert, the lawyer is busy "until ~16:15",
  and the report has yesterday's hearing under today's date.
- **Should a lawyer set off from the room that has just skipped their case?** Ana has 10:00 on floor
  9 and 10:05 on floor 0, and the first room also lists 11:00. Skip the first case at 10:04. The
  clash goes and the board is all clear, though she's 19 minutes' walk from the second.
- **Should a lawyer who arrives as a hearing ends count as there?** A case begins uncovered at 09:00.
  At 09:15 send Ana, who is "a 3 min walk" away, and end it. The report has "With our lawyer there:
  1 of 1", and no task to check for a default.
- **Should a hearing that has begun uncovered get the free lawyer first?** With only Ana free, it
  says "Send whoever is nearest", and **Hand to Ana** is offered for a case ten minutes later.
- **Should a skipped case be movable, or be recordable as heard?** Its listing can't be corrected, so
  it can't follow the court to another room, and its sheet has no **It was heard**. Skipped at 09:00
  in a room that also lists 16:00, it's expected at ~16:16, so no morning clash can show for it.
- **Should a printed report say that it's filtered?** Search the finished practice day for "Aurora",
  and print. It has 6 cases under "40 of 40" and the whole day's settlements, and the search isn't
  shown. **Download CSV** ignores the search, so a file that's meant for one client has all 40.
- **Should the CSV have the day's date, and plain case numbers?** Neither the file nor its name has
  the date, though it's what is kept after New day. A number is written with an apostrophe, as
  `'0801000-10.2026.8.19.0001`, which Stet's guide says that Excel shows.
- **Should "Has read the file" outlast a change of case?** Correct a listing's client, claimant and
  number, and its lawyer is still ticked, so no time is allowed for reading.
- **Should a final "Sá" be read as "S.A."?** The bar "Marcos de Sá" takes its lawyer off a case for
  "Marcos de Oliveira ME". Setup does show that it covers that client.
