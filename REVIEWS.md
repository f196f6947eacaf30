# Reviews

## 2027-01-09, at 2304dad

I read all of the code, and drove the built page in Chromium and in page tests. I tried odd lists
(quotes, commas, headings, repeats, similar names), typed bars, double clicks, full storage, a
phone's screen, closing rooms, and the next morning. About 1,250 random taps on the practice day
broke none of the spec's rules, and each Undo and Redo among them was exact. With 640 rows, the
paste's preview took 0.8 s and each tap under 0.2 s. The bugs are all in what Setup takes in.

### Bugs, worst first

Each starts on an empty day of one's own, on its date, at 09:00 or before.

1. **A typed bar is swapped for an unrelated client, and the barred lawyer is then proposed.** Paste
   `Sala 1;10:00;Lojas Boitatá;João Lima;0802;Ana`. Type `Oi` in Ana's "Barred from" and press
   Enter. Then paste `Sala 1;11:00;Oi S.A.;Rita Nunes;0803`.
   - Right: Ana is barred from Oi, keeps João's case, and isn't proposed for Rita's. SPEC.md says
     that nobody is proposed for a client they're barred from. README.md has Enter complete half a
     word, and "Oi" begins no word of "Lojas Boitatá".
   - Seen: the bar that's saved is "Lojas Boitatá", and João's case is uncovered. Rita's card says
     "Ana takes this case", and **Hand to Ana** works with no warning. Leaving the field by Tab does
     save "Oi".
2. **A bar with a comma becomes two, and takes a lawyer off another company's case.** Paste the rows
   below. Type or paste `Aurora Crédito, Financiamento e Investimento S.A.` in Ana's "Barred from",
   and press Enter. Many Brazilian lenders' names end that way.

       Sala 1;10:00;Aurora Crédito, Financiamento e Investimento S.A.;Marta;0801;Bruno
       Sala 2;10:00;Zenite Crédito, Financiamento e Investimento S.A.;João;0802;Ana

   - Right: one bar, which covers only Aurora. README.md says that Enter keeps a typed bar that
     covers a client on the list, and that punctuation doesn't count.
   - Seen: two bars, "Aurora Crédito" and "Financiamento e Investimento S.A.". Ana is barred from
     Zenite too, and João's case is uncovered.
3. **A pasted case gets another client's note.** Paste
   `Sala 1;09:00;Banco Aurora;Marta Souza;0801;Ana`, and give it the note "Offer Marta up to 3.000".
   Correct its listing, and untick "It's one of our cases". Then paste
   `Sala 1;09:00;Voa Sabiá;João Lima;0802`.
   - Right: João's case is new, so it has no note.
   - Seen: the report's CSV has "Offer Marta up to 3.000" as the note of "João Lima × Voa Sabiá".
4. **A shared first name goes to one of the two, if the other's row comes later.** Add Ana Souza to
   the team, and paste:

       Sala 1;10:00;Voa Sabiá;João;0802;Ana
       Sala 2;11:00;Luz do Vale;Rui;0803;Ana Lima

   - Right: João's case is left uncovered with a note, as README.md knows a lawyer only by "a first
     name that nobody shares". With the rows the other way round, it is uncovered.
   - Seen: it's given to Ana Souza, and the preview says only that Ana Lima joins the team.
5. **Two rooms are merged without a word, which hides a clash.** Paste:

       Sala 1.11;10:00;Voa Sabiá;João;0802;Ana;1
       Sala 11.1;10:00;Luz do Vale;Rui;0803;Ana;11

   - Right: two rooms, ten floors apart, and a clash, since Ana is due in both at 10:00.
   - Seen: one card, Sala 1.11, with the cases at ~10:00 and ~10:16, and "0 clashes". The preview
     mentions neither the room nor the floor. Adding Sala 11.1 by hand is refused as a repeat.
6. **A good list is refused if its first row is short and has a comma.** Paste:

       Sala 1, Bloco A;09:00
       Sala 1, Bloco A;09:15;Banco Aurora;Marta Souza;0801;Ana

   - Right: two cases are added. The rows have the form of the dialog's example.
   - Seen: "Row 1: “Bloco A;09:00” isn’t a time such as 09:30." A comma in each row's client does
     the same, if the first row stops at its claimant.

### For the owner to decide

These may be deliberate, and most are in README.md. I tried each, and each could hurt a user.

- **Should Enter complete a whole name to a longer word?** With Golden Cross on the list, the bar
  `Gol` is saved as "Golden Cross". A later paste then gives that lawyer a case of Gol Linhas Aéreas.
- **Should a near miss of a bar be pointed out?** Ana, barred from "Banco Aurora", is given "Bco.
  Aurora". If another row has the full name, Setup shows no warning either.
- **Should a second client on one case number be kept?** Its row is left out, with a note that
  suggests a moved case. So a lawyer who is barred from that second client keeps the hearing.
- **Should "A definir" or "?" be a lawyer?** It joins the team, as the preview says. Its case counts
  as covered, and it's proposed for others ("Hand to A").
- **Should a paste warn when our case has already been called as another firm's?** Begin a 09:00 row
  with no client, and at 09:05 paste our case for that room and time. It's added as a second case,
  at ~09:16, and the board is all clear while it may be being heard with nobody there.
- **Should the preview name the columns that it ignores?** With "Piso" for "Andar", every room is on
  floor 1, which hid a clash across six floors. With a "Data" column, other days' rows are added too.
- **Should a wrong Begin be mendable after a reload?** Undo is empty then, and the case can't be made
  pending again. It can only be ended, with an outcome that never happened.
- **Should a waiting or skipped case take an outcome on a later date?** Its sheet offers none and
  Begin is refused, so the report leaves it open. Only a case that was passed over can be answered.
- **Should an unread file raise a reminder?** A case that's handed over at 09:00 for 09:30, and never
  ticked as read, is all clear at 09:29.
- **Should only one of two rival relays be shown?** Give Ana four rooms' cases: Voa at 10:08 on floor
  3, Aurora at 10:23 and Voa at 10:40 on floor 0, and Aurora at 10:42 on floor 3. With Bruno free but
  barred from Aurora, both clashes have a relay, and making the first leaves the second with none.
