# Reviews

## 2027-01-09, of 5db4aef

One small bug was found. Nothing that was tried overbooked a lender, overfilled a request, panicked,
or showed anyone another firm's stock list or bookings.

### What was tried
- On the built server: 30 rounds of nine acceptances at once, 16 reminders at once, a visitor, a
  newcomer, a coordinator and a rival calling on others' requests and loans, and names with control
  characters, emoji and stray spaces. Also a relay that defers mail, and a kill with mail queued.
- In Chromium, at three widths and in distant time zones: entering stock quickly and on a slow line,
  going offline, and changing a request or an offer while the other side is typing.
- In scenes: a board left open past midnight, leaving one Ask form for another, reloading during a
  check-in, removing a booking's line, paging, and the gaps below.
- Size: with 200 types, 200 open requests and 1,000 current bookings of 15 lines, a firm's board
  took 0.3 s and its Bookings list 1 s. With 3,000 bookings they took 0.9 s and 9 s.

### Bugs
**1. A Dismiss that arrives late withdraws a colleague's new offer, with no warning.**
- Input: Apex asks for 10 spots. Beam offers 4, and Apex declines. Bo and Di, both at Beam, have the
  board open. Bo's connection drops for a few seconds, and he presses Dismiss on the declined offer.
  Meanwhile Di presses Offer again and then Send, with the same quantity and terms. Bo's connection
  comes back. In a scene, `set_network(:late_request(5s))` on Bo's tab does the same.
- Right answer: Di's offer stands, and Bo is told that the offer has changed. He chose to clear away
  one that was declined, and never saw the one that's waiting.
- What happened: Di's offer was removed. Apex was mailed "Beam offers 4 × Spot", and then had no
  offer to accept. Neither Bo nor Di got a message, and both boards went back to a fresh offer form.

### For the owner to decide
Each of these was seen, and follows the rules as they're written, but could hurt someone. The likeliest
to matter come first.

1. **A borrower isn't told that its lender no longer has the lights.** Beam agreed to lend Apex 10,
   and then set its stock to 0. Apex's loan still said Agreed, and its board showed no shortage.
2. **A reminder can reach nobody, and uses up the day.** With the only unanswered partner out of
   stock, it went through "for 1 partner" and sent no mail. The ticket has every such partner mailed.
   This is the open question in NOTES.md.
3. **An offer can be stuck on hold with no mail, and its lender can't be reminded.** Cue offered 4,
   Beam lent all 10, Apex changed the note, and Beam canceled. The request opened again with Cue's
   offer waiting to be confirmed. Cue was never mailed, and Remind partners was refused with "Every
   partner has answered".
4. **An offer that's shown as "No longer needed" can still become a loan.** Cue's board said that once
   Beam had filled the request. Beam canceled on the transport day, and Apex accepted Cue's offer.
   Cue's first mail about it was the acceptance, on the day that the lights had to travel.
5. **The suggested quantity can rise under a lender.** Beam was typing its terms beside a suggested 4
   when Apex raised its need to 20. The field changed to 20, and Offer sent that. A changed note
   would have stopped the press. A number that the lender has typed is kept.
6. **A loan that nobody marks as sent isn't followed.** It could be canceled on the day that it
   traveled. After its return day its lights were spare again, and it was too late to mark it.
7. **A mistaken check-in is final.** Beam checked in all 10 on the day that it sent them. They were
   free on its calendar from the next day, and Apex was shown as 10 short for its show.
8. **A loan stays late if its lender's last person is disabled.** Apex's board said "15 days late",
   and neither Apex nor the coordinator can check the lights in.
9. **A suspended firm's last person can't move to another firm.** Leaving is refused with "Let a
   colleague in before you leave", but nobody can ask to join a suspended firm.
10. **Late mail invites an offer that can't be made.** A reminder that the relay had deferred went out
    after its request had run out of time, and still said "You have some free. To make an offer…".
11. **A lender that dismisses its declined offer is reminded,** as if it had never answered.
12. **Firms can learn some of each other's business, or pose as each other.** With two offers of 10
    from Beam, Apex found that it had exactly 17 by accepting 7, canceling and accepting 8. A firm that
    entered a stock of 99,999 was shown requests that it couldn't see before. And Apex could rename
    itself Beam, with a Cyrillic "е".
13. **Two buttons can only be refused:** Ask, for a shortage of a retired type, and Agree while the
    borrower is suspended, under "You can spare them". Each refusal gives its reason.

### What README.md called proved
Two slips were planted in a scratch copy, and all 132 claims were still proved. README.md now says
that both of these are only tested.
- `notices.tell_firm` queued mail for every firm but the one that it was given. README.md had said
  that a reminder's mail is never queued for any other firm.
- A check-in was recorded under the day before, which frees its lights a day early. README.md said that
  lights count through the day that they're checked in, and not that no claim ties that day to today.

## 2027-01-09, of 986cfcf

This looked where the review above didn't, at the same code. One small bug was found. Nothing that was
tried panicked, lost saved data, or showed anyone another firm's stock list or bookings.

### What was tried
- Upgrades: data from the build of c0b245f, opened by this one directly and by way of 494ed07. Loans
  and offers came through, older offers were held by a new note, and the queued mail was all sent.
- Accounts: inviting an address that's taken, joining with one that's invited, unusual addresses, two
  admins demoting each other at once, and two colleagues leaving or removing each other at once. Also
  an open tab whose person is removed, and a second firm signing in on the same browser.
- Mail: one person's mailbox full or refused among good ones, which held nobody else up, and the
  dates in mail from a server in Los Angeles time.
- The page: each step of a sent loan in Chromium, typing before the scripts have loaded, a dialog
  whose loan changes under it, two people editing a booking's lines, a lost reply to Post, sorting
  and searching, seven browser languages, markup in a note, odd numbers, and random clicks.
- Size: 200 firms with 3,980 offers, a booking of 250 lines, and 8,000 past bookings of 15 lines. No
  query that was timed took over 0.3 s, and that booking saved in 0.5 s.

### Bugs
**1. A stock figure is dropped, with no warning, if its screen is left by the browser's Back.**
- Input: Beam has 20 spots entered. Bo goes from the board to Stock, changes the 20 to 5, and goes Back
  with the cursor still in the field. This was seen on the built server in Chromium, and in a scene
  with `tab.back()`.
- Right answer: the 5 is saved, or Bo is told then that it wasn't. The screen has no Save button, and
  says "A number is saved as you leave it". Leaving by Tab or Sign out does save it.
- What happened: the stock stayed at 20, and the board gave no message. It said "You can spare 20" and
  suggested offering 20, and a loan of 20 was then agreed. The 5 is only mentioned, as text that "may
  not have been saved", if Bo opens Stock again. Closing the tab doesn't save it either.

### For the owner to decide
Each of these was seen, and breaks no written rule, but could hurt someone. The likeliest to matter
come first.

1. **A borrower isn't told that its lender is gone.** The coordinator disabled Beam's only person, which
   suspended Beam. Apex got no mail, and its board still said "Arrives from Beam" and "You have enough".
2. **Anyone who is let into a firm can take it, and the coordinator can't give it back.** Di was let
   into Apex and removed its founder. Disabling Di suspended Apex, after which the founder couldn't ask
   to join it, and it couldn't be readmitted without enabling Di.
3. **A retired type's stock can't be raised from 0 on the Stock screen.** Its row goes as soon as a 0 is
   saved, even by mistake. It also goes when the last ones are written off, so README.md's "If lost
   lights turn up, raise the stock by hand" then needs the coordinator to restore the type.
4. **Renaming a type changes what agreed loans are for.** Apex's loan of 10 × Spot became 10 × Hazer,
   and Apex wasn't mailed. The list also takes "PAR 64" a second time with two spaces in it, which
   would hide the stock that's entered under one from a request for the other.
5. **A quantity that an asker has typed can go back to the whole offer.** Apex typed 3 beside an offer
   of 10. Beam's stock dipped and came back, the field showed 10 again, and Accept took 10. A notice
   quoted the 3, but didn't stop the press, as a change of terms does.
6. **With a mistake in the mail settings, a reminder goes through and its mail is thrown away.** With a
   bad MAIL_FROM it used up the day, and nothing was sent once that was mended. The log only warns
   about joining, invitations and passwords.
7. **Nothing limits the mail that a firm can cause by posting.** Fifty posts sent 9,950 mails in 20 s.
8. **Nobody is mailed when someone asks to join their firm,** so a newcomer waits until a colleague
   happens to look at the board.
9. **The calendar's past goes by today's stock.** Beam owned 10, lent them and wrote them off. Its
   calendar then showed it 10 short on each day of that loan.
