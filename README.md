# Who Has Spare Lights

A borrowing board for stage lighting firms. Each firm privately keeps its stock and its bookings, and sees on a calendar where it will run short. When it posts a need, only the partners who have that equipment free on those dates see it, allowing a transport day on either side. They make offers, and the asker accepts them until the need is filled. Once a day, it can remind those that haven't answered. Under Loans, the lender then marks the lights as sent, and checks them in or writes them off, and the borrower can ask to keep them longer. Any that are late show on both boards, and aren't lent again.

## Starting it

    ADMIN_EMAIL=you@example.com ADMIN_PASSWORD=… stet run --watch

Open http://127.0.0.1:8081. This needs Node 22.15 or later, and prints the mail that it would send, including the codes to join.

1. Sign in as the admin, who is also a coordinator, and start the list under Equipment.
2. In other browsers, create two accounts and register a firm with each. Admit them under Firms.
3. Enter stock for one firm, and post a need for the other.

An admin appoints more coordinators under People, and can demote or disable any other admin. NOTES.md has who may do what, and the other rules.

## Its limits
- A firm may overbook itself, even after it has agreed to lend. The loan stands, and only that firm is shown that it's short.
- A firm's own bookings get no transport days, so enter every day that the equipment is off the shelf.
- A stock figure is saved as its field or its screen is left, and the browser is asked to warn before a reload or a closed tab drops one. Some browsers don't warn, especially on a phone, and none can if it crashes or discards the tab. A figure that was still being typed is then not saved. Nor is one in another tab when someone signs out.
- Every admitted firm is a partner, and entered stock is taken on trust. So a firm that makes up its stock can be shown any open request.
- A rival that's shown a request sees how many are still needed, so it can tell how many were lent. It isn't told by whom, or on what terms.
- A reminder is only mailed to partners that can spare some, but its count includes those that can't, so that it gives nobody's stock away. One that's for three partners may reach none.
- An asker may narrow down what a lender can spare, even to the exact figure, by agreeing and canceling real loans. The lender sees each one.
- A loan is only followed if its lender marks it as sent, by its return day. Until then, either firm may cancel it on the day that it travels, and its lights count as spare after its dates even if they never come back.
- Checking in and writing off are final, and only the lender's word counts. If lost lights turn up, raise the stock by hand.
- A reload starts an offer's form or an acceptance afresh if its suggested quantity has changed, and only quotes what had been typed.
- A firm's new name needs no approval, so it can look just like a partner's, and a suspended firm can take the very same name. Being told that a name is taken also shows a newcomer that such a firm has registered.
- A borrower isn't told that its lender has become short or been suspended. A loan stays late while nobody at its lender can sign in.
- Anyone who is let into a firm can remove its founder. Nobody is mailed about an ask to join.
- Renaming a type renames it in agreed loans. A retired type that's at 0 usually has to be restored before its stock can be raised.
- With bad mail settings, mail about lending is thrown away.
- The calendar's past goes by today's stock.

## What's proved
The proofs are about the server's decisions, and these gaps apply to all of them.
- **The page** is only tested, including that it shows the server's figures and sends back what it showed.
- **Today's date** is taken as given. Working it out from the server's time zone is only tested.
- **Mail** has some proved limits on who may get it, given below. That it's queued for the right firm, says the right thing and is sent is only tested.
- **Stet's store** is trusted to return the rows that were saved, and to save one change at a time. Nothing is proved about a call that crashes.

### What's spare, and who is shown what
- A firm's spare quantity is what it owns, less its bookings and what counts as lent, on the worst day of the loan, including the transport days.
- Lent lights count through their return day. Those that are checked in count through the day recorded for that, and those that are written off stop counting on the day recorded. That the day recorded is today is only tested.
- Lights that were marked as sent and are late are never spare, however far ahead the dates are.
- A firm can help with a partner's request if it's open, both firms are admitted, and the firm can spare at least one.
- A firm's list of partners' requests has just those that it can help with or has an offer on, until their first transport day ends. Each has the right spare quantity, and the right limit on what it may offer. The list's order and its other figures are only tested.
- The functions that fetch a firm's requests, offers, loans and people give only those that it may see. That every query goes through them is only tested.
- Mail about lending that's queued for a firm is only addressed to that firm's people. One about a need, including a reminder, also requires that the firm can help. Deadlines and lateness go by the day that it was queued, so a delayed mail may be out of date.

### Offering, accepting and canceling
- A new offer goes through exactly when the firm can help, has no offer on the request already, can spare that many, offers no more than is still needed, and was shown the note that the request has now. Changing or confirming an offer needs that note too.
- The asker can accept exactly when the request is open, both firms are admitted, and it takes no more than was offered or is needed. The offer also has to be as it was shown, not declined, and made on the request's present note, and its lender has to be able to spare all of it.
- A firm's Dismiss or Withdraw goes through exactly when its offer has the revision that was shown, and removes no other. That each new offer gets a revision of its own is only tested.
- Only a firm with an offer on a request, which isn't declined, is picked to be told that it has opened again or has a new note, and that news is in the asker's name. Which of those are told, and when, is only tested.
- Accepting never makes a firm short on any day, or shorter than it already was.
- Either of a loan's firms can cancel it, once, exactly when it isn't marked as sent and its first transport day hasn't ended.

### Reminding partners
- An admitted asker can remind exactly when its request is open and has had no reminder today or later, and some admitted partner hasn't answered. An answer is an offer that's still there, even a declined one, or a loan, even a canceled one.
- A reminder is saved with today's date and the number of those partners, and no other firm is picked to be told.
- It changes no request, offer or loan.

### Following a loan
- Every light that was sent is exactly one of out, back or lost.
- Only the lender's people can send, check in, write off or agree to extend, and only if the loan and any ask to extend it are as they were shown.
- They can mark a loan as sent exactly when it's neither canceled nor sent, from its first transport day to its return day.
- They can check in or write off any number that are still out, and just that many move. A write-off also needs the stock to be as it was shown, and lowers it by as many, stopping at 0.
- The borrower can ask to extend exactly when both firms are admitted, some lights are out, and it asks for a later last day that hasn't passed and keeps the loan within two years.
- The lender can agree exactly when an ask is waiting, both firms are admitted, and it can do without the lights on each added day from today on. That moves the last day to the one asked for, and never makes a firm short on any day, or shorter than it already was.
- An ask is only withdrawn or declined if it has the day and the number that were shown, and each new ask gets the next number.

That an ask can be withdrawn or declined, what the lender is told it can spare for one, and what a borrower counts as borrowed are only tested.

### Every change
These are proved for every call that changes something, and the server also checks them on each save. Where they depend on the date, they take the call's word for it. They aren't proved of what an earlier build saved, where only the sum of each request's loans is checked.
- No offer or new loan is for more than its lender can spare when it's saved, and no save makes more than one loan.
- A request counts as filled by exactly the sum of its loans that haven't been canceled. That this is never more than was asked for is proved for accepting, and checked on every other change.
- A loan comes from an offer that the lender made and the asker accepted, for that type and those dates, and for no more than was offered.
- Either firm may cancel a loan until it's sent. Otherwise only its lender's and borrower's steps above change it, and none is undone, except that an ask can be replaced, withdrawn or declined.
- A loan is only extended to the day that's being asked for, while both firms are admitted, and if the lender then owns all that it has promised on each added day from today on.
- A new loan is only agreed while its request has the note that its offer was made on, and it keeps that note for good. Only the lender changes which note an offer is on, by offering again. That the upgrade gives older offers their request's note is only tested.
- No offer is for more than is needed when it's made. Closing a request is final, and a new one is never for a retired type.
- Only an admitted asker's people save a reminder, only for an open request, and never twice in a day.
- A suspended firm doesn't ask, offer or accept, and nobody offers to it or accepts from it.
- Only a firm's own people change its stock, bookings, requests and details, or let someone into it. The last of them whose account isn't disabled can't leave.
- Only a coordinator changes the equipment list, or admits or suspends a firm. A firm is only admitted or readmitted if it has someone whose account isn't disabled. Only a waiting firm is ever removed, by its founder or a coordinator.

One more is only checked on each save: nobody but a coordinator sets someone else's name.

### Disabling an account
Disabling or enabling someone never leaves an admitted firm newly without anyone who can sign in, and changes no firm that still has someone. The compiler checks that no other code disables an account.

The proof assumes that Stet's library shuts out just the person that it's asked to. That's only tested, as are the coordinator's message, and that withdrawing an invitation can't remove one of a firm's people.

### Stock and bookings stay private
- No firm's stock or bookings make any difference to the reply, or the refusal, when someone:
  - adds a booking;
  - posts, reads, changes or closes a request, reminds partners of it, or reads its last reminder;
  - declines an offer;
  - lists or cancels loans, marks one as sent, or checks lights in;
  - makes, withdraws or declines an ask to extend.
- Whatever quantity an asker tries to accept, all that the reply tells it about them is whether the lender can still spare the whole offer.

The other calls are only tested for this, including the board and the lists of requests and offers. And each proof is about one reply, so an asker can still work out what a lender can spare by agreeing and canceling loans.

The compiler also checks that only four functions can get the right to read stock and bookings: one for a firm's own people, one that tells an asker whether an offer still stands, one that decides whether to mail a firm about a need, and the checks on each save. That protects the numbers, job names and exact dates. That no reply shows which types a firm has entered or booked, or roughly when, is only tested.

## What's only tested
- That replies give nothing away. Scenes are played twice, with different stock, bookings, offers, requests or loans, and outsiders have to be sent the same bytes. The outsiders include partners, the coordinator, someone who has asked to join the firm and someone who has left it. Setting a password and turning down a firm are only tried where they're refused. How long a reply takes isn't compared, and nor is when an open page is told to refresh.
- That each firm's board, offers, loans, late lights, shortages and calendar match a plain model, after each of a generated series of steps. Those change stock, bookings, requests and their notes, reminders, offers, loans and each of their steps, suspensions and accounts, in any order. The model also says who is mailed that an offer is back or on hold, and that a press meant for an earlier offer or ask is refused.
- That a typed stock figure is saved or its person is told, for seven ways of leaving its field, also offline or after a colleague's save. And that a begun offer or acceptance keeps its quantity through a generated series of other people's changes.
- That the offer form suggests the need or nothing, which changes of note are mailed, and the mail for each step of a loan.
- A firm's own planning: the calendar, shortages and what's left to ask for, what a booking's form says is free, and finding the rows for them.
- That other good calls go through, that each refusal explains itself, and the rules for a booking's dates and types.
- Two people acting at once, lost replies, crashes and restarts.
- Everything on the page.

`stet test` runs the tests, and `--scripts` also opens the built server's page in Chromium. Three tests of the layout need Chromium too, and `--skip-without-chromium` leaves them out.

## Finding your way
- src/rows.stet has what's saved, and src/state.stet and src/rules.stet have the rules for it.
- src/shelf.stet works out what's spare, from the rows that src/inventory.stet gathers. src/commitments.stet says what that should come to, and src/proofs/ shows that it does.
- src/reminders.stet has reminders, and src/notices.stet writes and sends the mail about lending.
- src/dispatch.stet has sending, checking in and writing off, and src/extensions.stet has the asks to keep lights longer.
- site/src/suggestion.stet holds a form's suggested quantity once someone has begun to type.
- src/access.stet says who may see and do what. Most other files in src/ export what the screens in site/src/ call.
- src/secrecy.stet has the proofs about privacy, src/privacy.tests its scenes, and src/model.tests the model.

The page uses Stet's data table, dialogs, toasts, tabs, menus, tooltips, combobox and icons. The lists of people are plain lists, since each row is just a name and its buttons.

## Putting it online
For a hosting service, run `stet release --verify --target x86_64-linux-gnu` and then `stet deploy docker`, which adds a Dockerfile and out/backup. Ship everything in out/, and give it these settings. `stet doc DEPLOY BACKUPS` has the rest.
- HOST=0.0.0.0 serves other machines, and PORT is 8080 by default. HOSTS lists the names that people call it by, separated by commas, such as notes.example.com or a router's nas.lan or nas.fritz.box. The server refuses any other, apart from an address or a local name such as localhost.
- STET_BEHIND_PROXY=https says that a proxy in front of it handles TLS. With no proxy, as on a local network, set it to `none`. Passwords and cookies then travel unencrypted.
- DATA is the folder that it saves in, which has to be on a disk that lasts. After the first start, set DATA_THERE=1, so that it won't start empty if that disk is missing. Back it up with `out/backup --from FOLDER --to NEW_FOLDER`, and never with cp.
- ADMIN_EMAIL and ADMIN_PASSWORD add an admin. Use an address that's yours, since its mail can reset the password. If no admin can sign in, a new address adds another.
- SMTP is the mail relay's HOST:PORT, and SMTP_LOGIN is user:password@HOST if it needs a login. MAIL_FROM is the sender's address, and SITE_URL is where a mail's links lead.
- TZ is the time zone in which the board's days begin and end, such as Europe/London. Without it, that's the machine's.

Take a backup before you upgrade from an earlier build, since going back needs one. Older offers and asks can still be withdrawn afterward, requests that are open can have a reminder, and loans that are under way can be marked as sent. No upgrade suspends a firm, so have the coordinator suspend any whose people were all disabled under an earlier build.
