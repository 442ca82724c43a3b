# Who Has Spare Lights

This is a borrowing board for stage lighting firms, which borrow from each other when a big show empties their shelves. Each firm privately keeps its stock and its bookings, and sees on a calendar where it will run short. When it posts a need, only the partners who have that equipment free on those dates see it, allowing a transport day on either side. They make offers, and the asker accepts them until the need is filled. Once a day, it can remind those that haven't answered.

An accepted offer is a loan. The lender marks its lights as sent, and later checks them in or writes them off. The borrower can ask to keep them longer. Any that are late show on both firms' boards, and aren't lent again.

A coordinator keeps the list of equipment types, and decides which firms take part. NOTES.md has who may do what, and the other rules.

## From a new server to an agreed loan

You need Stet, and Node 22.15 or later. Start the server from this folder:

    ADMIN_EMAIL=admin@example.com ADMIN_PASSWORD=spare-lights-demo stet run --watch

The first build takes a little while. Once it prints "Open http://127.0.0.1:8081", go there. The server sends no mail when it's run this way, and prints each one in the terminal instead.

You'll play three people in one browser. Sign out after each step, with the button beside your name, and use the password `spare-lights-demo` for everyone.

1. **Ann registers Apex.** Press Create an account, and join as Ann, with ann@example.com. Enter the code that the terminal prints, which looks like `8prd-ib49-nwwb`. Register a firm called Apex, with any town and phone number.
2. **Bo registers Beam** in the same way, with bo@example.com.
3. **The coordinator lets them in.** Sign in as admin@example.com. Under Equipment, press Add common types. Under Firms, admit Apex and Beam.
4. **Bo enters what Beam has.** Under Stock, type 20 beside PAR 64, and press Tab to save it. Under Bookings, add a job called Gala, which takes 12 of PAR 64 from June 13 to June 15, 2030.
5. **Ann asks for lights.** Press Post a need, and ask for 10 of PAR 64 from June 10 to June 12, 2030.
6. **Bo makes an offer.** His board shows "10 × PAR 64" and "You can spare 8". Beam has 20 free until June 12, but the lights would travel back on June 13, when the Gala leaves only 8. Type 8 under How many, and press Offer.
7. **Ann accepts it.** Her board shows "1 offer" beside the request. Open that, and press Accept. The request now has 10 asked for, 8 agreed and 2 still to find.

Under Loans, Ann now has "8 × PAR 64" from Beam, which is Agreed and travels on Jun 9 and Jun 13. She was never shown Beam's stock or its Gala.

The admin is a coordinator who can also appoint more of them under People, and demote or disable any other admin.

## Its limits
- A firm may overbook itself, even after it has agreed to lend. The loan stands, and only that firm is shown that it's short.
- A firm's own bookings get no transport days, so enter every day that the equipment is off the shelf.
- A stock figure is saved as its field or its screen is left, and the browser is asked to warn before a reload or a closed tab drops one. Some browsers don't warn, especially on a phone, and none can if it crashes or discards the tab. A figure that was still being typed is then not saved. Nor is one in another tab when someone signs out.
- Every admitted firm is a partner, and entered stock is taken on trust. So a firm that makes up its stock can be shown any open request.
- A rival that's shown a request sees how many are still needed, so it can tell how many were lent. It isn't told by whom, or on what terms.
- A reminder is only mailed to partners that can spare some, but its count includes those that can't, so that it gives nobody's stock away. One that's for three partners may reach none.
- An asker may narrow down what a lender can spare, even to the exact figure, by agreeing and canceling real loans. The lender sees each one.
- A loan is only followed if its lender marks it as sent, by its return day. Until then, either firm may cancel it on the day that it travels, and its lights count as spare after its dates even if they never come back.
- Checking in and writing off are final, and only the lender's word counts. If lost lights turn up, raise the stock by hand.
- A reload starts an offer's form or an acceptance afresh if its suggested quantity has changed, and only quotes what had been typed.
- A firm's new name needs no approval, so it can look just like a partner's, and a suspended firm can take the very same name. Being told that a name is taken also shows a newcomer that such a firm has registered.
- A borrower isn't told that its lender has become short or been suspended. A loan stays late while nobody at its lender can sign in.
- Anyone who is let into a firm can remove its founder. Nobody is mailed about an ask to join.
- Renaming a type renames it in agreed loans. A retired type that's at 0 usually has to be restored before its stock can be raised.
- With bad mail settings, mail about lending is thrown away.
- The calendar's past goes by today's stock.

## What's proved

`stet prove` shows that the statements in this section hold for every input. They're about the server's decisions. They take today's date as given, and trust Stet's store to save one change at a time and to return what was saved. They say nothing of a call that crashes, or of the changes that an earlier build made.

### Nobody lends what they don't have
- What a firm can spare is what it owns, less its bookings and what counts as lent, on the worst day of the loan, including the transport days. Late lights are never spare.
- No offer or new loan is for more than its lender can spare, or for more than the request still needs.
- Accepting an offer or agreeing to extend a loan never makes a firm short on any day, or shorter than it already was.
- A firm's board lists just the partners' requests that it can help with or has an offer on, until their first transport day ends. Each shows the right spare quantity, and their order is only tested.

### A deal is what both firms agreed
- A loan only comes from an offer that the asker accepted. It's for that type and those dates, for no more than was offered, and on the note that the lender offered on.
- A request counts as filled by exactly the sum of its loans that haven't been canceled. Closing it is final.
- Either firm can cancel a loan until it's sent or its first transport day ends. Otherwise it only changes by being sent, checked in, written off or extended, or by an ask to extend it. Only an ask can be taken back.
- Every light that was sent is exactly one of out, back or lost. A write-off lowers the lender's stock by as many, stopping at 0.
- An offer is only accepted if it's still as the caller says it was shown, and the same goes for a loan that's sent, checked in, written off or extended. Withdrawing an offer, or withdrawing or declining an ask, only removes the one that the caller names. That each new offer is named differently from the last is only tested.
- A request has at most one reminder a day, which changes no request, offer or loan.

Refusing everything wouldn't pass, since the proofs also say exactly when these calls go through: making, withdrawing and accepting an offer, reminding, canceling, sending, checking in, writing off, asking to extend and agreeing to that.

### Only the right people act
- Only a firm's own people change its details, stock, bookings and requests, or let someone into it. Only a lender makes an offer, and only the asker declines or accepts it.
- Only a loan's lender sends it, checks it in, writes it off or extends it, and only its borrower asks to extend it.
- Only a coordinator changes the equipment list, or admits or suspends a firm.
- A suspended firm doesn't ask, remind, offer, accept or extend, and nobody offers to it or accepts from it.
- A firm is only admitted while someone there can sign in, and the last such person can't leave. Disabling them never leaves it admitted, provided that Stet's library disables nobody else, which is only tested.

### Stock and bookings stay private
- No firm's stock or bookings make any difference to the reply when someone:
  - adds a booking, or declines an offer;
  - posts, reads, changes or closes a request, reminds partners of it, or reads its last reminder;
  - lists or cancels loans, marks one as sent, or checks lights in;
  - makes, withdraws or declines an ask to extend.
- Whatever quantity an asker tries to accept, all that the reply tells it about them is whether the lender can still spare the whole offer.
- Only four functions can get the right to read stock and bookings. One serves a firm's own people, one tells an asker whether an offer stands, one decides whether to mail a firm about a need, and one checks each save. That guards the numbers, job names and exact dates, but not which types a firm has entered or booked, or roughly when. That no reply shows those is only tested.
- The functions that fetch a firm's requests, offers, loans and people give only those that it may see. That every query goes through them is only tested.

Each of these proofs is about one reply, so the limits above on what an asker can work out still apply.

### Mail goes to the right people
- The address that's chosen for a firm's mail is that of one of its people who hasn't turned mail off. For a need or a reminder, the firm also has to be able to help, going by the date on which that was queued.
- A reminder is only meant for partners that haven't answered. News that an offer is back or on hold is only meant for a firm with an offer that isn't declined. That it's then queued for those firms is only tested.

## What's only tested
- **The page** is only tested, including that it shows the server's figures, sends back what it showed, and keeps what someone has typed.
- **Today's date** is only tested to be right for the server's time zone, and to be the one that a check-in or a write-off is recorded under.
- **The privacy of every other call,** including the board and the lists of requests and offers, is tested by playing scenes twice with different secrets. Outsiders have to be sent the same bytes. That leaves out how long a reply takes and when an open page is told to refresh, and only tries setting a password or turning down a firm where it's refused.
- **A firm's own planning,** which is its calendar, its shortages and what a booking's form says is free, is compared with plain counts. A plain model also checks each firm's board, offers and loans after every one of a generated series of steps.
- **Mail** is tested for when it's sent, what it says and where it links.
- **Scenes** also try two people acting at once, lost replies, crashes and restarts, that the other good calls go through, and that each refusal explains itself.

Two rules aren't proved, but are checked on every save: that nobody but a coordinator sets someone else's name, and that no change leaves a request with more agreed than it asks for. The second is proved for accepting an offer.

`stet test` runs the tests, and `--scripts` also opens the built server's page in Chromium. Three tests of the layout need Chromium too, and `--skip-without-chromium` leaves them out.

## Finding your way
- src/rows.stet has what's saved. src/state.stet names the rules for it, and src/rules.stet tests them.
- src/access.stet says who may see and do what. Most other files in src/ export what the screens in site/src/ call.
- src/shelf.stet works out what's spare, from the rows that src/inventory.stet gathers. src/commitments.stet says what that should come to, and src/proofs/ shows that it does.
- src/dispatch.stet has sending, checking in and writing off, src/extensions.stet has the asks to keep lights longer, and src/tracking.stet has what they share.
- src/notices.stet queues the mail about lending, src/letters.stet words it, and src/lending_mail.stet sends it.
- site/src/stock_field.stet keeps a typed stock figure from being lost, and site/src/suggestion.stet keeps a form's quantity once someone has begun to type.
- src/secrecy.stet has the proofs about privacy, src/privacy.tests its scenes, and src/model.tests the model. src/helpers/ has the set-ups and the helpers that tests share.

The page uses Stet's data table, dialogs, toasts, tabs, menus, tooltips, combobox and icons. The lists of people are plain lists, since each row is just a name and its buttons.

## Putting it online
For a hosting service, run `stet release --verify --target x86_64-linux-gnu` and then `stet deploy docker`, which adds a Dockerfile and out/backup. Ship everything in out/, and give it these settings. `stet doc DEPLOY BACKUPS` has the rest.
- HOST=0.0.0.0 serves other machines, and PORT is 8080 by default. HOSTS lists the names that people call it by, separated by commas, such as notes.example.com or a router's nas.lan or nas.fritz.box. The server refuses any other, apart from an address or a local name such as localhost.
- STET_BEHIND_PROXY=https says that a proxy in front of it handles TLS. With no proxy, as on a local network, set it to `none`. Passwords and cookies then travel unencrypted.
- DATA is the folder that it saves in, which has to be on a disk that lasts. After the first start, set DATA_THERE=1, so that it won't start empty if that disk is missing. Back it up with `out/backup --from FOLDER --to NEW_FOLDER`, and never with cp.
- ADMIN_EMAIL and ADMIN_PASSWORD add an admin. Use an address that's yours, since its mail can reset the password. If no admin can sign in, a new address adds another.
- SMTP is the mail relay's HOST:PORT, and SMTP_LOGIN is user:password@HOST if it needs a login. MAIL_FROM is the sender's address, and SITE_URL is where a mail's links lead.
- TZ is the time zone in which the board's days begin and end, such as Europe/London. Without it, that's the machine's.

Take a backup before you upgrade from an earlier build, since going back needs one. Older offers and asks can still be withdrawn afterward, requests that are open can have a reminder, and loans that are under way can be marked as sent. An offer from before notes were recorded counts as made on its request's note at the upgrade, and a loan from then shows none. No upgrade suspends a firm, so have the coordinator suspend any whose people were all disabled under an earlier build.
