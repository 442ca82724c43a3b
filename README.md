# Who Has Spare Lights

A borrowing board for stage lighting firms. Each firm privately keeps its stock and its bookings, and sees on a calendar where it will run short. When it posts a need, only the partners who have that equipment free on those dates see it, allowing a transport day on either side. They make offers, and the asker accepts them until the need is filled.

## Starting it

    ADMIN_EMAIL=you@example.com ADMIN_PASSWORD=… stet run --watch

Open http://127.0.0.1:8081. This needs Node 22.15 or later, and prints the mail that it would send, including the codes to join.

1. Sign in as the admin, who is also a coordinator, and start the list under Equipment.
2. In other browsers, create two accounts and register a firm with each. Admit them under Firms.
3. Enter stock for one firm, and post a need for the other.

An admin appoints more coordinators under People, and can demote or disable any other admin. NOTES.md has who may do what, and the questions that the brief left open.

## What's proved
`stet prove` shows these for every input:
- The spare quantity is the lowest on any day of the loan, including its transport days, of what the firm owns less every saved booking and loan of its own. Lending no more than that never makes the firm short on any day, or shorter than it already was.

It shows these for every mutation, and the server also checks them on each save:
- No offer or new loan is for more than that spare quantity, as it stands when it's saved. Saves happen one at a time, and each makes at most one loan.
- A request counts as filled by exactly the sum of its loans that haven't been canceled. Its type can't hold more than was asked for.
- A loan comes from an offer that the lender made and the asker accepted, for that type and those dates, and for no more than was offered. After that, it's only changed by one of its two firms canceling it.
- Only a firm's own people change its stock, bookings, requests and details, or let someone into it. Only a coordinator changes the equipment list, or admits or suspends a firm.

Stock and bookings are private rows, and the compiler checks that only four functions can get the right to read them: one for a firm's own people, one that tells an asker whether an offer still stands, one that decides whether to mail a firm about a need, and the rules above. That doesn't cover the index of bookings by type and period, which is only used to find them.

## What's only tested
- That replies give nothing away. Scenes are played twice, with different stock, bookings, offers or requests, and outsiders have to be sent the same bytes. How long a reply takes isn't compared.
- That each firm is shown just the requests that it can help with, and the right figures. Generated steps are compared with a plain model.
- That a good offer or acceptance goes through, and that each refusal explains itself.
- Deadlines, suspension, shortages, the calendar and mail.
- Two people acting at once, lost replies, crashes and restarts.
- Everything on the page.

`stet test` runs the tests, and `--scripts` also opens the built server's page in Chromium.

## Finding your way
- src/rows.stet has what's saved, and src/state.stet and src/rules.stet have the rules for it.
- src/shelf.stet works out what's spare, from the rows that src/inventory.stet gathers.
- src/access.stet says who may see and do what. Most other files in src/ export what the screens in site/src/ call.

The page uses Stet's data table, dialogs, toasts, tabs, menus, tooltips, combobox and icons. The lists of people are plain lists, since each row is just a name and its buttons.

## Putting it online
For a hosting service, run `stet release --verify --target x86_64-linux-gnu` and then `stet deploy docker`, which adds a Dockerfile and out/backup. Ship everything in out/, and give it these settings. `stet doc DEPLOY BACKUPS` has the rest.
- HOST=0.0.0.0 serves other machines, and PORT is 8080 by default. HOSTS lists the names that people call it by, separated by commas, such as notes.example.com or a router's nas.lan or nas.fritz.box. The server refuses any other, apart from an address or a local name such as localhost.
- STET_BEHIND_PROXY=https says that a proxy in front of it handles TLS. With no proxy, as on a local network, set it to `none`. Passwords and cookies then travel unencrypted.
- DATA is the folder that it saves in, which has to be on a disk that lasts. After the first start, set DATA_THERE=1, so that it won't start empty if that disk is missing. Back it up with `out/backup --from FOLDER --to NEW_FOLDER`, and never with cp.
- ADMIN_EMAIL and ADMIN_PASSWORD add an admin. Use an address that's yours, since its mail can reset the password. If no admin can sign in, a new address adds another.
- SMTP is the mail relay's HOST:PORT, and SMTP_LOGIN is user:password@HOST if it needs a login. MAIL_FROM is the sender's address, and SITE_URL is where a mail's links lead.
- TZ is the time zone in which the board's days begin and end, such as Europe/London. Without it, that's the machine's.
