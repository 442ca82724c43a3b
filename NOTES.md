# Notes

## Open questions
None.

## Rules that must always hold
Who may do what:
- A visitor can only sign in, join or reset a password.
- A newcomer with no firm sees the names and towns of the admitted firms, and nothing else. They can
  register a firm or ask to join one.
- Only a coordinator changes the equipment list, and admits or suspends a firm. They see every
  firm's details and people. An admin is a coordinator who can also give out roles.
- Only a firm's own people let someone into it. A coordinator can't.
- No change leaves an admitted firm newly without anyone who can sign in.
- Only a firm's own people change its details, stock, bookings, requests and offers.
- Only the asker's people remind partners of a request.
- Only a loan's lender marks it as sent, checks lights in, writes them off, and answers an ask to
  extend it. Only its borrower makes or withdraws that ask.

What stays private:
- Nobody outside a firm sees its stock or its bookings, not even a coordinator.
- A firm sees a partner's request only if it can spare at least one, or has made an offer on it.
- An offer or a loan is seen only by the two firms that it's between. Others who are shown the
  request see only how many it still needs.
- Someone who has only asked to join a firm, or has left it, is an outsider to it.
- An asker is never told who can see a request, or how many a partner could spare. All it's told is
  whether an offer that was made to it still stands.
- Following a loan shows nobody another firm's stock, bookings or loans with others. Asking to extend
  never depends on them, and only the lender is shown whether it can spare the lights or is short.

Lending:
- What a firm can spare is the lowest on any day of the loan, including the transport day on either
  side: what it owns, less its own bookings and what counts as lent.
- Late lights are never spare.
- Nobody offers more than they can spare, and no firm lends to itself.
- Dismiss and Withdraw only remove the offer that the person was shown, never a later one that looks
  the same. They're told that it has changed.
- A loan comes only from an offer that the asker accepted, and is never for more than was offered.
- No new loan is agreed on a note other than the one its lender offered on, even when an edit and an
  acceptance come at once.
- Neither accepting an offer nor agreeing to extend a loan overbooks the lender, even at once.
- A request is never overfilled, even if two offers are accepted at once.
- An agreed loan is only changed by canceling, sending, checking in, writing off or extending it, and
  none of those is undone. A sent loan can't be canceled, and a canceled one can't be sent.
- Every light that was sent is exactly one of out, back or lost, even when two people act at once.
- No request has two reminders in a day, even when two people press at once.
- A reminder changes no offer or loan, nor what the request asks for.

On the page:
- A stock figure that someone typed is never dropped without their being told, within the limit that
  README.md gives.
- Someone else's change never alters the quantity that's sent from a form that a person has begun to
  fill in, unless it stops their press and shows them the new figure.

## Other rules
- No two equipment types have the same name, whatever their capitals. A type is retired, and never
  removed.
- A person belongs to one firm. No two firms have the same name, unless one is suspended.
- A firm's new name needs no approval.
- Every admitted firm is a partner of all the others, and the stock that it enters is taken on trust.
- A firm that's turned down is removed, and its founder can register again.
- All of a firm's people are equals. Any of them can remove another, but the last one who can sign
  in can't leave.
- Disabling an admitted firm's last person who can sign in also suspends that firm, in the same
  step, and the coordinator is told so. Someone who has only asked to join doesn't count. Enabling
  the person doesn't readmit the firm.
- Admitting or readmitting a firm where nobody can sign in is refused, with the reason. One that an
  earlier build left admitted in that state is for the coordinator to suspend.
- A firm may overbook itself, by booking more than it owns or lowering its stock, even after it has
  agreed to lend. The loan stands, and the firm is shown how many it's short.
- Leaving Stock by a link, Back or Sign out saves a changed number. If it can't be saved, the person
  is told, and can stay to mend it unless it was already on its way. The browser asks before a reload
  or a closed tab drops one.
- A firm's own bookings get no transport days.
- Equipment that a firm has borrowed is never counted as spare.
- A booking or a loan lasts two years at most, and no count is over 99,999.
- A retired type can't go in a new booking or request. Those that have it carry on. It stays on a
  firm's stock list while the firm owns some or is short of it.
- A booking can't be given dates that have wholly passed.
- The board marks a shortage as asked for only if the firm's open requests would make up for all of
  it from tomorrow on. Otherwise Ask fills in the first days that they leave short.
- A firm is only warned of being short from today on, on the board and for each booking.
- Days begin and end in the server's time zone.
- A request can start tomorrow at the earliest, and takes offers until its first transport day ends.
- A request's quantity and note can be changed, but not its type or dates. Closing it is final.
- A rival that's shown a request may see how many are still needed.
- A suspended firm can't ask, remind, offer or accept. It keeps its records, and its agreed loans
  stand. Asking to extend a loan and agreeing to it need both firms to be admitted. Its other steps
  don't.
- A firm has one offer on a request at a time, for no more than is still needed. An offer holds
  nothing back, so the same lights can be offered to two askers, and the first to accept gets them.
- The offer form suggests the need if the firm can spare all that's still needed, and otherwise
  starts empty. The lender sees what it can spare either way.
- That suggestion follows the need until someone types in any of the form's fields. The form then
  keeps its quantity until the offer is made or the page is reloaded, even if it leaves the board for
  a while. The form for changing an offer closes if the firm can't offer any.
- An offer is made on the note that its lender was looking at. If that has changed since their page
  showed it, making or changing the offer is refused, and they're shown the new note.
- While a request's note differs at all from the one that an offer was made on, none of that offer
  can be accepted, and it isn't counted. The asker sees that it's waiting for the lender to confirm,
  and may still decline it. Changing the note back frees it.
- The lender of such an offer sees both notes, and can withdraw it or confirm it. Confirming is
  offering the same again, with the usual limits and mail.
- An offer from before notes were recorded counts as made on its request's note at the upgrade.
- An asker may accept part of an offer, and the rest of it lapses. A quantity that they've typed
  beside a lender's offer stays until they accept or decline, even if the offer changes, or goes and
  comes back.
- An offer can only be accepted, even in part, while its lender can spare all of it. Otherwise an
  asker could find out what a lender has by trying smaller numbers.
- An asker may narrow down a lender's spare by agreeing and canceling real loans, since the lender
  sees each one.
- A lender whose offer is declined, or accepted, can offer again.
- Either firm may cancel a loan until it's marked as sent or its first transport day ends. Its
  request then needs that many again, and the offers that were still waiting come back, unless it has
  been closed.
- Both firms see the note that a loan was agreed on, apart from the lender's terms. A loan from
  before notes were recorded has none.
- A loan's return day is the transport day after its last day. The lender may mark the whole loan as
  sent, once, from its first transport day to its return day. One that's never marked goes by its
  dates, and can't be checked in, written off or extended.
- The lender checks lights in by lots, each from 1 up to those still out. They count as lent through
  that day, and the borrower stops counting them from that day.
- Lights still out when the return day ends are late. They count as lent on every later day until
  they're checked in, written off or extended, so a shortage may have no end date, and Ask then leaves
  the last day blank. The borrower doesn't count them past the last day. Other loans stand.
- Both boards show each late loan, with how many lights and days, and the lender's shows each ask to
  extend. A late loan has no trip, and a trip back is for the lights that are still out.
- Lights that the lender writes off count as neither lent nor borrowed from that day. Its stock falls
  by as many, stopping at 0. It's shown the new figure first, so writing off is refused if its stock
  has changed since.
- The borrower of a sent loan may ask to keep all that's still out until a later last day, which is
  today or after and within the loan's two years. A new ask replaces the last. It holds nothing back,
  and lapses once its date has passed or nothing is out. Withdrawing or declining is refused if the
  ask isn't the one that was shown, even if it's for the same date.
- Agreeing is refused if the lender would then have promised more than it owns on any added day from
  today on, including the new return day. The old return day isn't an added one. Agreeing moves the
  loan's last day and return day for both firms. Agree is disabled while the lender is shown that it
  can't spare them.
- Sending, checking in, writing off and agreeing are refused if the loan or its ask has changed since
  the page showed it, even if it has changed back.
- Both firms see when a loan was sent, and how many are back, lost and still out. A sent loan is
  current until none is out, and is then finished and past.
- No step of a sent loan changes its request's dates, or how many that counts as filled. A request
  goes to Past by its own dates, even while one of its loans is late or extended.
- Each step of a sent loan, including each ask, withdrawal and answer, mails the other firm's people.
  Becoming late or lapsing sends no mail.
- A firm's people are mailed when a need that they can help with is posted, when they get an offer,
  when theirs is accepted, and when the other side cancels a loan. Each can turn that off. A need
  that they can only help with later shows on the board, with no mail unless there's a reminder.
- They're also mailed when a change of note puts their offer on hold, if the request is open after
  that change. There's no such mail for an offer that's declined or was already waiting to be confirmed.
- While a request is filled, a lender's board says that its offer can still be accepted if the request
  opens again, unless it's withdrawn.
- When a filled request opens again, by a cancellation or a higher quantity, each firm with an offer on
  it that isn't declined is mailed, if both firms are admitted, whatever it can spare just then. The
  mail says that the request is open again with their offer still on it. It gives the asker, the type,
  the dates and how many they offered, links to the board, and names no other lender. If the offer is
  on hold over the note, they're asked to confirm instead. Nobody gets both for one change.
- An open request can have one reminder a day, starting on the day that it's posted. It's for every
  admitted partner that hasn't answered. If there's none it's refused, which doesn't use up the day.
- A partner has answered if it has an offer on the request, even a declined one, or a loan from it,
  even a canceled one. A withdrawn offer is no answer, and nor is a declined one that its lender has
  dismissed.
- A reminder is mailed to those partners' people, if their firm can help and they haven't turned mail
  off. It says that it's a reminder, gives the asker, the type, the dates and how many are still
  needed as it's sent, and links to the board. A partner that can spare none is counted all the same.
- A request's page shows the day of its last reminder, and how many partners that was for, whatever
  their mail settings or stock. It still does once the request is no longer open.
