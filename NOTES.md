# Notes

## Open questions
None.

## Rules that must always hold
Who may do what:
- A visitor can only sign in, join or reset a password.
- A newcomer with no firm sees the names and towns of the admitted firms, and nothing else. They can
  register a firm or ask to join one.
- Only a coordinator changes the equipment list, and admits or suspends a firm. They see every
  firm's details and people. An admin is a coordinator who can also give out roles.
- Only a firm's own people let someone into it. A coordinator can't.
- No change leaves an admitted firm newly without anyone who can sign in.
- Only a firm's own people change its details, stock, bookings, requests and offers.
- Only the asker's people remind partners of a request.
- Only a loan's lender marks it as sent, checks lights in, writes them off, and answers an ask to
  extend it. Only its borrower makes or withdraws that ask.

What stays private:
- Nobody outside a firm sees its stock or its bookings, not even a coordinator.
- A firm sees a partner's request only if it can spare at least one, or has made an offer on it.
- An offer or a loan is seen only by the two firms that it's between. Others who are shown the
  request see only how many it still needs.
- Someone who has only asked to join a firm, or has left it, is an outsider to it.
- An asker is never told who can see a request, or how many a partner could spare. All it's told is
  whether an offer that was made to it still stands.
- Following a loan shows nobody another firm's stock, bookings or loans with others. Asking to extend
  never depends on them, and only the lender is shown whether it can spare the lights or is short.

Lending:
- What a firm can spare is the lowest on any day of the loan, including the transport day on either
  side: what it owns, less its own bookings and what counts as lent.
- Late lights are never spare.
- Nobody offers more than they can spare, and no firm lends to itself.
- Dismiss and Withdraw only remove the offer that the person was shown, never a later one that looks
  the same. They're told that it has changed.
- A loan comes only from an offer that the asker accepted, and is never for more than was offered.
- No new loan is agreed on a note other than the one its lender offered on, even when an edit and an
  acceptance come at once.
- Neither accepting an offer nor agreeing to extend a loan overbooks the lender, even at once.
- A request is never overfilled, even if two offers are accepted at once.
- An agreed loan is only changed by canceling, sending, checking in, writing off or extending it, and
  none of those is undone. A sent loan can't be canceled, and a canceled one can't be sent.
- Every light that was sent is exactly one of out, back or lost, even when two people act at once.
- No request has two reminders in a day, even when two people press at once.
- A reminder changes no offer or loan, nor what the request asks for.

On the page:
- A stock figure that someone typed is never dropped without their being told, within the limit that
  README.md gives.
- Someone else's change never alters the quantity that's sent from a form that a person has begun to
  fill in, unless it stops their press and shows them the new figure.

## Other rules
README.md gives more, under "Its limits". Days begin and end in the server's time zone.

### Firms and people
- A person belongs to one firm, and all of its people are equals. The last who can sign in can't leave.
- No two firms have the same name, unless one is suspended.
- A firm that's turned down is removed, and its founder can register again.
- A suspended firm can't ask, remind, offer or accept, and no loan of its own can be extended or
  asked to be. It keeps its records and its agreed loans, and can take their other steps.
- Disabling an admitted firm's last person who can sign in suspends that firm, and the coordinator is
  told so. Someone who has only asked to join doesn't count. A firm is only admitted or readmitted
  while someone there can sign in, and enabling them doesn't readmit it.

### Equipment, stock and bookings
- No two equipment types have the same name, whatever their capitals.
- A type is retired, and never removed. It then can't go in a new booking or request, and stays on a
  firm's stock list only while the firm owns some or is short of it.
- A booking or a loan lasts two years at most, and no count is over 99,999.
- A booking can't be given dates that have wholly passed.
- Equipment that a firm has borrowed is never counted as spare.
- A firm is only warned of being short from today on. The board marks a shortage as asked for only if
  the firm's open requests would make up for all of it from tomorrow on. Otherwise Ask fills in the
  first days that they leave short, with the last day blank if the shortage has no end.
- If a changed stock figure can't be saved as its screen is left, the person can stay to mend it,
  unless it was already on its way.

### Requests and reminders
- A request can start tomorrow at the earliest, and takes offers until its first transport day ends.
- A request's quantity and note can be changed, but not its type or dates. Closing it is final.
- A request goes to Past by its own dates, even while one of its loans is late or extended.
- An open request can have one reminder a day, for every admitted partner that hasn't answered. If
  there's none it's refused, which doesn't use up the day.
- A partner has answered if it has an offer on the request, even a declined one, or a loan from it,
  even a canceled one. An offer that has been withdrawn or dismissed is no answer.
- A request's page shows the day of its last reminder and how many partners that was for, even once
  the request is no longer open.

### Offers
- A firm has one offer on a request at a time, for no more than is still needed. It can offer again
  once that's declined or accepted.
- An offer holds nothing back, so the same lights can be offered to two askers, and the first to
  accept gets them.
- An asker may accept part of an offer, and the rest lapses. But its lender has to be able to spare
  all of it, or an asker could find out what a lender has by trying smaller numbers.
- An offer stays on a request that's filled, and its lender's board says that it can still be accepted
  if the request opens again.
- An offer is made on the note that its lender was looking at. If that has changed since their page
  showed it, making or changing the offer is refused, and they're shown the new note.
- An offer is on hold while its request's note differs at all from the one that it was made on. It
  then isn't counted, and the asker can decline it but not accept it. Its lender sees both notes, and
  can withdraw it or confirm it, which is offering the same again.
- The offer form suggests the need if the firm can spare all that's still needed, and otherwise
  starts empty.
- A suggested quantity follows others' changes until someone types in any of its form's fields. The
  form then keeps its quantity until the offer is made, accepted or declined, even if it leaves the
  screen for a while. The form for changing an offer closes if the firm can't offer any.

### Loans
- Both firms see the note that a loan was agreed on, the lender's terms, when it was sent, and how
  many are out, back and lost.
- Either firm may cancel a loan until it's marked as sent or its first transport day ends. Its request
  then needs that many again, unless it has been closed.
- A loan's return day is the transport day after its last day. The lender may mark the whole loan as
  sent, once, from its first transport day to its return day. Only then can it be checked in, written
  off or extended, and it's current until none is out.
- The lender checks in or writes off any number that are still out. Those that are checked in count as
  lent through that day, and those that are written off don't. The borrower stops counting both from
  that day, and never counts any past the last day.
- A write-off lowers the lender's stock by as many, stopping at 0. It's shown the new figure first.
- Lights still out when the return day ends are late, and count as lent on every later day until
  they're checked in, written off or extended. Both boards show how many are late, and by how many
  days. A late loan has no trip, and a trip back is for the lights that are still out.
- The borrower may ask to keep all that's still out until a later last day, which is today or after.
  The lender's board shows the ask. It replaces any earlier one, holds nothing back, and lapses once
  its date has passed or nothing is out.
- Agreeing moves the loan's last day and return day. It's refused, and Agree is disabled, if the lender
  would then have promised more than it owns on any day from today on that's after the old return
  day, up to and including the new one.
- Sending, checking in, writing off and agreeing are refused if the loan or its ask has changed since
  the page showed it, even if it has changed back, and so is a write-off if the stock differs.
  Withdrawing or declining is refused for any ask but the one shown, even one for the same date.

### Mail
Mail about lending goes to each of a firm's people who hasn't turned it off. It gives the other firm,
the type, how many and the dates, and is only sent for these:
- **A need or a reminder,** if the firm can help with it then. A reminder says that it's one. Both give
  how many are still needed as they're sent, and link to the board.
- **What the other firm does** in making, changing, confirming or accepting an offer, in canceling a
  loan, and in each step of a sent loan, including each ask, withdrawal and answer.
- **An offer that's back or on hold,** if it isn't declined and the change leaves its request open. It's
  back when a filled request opens again while both firms are admitted, whatever its lender can spare
  just then. Each change sends one mail at most, which links to the board and names no other lender.
  That asks them to confirm if the offer is on hold, whether it's newly so or is back.
