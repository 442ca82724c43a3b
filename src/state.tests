// These tests break each rule on purpose. The mutations never do, so nothing else would notice if a
// rule were weakened or removed.
import ./rows { FirmDetails, Lot, Name, Note, Quantity, Standing }
import ./helpers/in_march { days, march }

const coordinator = Role.coordinator.rank()

// Only this module can build a State, since the stamp is read-only.
pub fn empty_state() -> State { State {} }

fn firm(name: Name, standing: Standing = :admitted) -> Firm {
  Firm { details: FirmDetails { name, town: "Leeds", phone: "0113 496" }, standing }
}

fn seat(firm_id: Str, is_confirmed: Bool = true) -> Seat {
  Seat { firm_id, email: "", is_confirmed }
}

const need = Request {
  asker_id: "apex",
  equipment_id: "spot",
  dates: days(10, 12),
  quantity: 10,
  note: "Indoors",
}

fn offer_of(quantity: Quantity, is_declined: Bool = false) -> Offer {
  Offer { quantity, note: "", made_at: Moment.epoch(), is_declined, request_note: need.note }
}

// Ann works at Apex, which needs ten spots, Bo at Beam and Cy at Cue. Those have eight each, and
// Beam has offered six. Di has only asked to join Apex.
fn sample_state() -> State {
  var sample = State {}
  for (user_id, firm_id) in [("ann", "apex"), ("bo", "beam"), ("cy", "cue")] {
    sample.firms.insert(firm_id, firm(Name(firm_id)))
    sample.seats.insert(user_id, seat(firm_id))
  }

  sample.seats.insert("di", seat("apex", is_confirmed: false))
  sample.requests.insert("need", need)
  sample.stock.insert(("beam", "spot"), Private("beam", Stock { owned: 8 }))
  sample.stock.insert(("cue", "spot"), Private("cue", Stock { owned: 8 }))
  sample.offers.insert(("need", "beam"), offer_of(6))
  sample.equipment.insert("spot", Equipment { name: "Spot", category: :moving })
  sample
}

// Returns the name of the rule that this edit would break, or none if it's allowed.
fn broken_rule(before: State, user_id: Str, role: Int, make_edit: fn(edit State)) -> Text? {
  var after = copy before, tx = saved_state.fake_tx(user_id, Moment.epoch(), role)
  make_edit(edit after)
  saved_state.run_rules(before, after, edit tx)
  tx.broken_rule.map(rule => "{rule}")
}

fn allows(user_id: Str, role: Int = 0, make_edit: fn(edit State)) -> Bool {
  broken_rule(sample_state(), user_id, role, make_edit) is none
}

// Whether the edit is refused by a rule that has these words in its name.
fn refuses(words: Str, user_id: Str, role: Int = 0, make_edit: fn(edit State)) -> Bool {
  broken_rule(sample_state(), user_id, role, make_edit) is some(rule) and rule.contains(words)
}

// The same, once `prepare` has edited the sample.
fn refuses_after(
  prepare: fn(edit State),
  words: Str,
  user_id: Str,
  make_edit: fn(edit State),
) -> Bool {
  var before = sample_state()
  prepare(edit before)
  broken_rule(before, user_id, 0, make_edit) is some(rule) and rule.contains(words)
}

test "only a coordinator can set someone else's name" {
  expect allows("ann", db => db.names.put("ann", "Ann"))
  expect refuses("else's name", "bo", db => db.names.put("ann", "Ann"))
  expect allows("bo", coordinator, db => db.names.put("ann", "Ann"))
}

test "only a coordinator changes the equipment list, and no type is removed" {
  hazer = Equipment { name: "Hazer", category: :effects }
  expect allows("zoe", coordinator, db => db.equipment.put("hazer", hazer))
  expect refuses("equipment list", "ann", db => db.equipment.put(each("spot", "hazer"), hazer))
  expect refuses("equipment list", "zoe", coordinator, db => db.equipment.remove("spot"))
}

test "only a coordinator admits or suspends a firm" {
  expect allows("ed", db => db.firms.put("new", firm("New", :waiting)))
  expect refuses("admits", "ed", db => db.firms.put("new", firm("New")))
  expect refuses("admits", "ann", db => db.firms.put("apex", firm("apex", :suspended)))
  expect allows("zoe", coordinator, db => db.firms.put("apex", firm("apex", :suspended)))
}

test "only a firm's people change its details, and an admitted firm isn't removed" {
  expect allows("ann", db => db.firms.put("apex", firm("Apex Lights")))
  expect refuses("details", each("bo", "di"), coordinator, db => db.firms.put("apex", firm("X")))
  expect refuses("details", "ann", coordinator, db => db.firms.remove("apex"))
}

test "only its founder or a coordinator removes a waiting firm, and no firm goes back to waiting" {
  var before = sample_state()
  before.firms.put("apex", firm("apex", :waiting))
  expect broken_rule(before, "ann", 0, db => db.firms.remove("apex")) is none
  expect broken_rule(before, "zoe", coordinator, db => db.firms.remove("apex")) is none
  expect broken_rule(before, each("bo", "di"), 0, db => db.firms.remove("apex")) is some(rule)
    and rule.contains("its founder")
  expect refuses(
    "back to waiting",
    "zoe",
    coordinator,
    db => db.firms.put("apex", firm("apex", :waiting)),
  )
}

test "only a firm's people let someone into it" {
  expect allows("ann", db => db.seats.put("di", seat("apex")))
  expect refuses("let someone", each("bo", "di"), db => db.seats.put("di", seat("apex")))
  expect refuses("let someone", "zoe", coordinator, db => db.seats.put("zoe", seat("apex")))
}

test "people take their own seats, and only a colleague takes one away" {
  expect allows("ed", db => db.seats.put("ed", seat("apex", is_confirmed: false)))
  expect refuses("own seats", "ann", db => db.seats.put("ed", seat("apex")))
  expect allows(each("ann", "di"), db => db.seats.remove("di"))
  expect refuses("own seats", each("bo", "di"), coordinator, db => db.seats.remove("ann"))
}

test "a firm's last person can't leave" {
  expect refuses("last person", "ann", db => db.seats.remove("ann"))
  expect refuses("last person", "ann", db => db.seats.put("ann", seat("apex", is_confirmed: false)))
  expect allows("ann", db => {
    db.seats.put("di", seat("apex"))
    db.seats.remove("ann")
  })
}

test "a colleague whose account is disabled doesn't count as staying" {
  var before = sample_state(), tx = saved_state.fake_tx("ann", Moment.epoch())
  di = members.add_account(edit tx, "di@example.com", members.no_password(), database).id
  before.seats.put(di, seat("apex"))
  var after = copy before
  after.seats.remove("ann")
  expect rules.someone_stays(before, after, tx.members)

  members.disable(edit tx, di, members.allowed_by_app(), database)
  saved_state.run_rules(before, after, edit tx)
  expect tx.broken_rule is some(rule) and "{rule}".contains("last person")
}

test "a firm is only admitted if someone there can sign in" {
  var before = sample_state(), tx = saved_state.fake_tx("zoe", Moment.epoch(), coordinator)
  ed = members.add_account(edit tx, "ed@example.com", members.no_password(), database).id
  (is_confirmed, is_disabled) = (each(true, false), each(true, false))
  before.firms.put("new", firm("New", each(Standing.waiting, :suspended)))
  before.seats.put(ed, seat("new", is_confirmed))
  if is_disabled {
    members.disable(edit tx, ed, members.allowed_by_app(), database)
  }

  var after = copy before
  after.firms.put("new", firm("New"))
  saved_state.run_rules(before, after, edit tx)
  expect if is_confirmed and not is_disabled {
    tx.broken_rule is none
  } else {
    tx.broken_rule is some(rule) and "{rule}".contains("someone there")
  }
}

test "only a firm's people change its stock" {
  row = Private("apex", Stock { owned: 3 })
  expect allows("ann", db => db.stock.put(("apex", "spot"), row))
  expect refuses(
    "its stock",
    each("bo", "di"),
    coordinator,
    db => db.stock.put(("apex", "spot"), row),
  )
  expect refuses("its stock", "ann", db => db.stock.put(("apex", "spot"), Private("beam", Stock {
    owned: 3,
  })))
}

test "only a firm's people change its bookings" {
  gala = Booking { title: "Gala", dates: days(10, 12), lines: [] }
  expect allows("ann", db => db.bookings.put(("apex", "1"), Private("apex", gala)))
  expect refuses("bookings", "bo", db => db.bookings.put(("apex", "1"), Private("apex", gala)))
  expect refuses("bookings", "bo", db => db.bookings.put(("beam", "1"), Private("apex", gala)))
}

test "only the asker changes a request, and never its type or dates" {
  expect allows("ann", db => db.requests.put("more", need))
  expect refuses("the asker", each("bo", "di"), db => db.requests.put("more", need))

  amended = each(
    Request { ..need, quantity: 11 },
    Request { ..need, note: "!" },
    Request { ..need, is_closed: true },
  )
  expect allows("ann", db => db.requests.put("need", amended))
  expect refuses("the asker", "bo", db => db.requests.put("need", amended))

  moved = each(Request { ..need, dates: days(10, 13) }, Request { ..need, equipment_id: "wash" })
  expect refuses("the asker", "ann", db => db.requests.put("need", moved))
  expect refuses("the asker", "ann", db => db.requests.remove("need"))
}

const closed_need = Request { ..need, is_closed: true }

test "closing a request is final" {
  amended = each(need, Request { ..closed_need, quantity: 11 })
  expect refuses_after(
    db => db.requests.put("need", closed_need),
    "is final",
    "ann",
    db => db.requests.put("need", amended),
  )
}

test "a new request is for a type that's on the list, and isn't retired" {
  var before = sample_state()
  before.equipment.put("spot", Equipment { name: "Spot", category: :moving, is_retired: true })
  another = Request { ..need, equipment_id: each("spot", "unlisted") }
  expect broken_rule(before, "ann", 0, db => db.requests.put("more", another)) is some(rule)
    and rule.contains("isn't retired")
  expect broken_rule(before, "ann", 0, db => db.requests.put("need", closed_need)) is none
}

test "only the lender words an offer, and only the asker declines it" {
  expect allows("bo", db => db.offers.put(("need", "beam"), offer_of(7)))
  expect refuses(
    "words an offer",
    each("ann", "cy"),
    db => db.offers.put(("need", "beam"), offer_of(7)),
  )
  expect refuses("words an offer", "ann", db => db.offers.put(("need", "apex"), offer_of(1)))
  expect allows("ann", db => db.offers.put(("need", "beam"), offer_of(6, is_declined: true)))
  expect refuses(
    "words an offer",
    "cy",
    db => db.offers.put(("need", "beam"), offer_of(6, is_declined: true)),
  )
  expect refuses("words an offer", "cy", db => db.offers.remove(("need", "beam")))
}

test "nobody offers more than they can spare" {
  expect allows("cy", db => db.offers.put(("need", "cue"), offer_of(8)))
  expect refuses("can spare", "cy", db => db.offers.put(("need", "cue"), offer_of(9)))
}

test "nobody offers more than is still needed" {
  too_little = each(Request { ..need, quantity: 7 }, Request { ..need, filled: 3 }, closed_need)
  expect refuses_after(
    db => db.requests.put("need", too_little),
    "still needed",
    "cy",
    db => db.offers.put(("need", "cue"), offer_of(8)),
  )
}

fn loan_of(quantity: Quantity, lender_id: Str = "beam") -> Loan {
  Loan {
    request_id: "need",
    lender_id,
    borrower_id: "apex",
    equipment_id: "spot",
    dates: days(10, 12),
    quantity,
    note: "",
    request_note: need.note,
  }
}

// Does what accepting an offer would, without any of its checks.
fn force_loan(edit db: State, loan: Loan) {
  db.offers.remove(("need", loan.lender_id))
  _ = db.requests.update("need", request => { request.filled += loan.quantity })
  db.loans.insert(loan.lender_id, loan)
}

test "a loan comes from an offer that the asker accepts" {
  expect allows("ann", db => force_loan(edit db, loan_of(each(1, 6))))
  expect refuses("an offer that", "bo", db => force_loan(edit db, loan_of(6)))
  not_offered = each(
    loan_of(7),
    loan_of(1, "cue"),
    Loan { ..loan_of(6), dates: days(10, 13) },
    Loan { ..loan_of(6), equipment_id: "wash" },
    Loan { ..loan_of(6), note: "Free" },
  )
  expect refuses("an offer that", "ann", db => force_loan(edit db, not_offered))
}

test "a loan uses up its offer, and can't come from a declined one or a closed request" {
  expect refuses("an offer that", "ann", db => {
    force_loan(edit db, loan_of(6))
    db.offers.put(("need", "beam"), offer_of(6))
  })

  is_declined = each(true, false)
  expect refuses_after(
    db => if is_declined {
      db.offers.put(("need", "beam"), offer_of(6, is_declined))
    } else {
      db.requests.put("need", closed_need)
    },
    "an offer that",
    "ann",
    db => force_loan(edit db, loan_of(6)),
  )
}

test "an offer keeps the note that it was made on" {
  other: Note? = each(some(Note("Outdoors")), none)
  made = Offer { ..offer_of(6), request_note: other }
  declined = Offer { ..made, is_declined: true }
  expect refuses("keeps the note", "bo", db => db.offers.put(("need", "beam"), made))
  expect refuses("keeps the note", "ann", db => db.offers.put(("need", "beam"), declined))
  expect refuses_after(
    db => db.requests.put("need", Request { ..need, note_at_upgrade: need.note }),
    "keeps the note",
    "ann",
    db => db.requests.put("need", Request { ..need, note_at_upgrade: other }),
  )
}

test "a loan is only agreed on the note that its lender offered on" {
  outdoors = Request { ..need, note: "Outdoors" }
  loan = Loan { ..loan_of(6), request_note: each(some(need.note), some(outdoors.note), none) }
  expect allows("ann", db => force_loan(edit db, loan)) == (loan.request_note == need.note)
  expect refuses_after(
    db => db.requests.put("need", outdoors),
    "offered on",
    "ann",
    db => force_loan(edit db, loan),
  )
  expect refuses("offered on", "ann", db => {
    db.requests.put("need", outdoors)
    force_loan(edit db, loan)
  })
}

test "a loan's note isn't changed, even as it's canceled" {
  expect refuses_after(db => force_loan(edit db, loan_of(6)), "by canceling", "ann", db => {
    db.loans.put("beam", Loan { ..loan_of(6), canceled_by: "apex", request_note: "Outdoors" })
    db.requests.put("need", need)
  })
}

test "a loan never overbooks its lender" {
  var before = sample_state()
  before.stock.put(("beam", "spot"), Private("beam", Stock { owned: 5 }))
  before.offers.put(("need", "cue"), offer_of(4))
  expect broken_rule(before, "ann", 0, db => force_loan(edit db, loan_of(5))) is none
  expect broken_rule(before, "ann", 0, db => force_loan(edit db, loan_of(6))) is some(rule)
    and rule.contains("overbooks")
  two_at_once = broken_rule(before, "ann", 0, db => {
    force_loan(edit db, loan_of(1))
    force_loan(edit db, loan_of(1, "cue"))
  })

  expect two_at_once is some(rule) and rule.contains("overbooks")
}

test "a request is filled by just the sum of its loans" {
  expect refuses("sum of its loans", "ann", db => db.requests.put("need", Request {
    ..need,
    filled: 1,
  }))

  expect refuses("sum of its loans", "ann", db => {
    force_loan(edit db, loan_of(6))
    db.requests.put("need", need)
  })
}

test "only one of its firms cancels a loan, and that changes nothing else" {
  var before = sample_state()
  force_loan(edit before, loan_of(6))
  (user_id, canceled_by, quantity, is_allowed) = each(
    ("ann", "apex", 6, true),
    ("bo", "beam", 6, true),
    ("cy", "cue", 6, false),
    ("ann", "beam", 6, false),
    ("ann", "apex", 5, false),
  )
  outcome = broken_rule(before, user_id, 0, db => {
    db.loans.put("beam", Loan { ..loan_of(quantity), canceled_by })
    db.requests.put("need", need)
  })

  expect (outcome is none) == is_allowed
}

test "a loan is never removed, and canceling it is final" {
  expect refuses_after(db => force_loan(edit db, loan_of(6)), "by canceling", "ann", db => {
    db.loans.remove("beam")
    db.requests.put("need", need)
  })

  canceled = Loan { ..loan_of(6), canceled_by: "beam" }
  expect refuses_after(db => db.loans.put("beam", canceled), "by canceling", "ann", db => {
    db.loans.put("beam", loan_of(6))
    db.requests.put("need", Request { ..need, filled: 6 })
  })
}

test "only admitted firms ask, offer and accept, but a suspended one can back out" {
  firm_id = each("apex", "beam")
  var before = sample_state()
  before.firms.put(firm_id, firm(Name(firm_id), :suspended))
  refusal = some(Text("only admitted firms ask, offer and accept"))
  expect broken_rule(before, "bo", 0, db => db.offers.put(("need", "beam"), offer_of(7))) == refusal
  expect broken_rule(before, "ann", 0, db => force_loan(edit db, loan_of(6))) == refusal
  amending =
    broken_rule(before, "ann", 0, db => db.requests.put("need", Request { ..need, quantity: 11 }))
  expect amending == if firm_id == "apex" { refusal } else { none }

  expect broken_rule(before, "bo", 0, db => db.offers.remove(("need", "beam"))) is none
  expect broken_rule(before, "ann", 0, db => db.requests.put("need", closed_need)) is none
}

// ## The steps of a sent loan

fn day_of(day: Int) -> Int { march(day).day_number() }

// Returns the rule that's broken if the user takes Beam's loan one step, on this day of March.
fn rule_for_step(user_id: Str, day: Int, previous: Loan, loan: Loan) -> Text? {
  var before = sample_state()
  force_loan(edit before, previous)
  broken_rule(before, user_id, 0, db => {
    db.stamp = Stamp { day: day_of(day) }
    db.loans.put("beam", Loan { ..loan, revision: loan.revision + 1 })
  })
}

fn is_no_step(user_id: Str, day: Int, previous: Loan, loan: Loan) -> Bool {
  rule_for_step(user_id, day, previous, loan) is some(rule) and rule.contains("or a step")
}

fn sent_on(day: Int) -> Loan { Loan { ..loan_of(6), sent_on: day_of(day) } }

test "only the lender marks a loan as sent, once, from one transport day to the other" {
  for day in [9, 13] {
    expect rule_for_step("bo", day, loan_of(6), sent_on(day)) is none
  }

  for day in [8, 14] { expect is_no_step("bo", day, loan_of(6), sent_on(day)) }
  expect is_no_step(each("ann", "cy"), 9, loan_of(6), sent_on(9))
  expect is_no_step("bo", 10, loan_of(6), sent_on(9))
  expect is_no_step("bo", 10, sent_on(9), sent_on(10))
  expect is_no_step("bo", 10, sent_on(9), loan_of(6))
  expect is_no_step("bo", 9, loan_of(6), Loan { ..sent_on(9), note: "Free" })
  expect is_no_step("bo", 9, loan_of(6), Loan { ..sent_on(9), revision: -1 })
  expect refuses("an offer that", "ann", db => force_loan(edit db, sent_on(9)))
}

fn lot(quantity: Quantity, day: Int) -> Lot { Lot { day: day_of(day), quantity } }

fn counted(is_lost: Bool, lots: List<Lot>) -> Loan {
  if is_lost { Loan { ..sent_on(9), lost: lots } } else { Loan { ..sent_on(9), back: lots } }
}

test "only the lender checks lights in or writes them off, as of today, and that's never undone" {
  is_lost = each(false, true)
  earlier = counted(is_lost, [lot(2, 10)])
  expect rule_for_step("bo", 10, earlier, counted(is_lost, [lot(6, 10)])) is none
  expect rule_for_step("bo", 11, earlier, counted(is_lost, [lot(2, 10), lot(1, 11)])) is none
  expect is_no_step(each("ann", "cy"), 10, earlier, counted(is_lost, [lot(6, 10)]))
  rewritten = each(
    counted(is_lost, []),
    counted(not is_lost, [lot(2, 11)]),
    counted(is_lost, [lot(3, 10)]),
    counted(is_lost, [lot(3, 11)]),
    counted(is_lost, [lot(2, 10), lot(1, 12)]),
  )
  expect is_no_step("bo", 11, earlier, rewritten)
  expect is_no_step("bo", 9, loan_of(6), counted(is_lost, [lot(1, 9)]))
}

fn asking_for(day: Int) -> Loan { Loan { ..sent_on(9), asked_until: march(day) } }

test "only the borrower asks to extend a loan, and either firm may drop the ask" {
  new_ask = Loan { ..asking_for(15), ask_number: 1 }
  expect rule_for_step("ann", 15, each(sent_on(9), asking_for(20)), new_ask) is none
  expect is_no_step(each("bo", "cy"), 15, sent_on(9), new_ask)
  expect is_no_step("ann", 16, sent_on(9), new_ask)
  expect is_no_step("ann", 15, sent_on(9), Loan { ..new_ask, back: [lot(1, 15)] })
  expect is_no_step("ann", 15, sent_on(9), Loan { ..new_ask, ask_number: 0 })
  expect rule_for_step(each("ann", "bo"), 15, asking_for(15), sent_on(9)) is none
  expect is_no_step("cy", 15, asking_for(15), sent_on(9))
}

fn extended_to(day: Int) -> Loan { Loan { ..sent_on(9), dates: days(10, day) } }

test "only the lender extends a loan, and only to the day that's being asked for" {
  expect rule_for_step("bo", 15, asking_for(15), extended_to(15)) is none
  expect is_no_step(each("ann", "cy"), 15, asking_for(15), extended_to(15))
  expect is_no_step("bo", 15, each(sent_on(9), asking_for(14), asking_for(16)), extended_to(15))
  expect is_no_step("bo", 16, asking_for(15), extended_to(15))
  expect is_no_step("bo", 15, asking_for(15), Loan { ..sent_on(9), dates: days(11, 15) })
}

test "a loan isn't extended, or asked to be, while either firm is suspended" {
  firm_id = each("apex", "beam")
  (user_id, loan) = each(("bo", extended_to(15)), ("ann", Loan { ..asking_for(16), ask_number: 1 }))
  expect refuses_after(
    db => {
      force_loan(edit db, asking_for(15))
      db.firms.put(firm_id, firm(Name(firm_id), :suspended))
    },
    "or a step",
    user_id,
    db => db.loans.put("beam", Loan { ..loan, revision: 1 }),
  )
}

test "extending a loan never overbooks its lender" {
  var before = sample_state()
  force_loan(edit before, asking_for(15))
  (quantity, first, fits) = each((Quantity(2), 17, true), (3, 17, false), (3, 18, true))
  before.loans.insert("next", Loan { ..loan_of(quantity), dates: days(first, 20) })
  expect broken_rule(before, "bo", 0, db => db.loans.put("beam", Loan {
    ..extended_to(15),
    revision: 1,
  })) == if fits { none } else { "extending a loan never overbooks its lender" }
}

test "late lights aren't offered or lent" {
  var before = sample_state()
  before.loans.insert("earlier", Loan { ..loan_of(3), dates: days(2, 3), sent_on: day_of(1) })
  for (day, is_late) in [(4, false), (5, true)] {
    before.stamp = Stamp { day: day_of(day) }
    offered = broken_rule(before, "bo", 0, db => db.offers.put(("need", "beam"), offer_of(7)))
    lent = broken_rule(before, "ann", 0, db => force_loan(edit db, loan_of(6)))
    expect offered == if is_late { "nobody offers more than they can spare" } else { none }
    expect lent == if is_late { "a loan never overbooks its lender" } else { none }
  }
}

// ## Reminders

// Returns the rule that's broken if the user saves a reminder for `day`, when it's `today`.
fn rule_for_reminder(before: State, user_id: Str, today: Int, day: Int) -> Text {
  rule = broken_rule(before, user_id, coordinator, db => {
    db.stamp = Stamp { day: day_of(today) }
    db.reminders.put("need", Reminder { day: day_of(day), partner_count: 1 })
  })

  rule else "none"
}

test "only an admitted asker reminds partners, and only of an open request" {
  var before = sample_state()
  expect rule_for_reminder(before, "ann", 9, 9) == "none"
  expect rule_for_reminder(before, each("bo", "di", "zoe"), 9, 9).contains("reminds partners")
  expect rule_for_reminder(before, "ann", 10, 10).contains("reminds partners")
  match each("suspended", "closed", "filled", "unknown") {
    "suspended" => before.firms.put("apex", firm("apex", :suspended))
    "closed" => before.requests.put("need", closed_need)
    "filled" => before.requests.put("need", Request { ..need, filled: 10 })
    else => before.requests.remove("need")
  }

  expect rule_for_reminder(before, "ann", 9, 9).contains("reminds partners")
}

test "a request has one reminder a day, which is never removed or given another day" {
  var before = sample_state()
  before.reminders.insert("need", Reminder { day: day_of(5), partner_count: 2 })
  expect rule_for_reminder(before, "ann", 6, 6) == "none"
  (today, day) = each((5, 5), (4, 4), (5, 6), (6, 5), (7, 6), (6, 7))
  expect rule_for_reminder(before, "ann", today, day) == "a request has one reminder a day"

  before.stamp = Stamp { day: day_of(6) }
  expect broken_rule(before, "ann", 0, db => db.reminders.remove("need"))
    == "a request has one reminder a day"
}

// ## The date

test "a change that goes by the date records it" {
  stale = Stamp { at: Moment.epoch() - 1s }
  expect refuses_after(
    db => { db.stamp = stale },
    "records it",
    "bo",
    db => db.offers.put(("need", "beam"), offer_of(7)),
  )
  expect refuses_after(
    db => { db.stamp = stale },
    "records it",
    "ann",
    db => force_loan(edit db, loan_of(6)),
  )
  expect refuses_after(
    db => { db.stamp = stale },
    "records it",
    "ann",
    db => db.reminders.put("need", Reminder { day: 0, partner_count: 1 }),
  )
  expect refuses_after(db => force_loan(edit db, loan_of(6)), "records it", "bo", db => {
    db.stamp = Stamp { at: Moment.epoch() - 1s, day: day_of(9) }
    db.loans.put("beam", Loan { ..sent_on(9), revision: 1 })
  })
}
