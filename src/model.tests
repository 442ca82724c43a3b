// Plays generated steps against the real server, and after each one compares what every firm is
// shown with a plain model. That's written from NOTES.md, and shares no code with the server.
import calls { Edit, Seen }
import server/scenarios { Checkpoint, TestClient, checkpoint, wait }
import ./board
import ./bookings { BookingDetails, Line }
import ./borrowing { Proposal }
import ./dispatch
import ./extensions
import ./lending { OfferState, OwnOffer, PartnerRequest }
import ./loans { ListedLoan }
import ./main { play }
import ./people
import ./planning
import ./reminders
import ./requests { Amendment, NewRequest }
import ./rows { Ask, Count, Note, Reminder }
import ./tracking { Tracking }
import ./helpers/accounts { admit_firm, founder, id_of, signed_in, suspend_firm }
import ./helpers/deals { close_request, offer_from, offering, own_offer, revising, taking_back }
import ./helpers/in_march { days, march }
import ./helpers/shelves { add_type, owned_by, set_stock }
import ./helpers/watching { inbox, quiet_checkpoint }

type FirmNumber = Int where 0 <= it <= 2
type TypeNumber = Int where 0 <= it <= 1
type Few = Int where 1 <= it <= 6
type NoneOrFew = Int where 0 <= it <= 6

// A request begins with the first of these.
const notes: [Note] = ["", "Indoors", "Indoors "]

type NoteNumber = Int where 0 <= it <= 2

// `start` counts from today.
data Use { firm: FirmNumber, kind: TypeNumber, quantity: Few, start: Few, length: Few }

// A booking, which has a line for the other type too unless `others` is 0.
data Job { use: Use, others: NoneOrFew }

// Which booking, request, offer or loan, oldest first. It wraps around those that there are.
type Position = Int where 0 <= it <= 5

// A number of days from today.
type Ahead = Int where -1 <= it <= 8

type Step =
  | count(firm: FirmNumber, kind: TypeNumber, owned: NoneOrFew)
  | book(Job)
  | rebook(booking: Position, job: Job)
  | unbook(booking: Position)
  | ask(Use)
  | amend(request: Position, quantity: Few)
  | reword(request: Position, note: NoteNumber)
  | close(request: Position)
  | remind(request: Position)
  | offer(firm: FirmNumber, request: Position, quantity: Few)
  | confirm(offer: Position)
  | withdraw(offer: Position)
  | decline(offer: Position)
  | accept(offer: Position, quantity: Few)
  | lend(firm: FirmNumber, request: Position, quantity: Few)  // an offer that's accepted at once
  | cancel(loan: Position, is_by_lender: Bool)
  | send(loan: Position)
  | check_in(loan: Position, quantity: Few)
  | write_off(loan: Position, quantity: Few)
  | keep(loan: Position, until: Ahead)
  | drop_ask(loan: Position, is_by_lender: Bool)
  | agree(loan: Position)
  | extend(loan: Position, until: Ahead)  // an ask that's agreed at once
  | suspend_or_readmit(firm: FirmNumber)
  | disable_and_enable(firm: FirmNumber)  // its only person
  | sleep

// ## The model

// Days are those of March.
data Entry { firm: Int, kind: Int, quantity: Int, first: Int, last: Int }
data Booked { id: Text, entries: List<Entry> }

data Need {
  id: Text,
  entry: Entry,
  note: Note = "",
  is_closed: Bool = false,
  lenders: List<Int> = [],  // including those whose loans were canceled
  reminder: Reminder? = none,
}

data Offered {
  need: Int,
  firm: Int,
  quantity: Few,
  note: Note,
  seen: Proposal,
  shown: OwnOffer,
  is_declined: Bool = false,
}

// Where one light of a loan is.
type Light = unsent | out | back(day: Int) | lost(day: Int)

data Lent {
  id: Text,
  need: Int,
  entry: Entry,
  note: Note,
  lights: List<Light>,
  sent_on: Int? = none,
  asked: Int? = none,
  ask_count: Int = 0,
}

fn Lent.out(self) -> Int { @lights.count(it => it == :out) }

data Model {
  today: Int = 1,
  is_suspended: List<Bool> = List.filled(3, false),
  owned: List<Int> = List.filled(6, 5),  // by firm and type
  booked: List<Booked> = [],
  needs: List<Need> = [],
  offers: List<Offered> = [],
  ever_offered: List<Offered> = [],
  lent: List<Lent> = [],
}

fn Model.entry(self, it: Use) -> Entry {
  first = @today + it.start
  Entry { firm: it.firm, kind: it.kind, quantity: it.quantity, first, last: first + it.length - 1 }
}

fn Model.entries(self, job: Job) -> List<Entry> {
  entry = @entry(job.use)
  other = Entry { ..entry, kind: 1 - entry.kind, quantity: job.others }
  [entry, other].filter(it => it.quantity > 0)
}

// By day of the month.
fn Model.free(self, firm: Int, kind: Int) -> List<Int> {
  var free = List.filled(32, @owned[firm * 2 + kind])
  for it in @booked.flat_map(it => copy it.entries) {
    if it.firm != firm or it.kind != kind { continue }
    for day in it.first..=it.last { free[day] -= it.quantity }
  }

  for loan in @lent.filter(it => it.entry.firm == firm and it.entry.kind == kind) {
    for light in loan.lights {
      last = match light {
        :back(day) => day
        :lost(day) => day - 1
        :out if @is_late(loan) => 31
        else => loan.entry.last + 1
      }

      for day in (loan.entry.first - 1)..=last { free[day] -= 1 }
    }
  }

  free
}

fn Model.own_loans(self, firm: Int) -> List<Lent> {
  @lent.filter(it => it.entry.firm == firm or @asker(it.need) == firm)
}

fn Model.is_late(self, loan: Lent) -> Bool { loan.out() > 0 and @today > loan.entry.last + 1 }

// What a firm has for its own jobs, by day of the month.
fn Model.left_by_day(self, firm: Int, kind: Int) -> List<Int> {
  var left = @free(firm, kind)
  for loan in @lent.filter(it => @asker(it.need) == firm and it.entry.kind == kind) {
    for day in loan.entry.first..=loan.entry.last {
      left[day] += loan.lights.count(it => match it {
        :back(gone) | :lost(gone) => day < gone
        else => true
      })
    }
  }

  left
}

// The same model, with this loan's ask agreed.
fn Model.extended(self, position: Int) -> Model {
  var after = copy self
  edit loan = after.lent[position]
  loan.entry.last = loan.asked.take() else never
  after
}

fn Model.can_spare_longer(self, position: Int) -> Bool? {
  Lent { entry, asked, .. } = copy @lent[position]
  (first, last) = (max(@today, entry.last + 2), (try asked) + 1)
  @extended(position).free(entry.firm, entry.kind)[first..=last].all(it => it >= 0)
}

fn Model.free_for(self, firm: Int, need: Int) -> List<Int> {
  wanted = @needs[need].entry
  @free(firm, wanted.kind)[wanted.first - 1..=wanted.last + 1].map(it => max(0, it))
}

fn Model.spare(self, firm: Int, need: Int) -> Int { @free_for(firm, need).min() else never }

fn Model.filled(self, need: Int) -> Int {
  @lent.filter(it => it.need == need).sum(it => it.entry.quantity)
}

fn Model.left(self, need: Int) -> Int { @needs[need].entry.quantity - @filled(need) }
fn Model.is_in_time(self, need: Int) -> Bool { @today < @needs[need].entry.first }
fn Model.asker(self, need: Int) -> Int { @needs[need].entry.firm }

fn Model.is_open(self, need: Int) -> Bool {
  @is_in_time(need) and not @needs[need].is_closed and @left(need) > 0
}

fn Model.can_deal(self, firm: Int, need: Int) -> Bool {
  firm != @asker(need) and not @is_suspended[firm] and not @is_suspended[@asker(need)]
}

fn Model.most(self, firm: Int, need: Int) -> Int {
  if @is_open(need) and @can_deal(firm, need) { min(@spare(firm, need), @left(need)) } else { 0 }
}

fn Model.find_offer(self, firm: Int, need: Int) -> Int? {
  @offers.find_where(it => it.firm == firm and it.need == need)
}

fn Model.is_on_hold(self, offer: Offered) -> Bool { offer.note != @needs[offer.need].note }

fn Model.stands(self, offer: Offered) -> Bool {
  not @is_suspended[offer.firm]
    and not @is_on_hold(offer)
    and offer.quantity <= @spare(offer.firm, offer.need)
}

fn Model.state_of(self, offer: Offered) -> OfferState {
  if offer.is_declined { return :declined }
  if @needs[offer.need].is_closed { return :closed }
  if @left(offer.need) == 0 { return :filled }
  if not @can_deal(offer.firm, offer.need) { return :suspended }
  if @is_on_hold(offer) { return :on_hold }
  if @stands(offer) { :waiting } else { :too_many }
}

// ## Taking a step in both

const firm_names: [Str] = ["Apex", "Beam", "Cue"]
const founders: [Str] = ["ann", "bo", "cy"]

data World { firms: List<TestClient>, kinds: List<Text> }

// Sends a call, which has to be refused just if the model says so. A 500 isn't a refusal.
fn World.tries<T: Owned>(self, firm: Int, call: calls.ExportCall<T>, is_possible: Bool) -> Bool {
  status = @firms[firm].post_call(call).status()
  expect if is_possible { status == 200 } else { 400 <= status < 500 }
  is_possible
}

fn World.details(self, entries: [Entry]) -> BookingDetails {
  BookingDetails {
    title: "Gala",
    dates: days(entries[0].first, entries[0].last),
    lines: entries.map(it => Line {
      id: it.kind,
      equipment_id: @kinds[it.kind],
      quantity: it.quantity,
    }),
  }
}

fn World.rebook(self, edit model: Model, position: Int, job: Job) {
  saved = copy model.booked[position]
  firm = saved.entries[0].firm
  entries = model.entries(Job { ..job, use: Use { ..job.use, firm } })
  change = Edit.of(@details(saved.entries), @details(entries))
  _ = @firms[firm].send(Server.bookings.update(saved.id, change))
  model.booked[position].entries = entries
}

fn World.ask(self, edit model: Model, use: Use) {
  entry = model.entry(use)
  need = NewRequest {
    equipment_id: @kinds[use.kind],
    quantity: use.quantity,
    dates: days(entry.first, entry.last),
    note: "",
  }

  if model.is_suspended[use.firm] {
    _ = @tries(use.firm, Server.requests.post(need), false)
  } else {
    model.needs.push(Need { id: @firms[use.firm].send(Server.requests.post(need)), entry })
  }
}

// The change starts from the model's quantity and note, so it's refused if the server has others.
fn World.amend(self, edit model: Model, need: Int, quantity: Few? = none, note: Note? = none) {
  Need { id, entry, is_closed, .. } = copy model.needs[need]
  was = Amendment { quantity: entry.quantity, note: model.needs[need].note }
  amended = Amendment { quantity: quantity else entry.quantity, note: note else was.note }
  is_possible = not is_closed
    and model.is_in_time(need)
    and not model.is_suspended[entry.firm]
    and amended.quantity >= model.filled(need)
  if @tries(entry.firm, Server.requests.amend(id, Edit.of(was, amended)), is_possible) {
    model.needs[need].entry.quantity = amended.quantity
    model.needs[need].note = amended.note
  }
}

fn World.remind(self, edit model: Model, need: Int) {
  Need { id, entry, lenders, reminder, .. } = copy model.needs[need]
  day = march(model.today).day_number()
  silent = [0, 1, 2].filter(firm => {
    model.can_deal(firm, need) and model.find_offer(firm, need) is none and not lenders.has(firm)
  })

  is_possible = model.is_open(need) and reminder?.day != day and not silent.is_empty()
  since = quiet_checkpoint()
  if @tries(entry.firm, Server.reminders.remind(id), is_possible) {
    model.needs[need].reminder = Reminder { day, partner_count: silent.size }
  }

  expect @firms[entry.firm].send(Server.reminders.last(id)) == model.needs[need].reminder
  for firm, name in founders {
    is_mailed = is_possible and silent.has(firm) and model.spare(firm, need) > 0
    expect inbox(since, name).size == if is_mailed { 1 } else { 0 }
  }
}

// Changes the firm's offer, if it has one. Returns false if it's refused.
fn World.offer(self, edit model: Model, firm: Int, need: Int, quantity: Few) -> Bool {
  (id, is_possible) = (copy model.needs[need].id, quantity <= model.most(firm, need))
  note = copy model.needs[need].note
  stale = notes.last_where(it => it != note) else never
  _ = @tries(firm, offering(id, quantity, seen: stale), false)
  if model.find_offer(firm, need) is some(position) {
    was = model.offers[position].quantity
    _ = @tries(firm, offering(id, quantity, seen: note), false)
    _ = @tries(firm, revising(id, was, quantity, seen: stale), false)
    if not @tries(firm, revising(id, was, quantity, seen: note), is_possible) { return false }
    _ = model.offers.remove(position)
  } else if not @tries(firm, offering(id, quantity, seen: note), is_possible) {
    return false
  }

  // A press that was meant for an earlier offer does nothing to this one, however alike they are.
  for earlier in model.ever_offered.filter(it => it.firm == firm and it.need == need) {
    _ = @tries(firm, taking_back(id, earlier.shown), false)
    _ = @tries(model.asker(need), Server.borrowing.decline(Seen.of(earlier.seen)), false)
    _ = @tries(model.asker(need), Server.borrowing.accept(Seen.of(earlier.seen), 1), false)
  }

  // Both firms' screens keep these, so that they can try to act after things have changed.
  seen = offer_from(@firms[model.asker(need)], id, firm_names[firm]).value
  made = Offered { need, firm, quantity, note, seen, shown: own_offer(@firms[firm], id) }
  model.offers.push(made)
  model.ever_offered.push(made)
  true
}

fn World.accept(self, edit model: Model, position: Int, quantity: Few) {
  offer = copy model.offers[position]
  need = copy model.needs[offer.need]
  is_possible = not offer.is_declined
    and model.stands(offer)
    and quantity <= min(offer.quantity, model.most(offer.firm, offer.need))
  call = Server.borrowing.accept(Seen.of(offer.seen), quantity)
  if not @tries(need.entry.firm, call, is_possible) { return }

  agreed = @firms[need.entry.firm].send(Server.loans.for_request(need.id))
  id = agreed.map(it => copy it.id).max() else never
  entry = Entry { ..need.entry, firm: offer.firm, quantity }
  model.lent.push(Lent {
    id,
    need: offer.need,
    entry,
    note: offer.note,
    lights: List.filled(quantity, Light.unsent),
  })

  model.needs[offer.need].lenders.push(offer.firm)
  _ = model.offers.remove(position)
}

fn World.loans(self, firm: Int) -> List<ListedLoan> {
  [false, true].flat_map(is_past => @firms[firm].send(Server.loans.list(is_past)))
}

// As its lender is shown it now.
fn World.seen(self, loan: Lent) -> Seen<Tracking> {
  Seen.of((@loans(loan.entry.firm).first_where(it => it.id == loan.id) else never).tracking)
}

fn World.send(self, edit model: Model, position: Int) {
  loan = copy model.lent[position]
  is_possible = loan.sent_on is none and loan.entry.first - 1 <= model.today <= loan.entry.last + 1
  if @tries(loan.entry.firm, Server.dispatch.mark_sent(@seen(loan)), is_possible) {
    model.lent[position].sent_on = model.today
    model.lent[position].lights.fill(:out)
  }
}

// Checks lights in or writes them off.
fn World.account_for(self, edit model: Model, position: Int, quantity: Few, to: Light) {
  loan = copy model.lent[position]
  (firm, stock) = (loan.entry.firm, loan.entry.firm * 2 + loan.entry.kind)
  call = if to is :lost(_) {
    Server.dispatch.write_off(@seen(loan), Seen.of(Count(model.owned[stock])), quantity)
  } else {
    Server.dispatch.check_in(@seen(loan), quantity)
  }

  if not @tries(firm, call, quantity <= loan.out()) { return }
  _ = @tries(firm, call, false)
  edit lights = model.lent[position].lights
  for _ in 0..quantity { lights[lights.find(:out) else never] = to }
  if to is :lost(_) { model.owned[stock] = max(0, model.owned[stock] - quantity) }
  expect owned_by(@firms[firm], @kinds[loan.entry.kind]) == model.owned[stock]
}

fn World.keep(self, edit model: Model, position: Int, until: Ahead) {
  (loan, last) = (copy model.lent[position], max(1, model.today + until))
  is_possible = loan.out() > 0
    and last > loan.entry.last
    and last >= model.today
    and model.can_deal(loan.entry.firm, loan.need)
  earlier = Seen.of(Ask { last: march(last), number: loan.ask_count })
  if @tries(model.asker(loan.need), Server.extensions.ask(loan.id, march(last)), is_possible) {
    model.lent[position].asked = last
    model.lent[position].ask_count += 1

    // A press that was meant for the ask before does nothing to this one, even for the same day.
    _ = @tries(model.asker(loan.need), Server.extensions.withdraw(loan.id, earlier), false)
    _ = @tries(loan.entry.firm, Server.extensions.decline(loan.id, earlier), false)
  }
}

fn World.drop_ask(self, edit model: Model, position: Int, is_by_lender: Bool) {
  loan = copy model.lent[position]
  seen = Seen.of(Ask { last: march(loan.asked else 31), number: loan.ask_count })
  (firm, call) = if is_by_lender {
    (loan.entry.firm, Server.extensions.decline(loan.id, seen))
  } else {
    (model.asker(loan.need), Server.extensions.withdraw(loan.id, seen))
  }

  if @tries(firm, call, loan.asked is not none) { model.lent[position].asked = none }
}

fn World.agree(self, edit model: Model, position: Int) {
  (loan, fits) = (copy model.lent[position], model.can_spare_longer(position))
  expect @firms[loan.entry.firm].send(Server.extensions.can_spare(loan.id)) == fits
  is_possible = fits == true and model.can_deal(loan.entry.firm, loan.need)
  if @tries(loan.entry.firm, Server.extensions.agree(@seen(loan)), is_possible) {
    model = model.extended(position)
  }
}

fn World.disable_and_enable(edit self, edit model: Model, firm: Int) {
  admin = signed_in("admin")
  id = id_of(admin, founders[firm])
  told = admin.send(Server.people.set_disabled(id, true))
  expect if model.is_suspended[firm] { told is none } else { told == firm_names[firm] }
  model.is_suspended[firm] = true
  expect admit_firm(firm_names[firm]) fails e and e.kind is :invalid
  expect admin.send(Server.people.set_disabled(id, false)) is none
  @firms[firm] = signed_in(founders[firm])
}

fn World.take_step(edit self, edit model: Model, step: Step) {
  (booked, needs, offers) = (model.booked.size, model.needs.size, model.offers.size)
  lent = model.lent.size
  match step {
    :count(firm, kind, owned) => {
      set_stock(@firms[firm], @kinds[kind], owned)
      model.owned[firm * 2 + kind] = owned
    }
    :book(job) => {
      entries = model.entries(job)
      id = @firms[job.use.firm].send(Server.bookings.add(@details(entries)))
      model.booked.push(Booked { id, entries })
    }
    :rebook(number, job) if booked > 0 => @rebook(edit model, number % booked, job)
    :unbook(number) if booked > 0 => {
      Booked { id, entries } = model.booked.remove(number % booked)
      seen = Seen.of(bookings.OwnBooking { id, details: @details(entries) })
      @firms[entries[0].firm].send(Server.bookings.delete(seen))
    }
    :ask(use) => @ask(edit model, use)
    :amend(number, quantity) if needs > 0 => @amend(edit model, number % needs, quantity)
    :reword(number, note) if needs > 0 => @amend(edit model, number % needs, note: notes[note])
    :close(number) if needs > 0 => {
      edit need = model.needs[number % needs]
      close_request(@firms[need.entry.firm], need.id)
      need.is_closed = true
    }
    :remind(number) if needs > 0 => @remind(edit model, number % needs)
    :offer(firm, number, quantity) if needs > 0 =>
      _ = @offer(edit model, firm, number % needs, quantity)
    :confirm(number) if offers > 0 => {
      offer = copy model.offers[number % offers]
      _ = @offer(edit model, offer.firm, offer.need, offer.quantity)
    }
    :withdraw(number) if offers > 0 => {
      offer = model.offers.remove(number % offers)
      @firms[offer.firm].send(taking_back(model.needs[offer.need].id, offer.shown))
    }
    :decline(number) if offers > 0 => {
      offer = copy model.offers[number % offers]
      call = Server.borrowing.decline(Seen.of(offer.seen))
      _ = @tries(model.asker(offer.need), call, not offer.is_declined)
      model.offers[number % offers].is_declined = true
    }
    :accept(number, quantity) if offers > 0 => @accept(edit model, number % offers, quantity)
    :lend(firm, number, quantity) if needs > 0 => if @offer(
      edit model,
      firm,
      number % needs,
      quantity,
    ) {
      @accept(edit model, model.offers.size - 1, quantity)
    }
    :cancel(number, is_by_lender) if not model.lent.is_empty() => {
      position = number % model.lent.size
      loan = copy model.lent[position]
      firm = if is_by_lender { loan.entry.firm } else { model.asker(loan.need) }
      is_possible = model.is_in_time(loan.need) and loan.sent_on is none
      if @tries(firm, Server.loans.cancel(loan.id), is_possible) { _ = model.lent.remove(position) }
    }
    :send(number) if lent > 0 => @send(edit model, number % lent)
    :check_in(number, quantity) if lent > 0 =>
      @account_for(edit model, number % lent, quantity, :back(model.today))
    :write_off(number, quantity) if lent > 0 =>
      @account_for(edit model, number % lent, quantity, :lost(model.today))
    :keep(number, until) if lent > 0 => @keep(edit model, number % lent, until)
    :drop_ask(number, is_by_lender) if lent > 0 =>
      @drop_ask(edit model, number % lent, is_by_lender)
    :agree(number) if lent > 0 => @agree(edit model, number % lent)
    :extend(number, until) if lent > 0 => {
      @keep(edit model, number % lent, until)
      @agree(edit model, number % lent)
    }
    :suspend_or_readmit(firm) => {
      is_suspended = model.is_suspended[firm]
      if is_suspended { admit_firm(firm_names[firm]) } else { suspend_firm(firm_names[firm]) }
      model.is_suspended[firm] = not is_suspended
    }
    :disable_and_enable(firm) => @disable_and_enable(edit model, firm)

    // This keeps every day within March.
    :sleep if model.today < 14 => {
      wait(24h)
      model.today += 1
    }
    else => {}
  }

  for edit loan in model.lent {
    if loan.out() == 0 or (loan.asked else 0) < model.today { loan.asked = none }
  }
}

// ## Comparing what each firm is shown

fn World.check_board(self, model: Model, firm: Int) {
  shown = @firms[firm].send(Server.board.overview()) else never
  check_partner_requests(model, firm, shown.partner_requests)
  late = model.own_loans(firm).filter(it => model.is_late(it))
  expect shown.late_loans.map(it => (copy it.id, it.tracking.out)).sorted()
    == late.map(it => (copy it.id, it.out())).sorted()

  // No booking or loan reaches March 31, so a shortage on that day has no end.
  for kind, id in @kinds {
    left = model.left_by_day(firm, kind)
    found = shown.shortfalls.filter(it => it.equipment_id == id).map(it => it.shortage)
    expect found.any(it => it.last_day is none) == (left[31] < 0)
    for day in model.today..=31 {
      expect found.any(it => it.has_day(march(day).day_number())) == (left[day] < 0)
    }
  }
}

fn check_partner_requests(model: Model, firm: Int, shown: [PartnerRequest]) {
  var count = 0
  for need, it in model.needs {
    offer = model.find_offer(firm, need).map(position => copy model.offers[position])
    if model.most(firm, need) == 0 and (offer is none or not model.is_in_time(need)) { continue }
    count += 1
    found = shown.first_where(row => row.id == it.id) else panic("a request is missing")
    expect (found.still_needed, found.spare, found.most)
      == (model.left(need), model.spare(firm, need), model.most(firm, need))
    expect found.free_by_day == model.free_for(firm, need)
    expect found.already_lent
      == model.lent
        .filter(loan => loan.need == need and loan.entry.firm == firm)
        .sum(loan => loan.entry.quantity)
    expect found.offer.map(own => (Int(own.terms.quantity), own.state))
      == offer.map(own => (Int(own.quantity), model.state_of(own)))
    expect found.offer?.earlier_note == if offer?.note == it.note { none } else { offer?.note }
  }

  expect shown.size == count
}

fn World.check_offers(self, model: Model, need: Int) {
  shown = @firms[model.asker(need)].send(Server.borrowing.offers(model.needs[need].id))
  waiting =
    model.offers.filter(it => it.need == need and not it.is_declined and model.is_open(need))
  expect shown.map(it => (Text(it.lender.name), Int(it.proposal.quantity), it.stands))
    == waiting.map(it => (Text(firm_names[it.firm]), Int(it.quantity), model.stands(it)))
  expect shown.map(it => it.is_on_hold) == waiting.map(it => model.is_on_hold(it))
}

fn World.check_loans(self, model: Model, firm: Int) {
  past = @firms[firm].send(Server.loans.list(true))
  shown = @firms[firm].send(Server.loans.list(false)) + past
  standing = shown.filter(it => it.stage is not :canceled_by_us | :canceled_by_them)
  own = model.own_loans(firm)
  expect standing.map(it => (copy it.id, it.quantity, it.direction == :lending)).sorted()
    == own.map(it => (copy it.id, it.entry.quantity, it.entry.firm == firm)).sorted()
  for loan in own {
    found = standing.first_where(it => it.id == loan.id) else never
    expect found.request_note == loan.note
      and found.dates == days(loan.entry.first, loan.entry.last)
    expect found.tracking.sent_on == loan.sent_on.map(day => march(day).day_number())
    expect found.tracking.ask
      == loan.asked.map(day => Ask { last: march(day), number: loan.ask_count })
    expect (found.tracking.out, found.tracking.back, found.tracking.lost)
      == (
        loan.out(),
        loan.lights.count(it => it is :back(_)),
        loan.lights.count(it => it is :lost(_)),
      )
    is_over = if loan.sent_on is none { model.today > loan.entry.last + 1 } else { loan.out() == 0 }
    expect past.any(it => it.id == loan.id) == is_over and (found.stage == :finished) == is_over
  }
}

fn World.check_calendar(self, model: Model, firm: Int) {
  shown = @firms[firm].send(Server.planning.weeks(march(1))).rows
  for kind, id in @kinds {
    left = model.left_by_day(firm, kind)
    row = shown.first_where(it => it.id == id)
    expect (row?.days.map(it => it.left) else List.filled(28, 0)) == left[1..=28]
  }
}

// Whatever the step was, a lender gets one mail if it has brought an offer back or put it on hold.
fn check_mail(since: Checkpoint, earlier: Model, model: Model) {
  for firm, name in founders {
    var expected = List<Bool>()  // whether each asks them to confirm
    for offer in model.offers {
      if offer.firm != firm or offer.is_declined or not model.is_open(offer.need) { continue }
      is_back = earlier.left(offer.need) == 0 and model.can_deal(firm, offer.need)
      is_on_hold = model.is_on_hold(offer)
      if is_back or (is_on_hold and not earlier.is_on_hold(offer)) { expected.push(is_on_hold) }
    }

    told = inbox(since, name).filter(it => it.contains("open again") or it.contains("its note"))
    expect told.map(it => it.contains("its note")) == expected
  }
}

fn play_steps(steps: [Step]) {
  play(() => {
    var world = World {
      firms: [founder("ann", "Apex"), founder("bo", "Beam"), founder("cy", "Cue")],
      kinds: [add_type("Spot"), add_type("Wash")],
    }

    for client in world.firms {
      for kind in world.kinds { set_stock(client, kind, 5) }
    }

    var model = Model {}
    for step in steps {
      (earlier, since) = (copy model, checkpoint())
      world.take_step(edit model, step)
      check_mail(since, earlier, model)
      for need in 0..model.needs.size { world.check_offers(model, need) }
      for firm in 0..3 {
        world.check_board(model, firm)
        world.check_calendar(model, firm)
        if model.lent != earlier.lent or step is :reword(_, _) | :sleep {
          world.check_loans(model, firm)
        }
      }
    }
  })
}

// Apex and Cue need spots on days that meet, and Beam has offered the same ones to both. Without
// such a start, most steps would find nothing to act on.
const opening: List<Step> = [
  :ask(Use { firm: 0, kind: 0, quantity: 6, start: 3, length: 2 }),
  :ask(Use { firm: 2, kind: 0, quantity: 4, start: 6, length: 2 }),
  :offer(firm: 1, request: 0, quantity: 4),
  :offer(firm: 1, request: 1, quantity: 3),
  :offer(firm: 2, request: 0, quantity: 5),
]

test "what each firm is shown matches a plain model" (steps: [Step; 30]) with scenarios {
  set_time_limit(5m)
  play_steps(opening + steps)
}

test "it matches while offers wait through each kind of change" with scenarios {
  wash = Use { firm: 1, kind: 1, quantity: 1, start: 5, length: 1 }
  steps: List<Step> = [
    // Beam books spots on a second line, which spoils one offer and then the other.
    :book(Job { use: wash, others: 2 }),
    :accept(offer: 0, quantity: 1),
    :rebook(booking: 0, job: Job { use: Use { ..wash, start: 6 }, others: 3 }),
    :unbook(booking: 0),
    :suspend_or_readmit(firm: 1),
    :accept(offer: 0, quantity: 1),
    :suspend_or_readmit(firm: 1),
    :disable_and_enable(firm: 1),
    :accept(offer: 0, quantity: 1),
    :disable_and_enable(firm: 1),
    :suspend_or_readmit(firm: 1),

    // Apex takes part of Beam's offer, which leaves too few for Cue until it cancels.
    :accept(offer: 0, quantity: 3),
    :accept(offer: 0, quantity: 1),
    :amend(request: 0, quantity: 2),
    :amend(request: 0, quantity: 3),
    :cancel(loan: 0, is_by_lender: false),

    // Cue loses a spot and offers fewer, and then is suspended and backs out.
    :count(firm: 2, kind: 0, owned: 4),
    :offer(firm: 2, request: 0, quantity: 3),
    :decline(offer: 1),
    :accept(offer: 1, quantity: 1),
    :suspend_or_readmit(firm: 2),
    :accept(offer: 0, quantity: 1),
    :close(request: 1),
    :withdraw(offer: 0),

    // A loan begins before Beam tries to cancel it.
    :lend(firm: 1, request: 0, quantity: 2),
    :sleep,
    :sleep,
    :sleep,
    :cancel(loan: 0, is_by_lender: true),
  ]

  play_steps(opening + steps)
}

test "it matches while a request's note changes" with scenarios {
  steps: List<Step> = [
    // Apex's new note holds up both of its offers, and only Beam offers again.
    :reword(request: 0, note: 1),
    :accept(offer: 0, quantity: 1),
    :lend(firm: 1, request: 0, quantity: 2),
    :amend(request: 0, quantity: 5),
    :offer(firm: 1, request: 0, quantity: 2),

    // Going back to the first note frees Cue's offer, and holds up Beam's.
    :reword(request: 0, note: 2),
    :reword(request: 0, note: 0),
    :accept(offer: 2, quantity: 1),
    :accept(offer: 1, quantity: 1),
    :confirm(offer: 1),
    :decline(offer: 1),
    :reword(request: 0, note: 1),
  ]

  play_steps(opening + steps)
}

test "it matches while partners are reminded" with scenarios {
  steps: List<Step> = [
    // Everyone has answered Apex, until Beam dismisses its declined offer.
    :decline(offer: 0),
    :remind(request: 0),
    :withdraw(offer: 0),
    :remind(request: 0),
    :remind(request: 0),

    // Only Apex hasn't answered Cue, and it's counted even once it has none to spare.
    :accept(offer: 0, quantity: 2),
    :cancel(loan: 0, is_by_lender: true),
    :remind(request: 1),
    :count(firm: 0, kind: 0, owned: 0),
    :sleep,
    :remind(request: 1),

    // With Apex suspended, neither firm has a reminder to send.
    :sleep,
    :suspend_or_readmit(firm: 0),
    :remind(request: 0),
    :remind(request: 1),
  ]

  play_steps(opening + steps)
}

// Beam fills Apex's request with one spot, while Cue's offer waits.
const filled: List<Step> = [:amend(request: 0, quantity: 1), :accept(offer: 0, quantity: 1)]

// Few steps fill that request or open it again, so these are drawn more often.
type FillStep =
  | amend(Couple)
  | reword(NoteNumber)
  | lend
  | cancel(is_by_lender: Bool)
  | suspend_or_readmit(FirmNumber)
  | other(Step)

fn FillStep.step(self) -> Step {
  match self {
    :amend(quantity) => :amend(0, quantity)
    :reword(note) => :reword(0, note)
    :lend => :lend(1, 0, 1)
    :cancel(is_by_lender) => :cancel(0, is_by_lender)
    :suspend_or_readmit(firm) => :suspend_or_readmit(firm)
    :other(step) => step
  }
}

test "it matches while a request is filled and opens again" (steps: [FillStep; 12]) with scenarios {
  set_time_limit(5m)
  play_steps(opening + filled + steps.map(it => it.step()))
}

// Beam and Cue each send Apex some spots for March 2, so those are late from March 4.
const sent: List<Step> = [
  :ask(Use { firm: 0, kind: 0, quantity: 6, start: 1, length: 1 }),
  :lend(firm: 1, request: 2, quantity: 3),
  :lend(firm: 2, request: 2, quantity: 3),
  :send(loan: 0),
  :send(loan: 1),
]

// Most steps have nothing to do with a sent loan, so these are drawn more often.
type LoanStep =
  | check_in(loan: Position, quantity: Couple)
  | write_off(loan: Position)
  | keep(loan: Position, until: Ahead)
  | extend(loan: Position, until: Ahead)
  | sleep
  | other(Step)

type Couple = Int where 1 <= it <= 2

fn LoanStep.step(self) -> Step {
  match self {
    :check_in(loan, quantity) => :check_in(loan, quantity)
    :write_off(loan) => :write_off(loan, 1)
    :keep(loan, until) => :keep(loan, until)
    :extend(loan, until) => :extend(loan, until)
    :sleep => :sleep
    :other(step) => step
  }
}

test "it matches once loans have been sent" (steps: [LoanStep; 24]) with scenarios {
  set_time_limit(5m)
  play_steps(opening + sent + steps.map(it => it.step()))
}

test "it matches while sent loans are late, extended and accounted for" with scenarios {
  steps: List<Step> = [
    // Beam's are late on March 4, which spoils its offer to Cue until it extends the loan.
    :cancel(loan: 0, is_by_lender: false),
    :keep(loan: 1, until: 2),
    :sleep,
    :sleep,
    :sleep,
    :agree(loan: 1),
    :accept(offer: 1, quantity: 1),
    :extend(loan: 0, until: -1),
    :extend(loan: 0, until: 0),
    :accept(offer: 1, quantity: 3),

    // That loan travels on March 6, so Beam can only agree again once it has one back.
    :extend(loan: 0, until: 1),
    :check_in(loan: 0, quantity: 1),
    :agree(loan: 0),

    // Cue is short for good, until the rest are written off.
    :count(firm: 2, kind: 0, owned: 1),
    :keep(loan: 1, until: 3),
    :agree(loan: 1),
    :drop_ask(loan: 1, is_by_lender: true),
    :check_in(loan: 1, quantity: 1),
    :sleep,
    :write_off(loan: 1, quantity: 3),
    :write_off(loan: 1, quantity: 2),
    :sleep,
    :send(loan: 2),
    :sleep,
  ]

  play_steps(opening + sent + steps)
}
