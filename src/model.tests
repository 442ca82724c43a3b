// Plays generated steps against the real server, and after each one compares what every firm is
// shown with a plain model. That's written from NOTES.md, and shares no code with the server.
import calls { Edit, Seen }
import server/scenarios { TestClient, wait }
import ./account { signed_in }
import ./admissions
import ./board
import ./bookings { BookingDetails, Line }
import ./borrowing { Proposal, offer_from }
import ./equipment { add_type }
import ./firms { applicant, founder }
import ./lending { OfferState, Terms, offering, revising }
import ./loans
import ./main { play }
import ./people { id_of }
import ./planning
import ./requests { NewRequest, amending, close_request, rewording }
import ./rows { Note }
import ./shelf { days }
import ./stock { set_stock }

type FirmNumber = Int where 0 <= it <= 2
type TypeNumber = Int where 0 <= it <= 1
type Few = Int where 1 <= it <= 6
type NoneOrFew = Int where 0 <= it <= 6

// A request begins with the first of these.
const notes: [Note] = ["", "Indoors", "Indoors "]

type NoteNumber = Int where 0 <= it <= 2

// `start` counts from today.
data Use { firm: FirmNumber, kind: TypeNumber, quantity: Few, start: Few, length: Few }

// A booking, which has a line for the other type too unless `others` is 0.
data Job { use: Use, others: NoneOrFew }

// Which booking, request, offer or loan, oldest first. It wraps around those that there are.
type Position = Int where 0 <= it <= 5

type Step =
  | count(firm: FirmNumber, kind: TypeNumber, owned: NoneOrFew)
  | book(Job)
  | rebook(booking: Position, job: Job)
  | unbook(booking: Position)
  | ask(Use)
  | amend(request: Position, quantity: Few)
  | reword(request: Position, note: NoteNumber)
  | close(request: Position)
  | offer(firm: FirmNumber, request: Position, quantity: Few)
  | confirm(offer: Position)
  | withdraw(offer: Position)
  | decline(offer: Position)
  | accept(offer: Position, quantity: Few)
  | lend(firm: FirmNumber, request: Position, quantity: Few)  // an offer that's accepted at once
  | cancel(loan: Position, is_by_lender: Bool)
  | suspend_or_readmit(firm: FirmNumber)
  | disable_and_enable(firm: FirmNumber)  // its only person
  | sleep

// ## The model

// Days are those of March.
data Entry { firm: Int, kind: Int, quantity: Int, first: Int, last: Int }
data Booked { id: Text, entries: List<Entry> }
data Need { id: Text, entry: Entry, note: Note = "", is_closed: Bool = false }

data Offered {
  need: Int,
  firm: Int,
  quantity: Few,
  note: Note,
  seen: Proposal,
  is_declined: Bool = false,
}

data Lent { id: Text, need: Int, entry: Entry, note: Note }

data Model {
  today: Int = 1,
  is_suspended: List<Bool> = List.filled(3, false),
  owned: List<Int> = List.filled(6, 5),  // by firm and type
  booked: List<Booked> = [],
  needs: List<Need> = [],
  offers: List<Offered> = [],
  lent: List<Lent> = [],
}

fn Model.entry(self, it: Use) -> Entry {
  first = @today + it.start
  Entry { firm: it.firm, kind: it.kind, quantity: it.quantity, first, last: first + it.length - 1 }
}

fn Model.entries(self, job: Job) -> List<Entry> {
  entry = @entry(job.use)
  other = Entry { ..entry, kind: 1 - entry.kind, quantity: job.others }
  [entry, other].filter(it => it.quantity > 0)
}

// By day of the month.
fn Model.free(self, firm: Int, kind: Int) -> List<Int> {
  var free = List.filled(32, @owned[firm * 2 + kind])
  for it in @booked.flat_map(it => copy it.entries) {
    if it.firm != firm or it.kind != kind { continue }
    for day in it.first..=it.last { free[day] -= it.quantity }
  }

  for it in @lent.map(it => it.entry).filter(it => it.firm == firm and it.kind == kind) {
    for day in (it.first - 1)..=(it.last + 1) { free[day] -= it.quantity }
  }

  free
}

fn Model.free_for(self, firm: Int, need: Int) -> List<Int> {
  wanted = @needs[need].entry
  @free(firm, wanted.kind)[wanted.first - 1..=wanted.last + 1].map(it => max(0, it))
}

fn Model.spare(self, firm: Int, need: Int) -> Int { @free_for(firm, need).min() else never }

fn Model.filled(self, need: Int) -> Int {
  @lent.filter(it => it.need == need).sum(it => it.entry.quantity)
}

fn Model.left(self, need: Int) -> Int { @needs[need].entry.quantity - @filled(need) }
fn Model.is_in_time(self, need: Int) -> Bool { @today < @needs[need].entry.first }
fn Model.asker(self, need: Int) -> Int { @needs[need].entry.firm }

fn Model.is_open(self, need: Int) -> Bool {
  @is_in_time(need) and not @needs[need].is_closed and @left(need) > 0
}

fn Model.can_deal(self, firm: Int, need: Int) -> Bool {
  firm != @asker(need) and not @is_suspended[firm] and not @is_suspended[@asker(need)]
}

fn Model.most(self, firm: Int, need: Int) -> Int {
  if @is_open(need) and @can_deal(firm, need) { min(@spare(firm, need), @left(need)) } else { 0 }
}

fn Model.find_offer(self, firm: Int, need: Int) -> Int? {
  @offers.find_where(it => it.firm == firm and it.need == need)
}

fn Model.needs_confirming(self, offer: Offered) -> Bool { offer.note != @needs[offer.need].note }

fn Model.stands(self, offer: Offered) -> Bool {
  not @is_suspended[offer.firm]
    and not @needs_confirming(offer)
    and offer.quantity <= @spare(offer.firm, offer.need)
}

fn Model.state_of(self, offer: Offered) -> OfferState {
  if offer.is_declined { return :declined }
  if @needs[offer.need].is_closed { return :closed }
  if @left(offer.need) == 0 { return :filled }
  if not @can_deal(offer.firm, offer.need) { return :on_hold }
  if @needs_confirming(offer) { return :note_changed }
  if @stands(offer) { :waiting } else { :too_many }
}

// ## Taking a step in both

const firm_names: [Str] = ["Arc", "Beam", "Cue"]
const founders: [Str] = ["ann", "bo", "cy"]

data World { firms: List<TestClient>, kinds: List<Text> }

// Sends a call, which has to be refused just if the model says so. A 500 isn't a refusal.
fn World.tries<T: Owned>(self, firm: Int, call: calls.ExportCall<T>, is_possible: Bool) -> Bool {
  status = @firms[firm].post_call(call).status()
  expect if is_possible { status == 200 } else { 400 <= status < 500 }
  is_possible
}

fn World.details(self, entries: [Entry]) -> BookingDetails {
  BookingDetails {
    title: "Gala",
    dates: days(entries[0].first, entries[0].last),
    lines: entries.map(it => Line {
      id: it.kind,
      equipment_id: @kinds[it.kind],
      quantity: it.quantity,
    }),
  }
}

fn World.rebook(self, edit model: Model, position: Int, job: Job) {
  saved = copy model.booked[position]
  firm = saved.entries[0].firm
  entries = model.entries(Job { ..job, use: Use { ..job.use, firm } })
  change = Edit.of(@details(saved.entries), @details(entries))
  _ = @firms[firm].send(Server.bookings.update(saved.id, change))
  model.booked[position].entries = entries
}

fn World.ask(self, edit model: Model, use: Use) {
  entry = model.entry(use)
  need = NewRequest {
    equipment_id: @kinds[use.kind],
    quantity: use.quantity,
    dates: days(entry.first, entry.last),
    note: "",
  }

  if model.is_suspended[use.firm] {
    _ = @tries(use.firm, Server.requests.post(need), false)
  } else {
    model.needs.push(Need { id: @firms[use.firm].send(Server.requests.post(need)), entry })
  }
}

fn World.amend(self, edit model: Model, need: Int, quantity: Few) {
  Need { id, entry, note, is_closed } = copy model.needs[need]
  is_possible = not is_closed
    and model.is_in_time(need)
    and not model.is_suspended[entry.firm]
    and quantity >= model.filled(need)
  if @tries(entry.firm, amending(id, entry.quantity, quantity, note), is_possible) {
    model.needs[need].entry.quantity = quantity
  }
}

fn World.reword(self, edit model: Model, need: Int, note: Note) {
  Need { id, entry, is_closed, .. } = copy model.needs[need]
  is_possible = not is_closed and model.is_in_time(need) and not model.is_suspended[entry.firm]
  if @tries(entry.firm, rewording(@firms[entry.firm], id, note), is_possible) {
    model.needs[need].note = note
  }
}

// Changes the firm's offer, if it has one. Returns false if it's refused.
fn World.offer(self, edit model: Model, firm: Int, need: Int, quantity: Few) -> Bool {
  (id, is_possible) = (copy model.needs[need].id, quantity <= model.most(firm, need))
  note = copy model.needs[need].note
  stale = notes.last_where(it => it != note) else never
  _ = @tries(firm, offering(id, quantity, seen: stale), false)
  if model.find_offer(firm, need) is some(position) {
    was = model.offers[position].quantity
    _ = @tries(firm, offering(id, quantity, seen: note), false)
    _ = @tries(firm, revising(id, was, quantity, seen: stale), false)
    if not @tries(firm, revising(id, was, quantity, seen: note), is_possible) { return false }
    _ = model.offers.remove(position)
  } else if not @tries(firm, offering(id, quantity, seen: note), is_possible) {
    return false
  }

  // The asker's screen keeps this, so that it can try to answer after things have changed.
  seen = offer_from(@firms[model.asker(need)], id, firm_names[firm]).value
  model.offers.push(Offered { need, firm, quantity, note, seen })
  true
}

fn World.accept(self, edit model: Model, position: Int, quantity: Few) {
  offer = copy model.offers[position]
  need = copy model.needs[offer.need]
  is_possible = not offer.is_declined
    and model.stands(offer)
    and quantity <= min(offer.quantity, model.most(offer.firm, offer.need))
  call = Server.borrowing.accept(Seen.of(offer.seen), quantity)
  if not @tries(need.entry.firm, call, is_possible) { return }

  agreed = @firms[need.entry.firm].send(Server.loans.for_request(need.id))
  id = agreed.map(it => copy it.id).max() else never
  entry = Entry { ..need.entry, firm: offer.firm, quantity }
  model.lent.push(Lent { id, need: offer.need, entry, note: offer.note })
  _ = model.offers.remove(position)
}

fn World.disable_and_enable(edit self, edit model: Model, firm: Int) {
  admin = signed_in("admin")
  id = id_of(admin, founders[firm])
  told = admin.send(Server.people.set_disabled(id, true))
  expect if model.is_suspended[firm] { told is none } else { told == firm_names[firm] }
  model.is_suspended[firm] = true
  expect admin.send(Server.admissions.admit(applicant(firm_names[firm]))) fails e
    and e.kind is :invalid
  expect admin.send(Server.people.set_disabled(id, false)) is none
  @firms[firm] = signed_in(founders[firm])
}

fn World.take_step(edit self, edit model: Model, step: Step) {
  (booked, needs, offers) = (model.booked.size, model.needs.size, model.offers.size)
  match step {
    :count(firm, kind, owned) => {
      set_stock(@firms[firm], @kinds[kind], owned)
      model.owned[firm * 2 + kind] = owned
    }
    :book(job) => {
      entries = model.entries(job)
      id = @firms[job.use.firm].send(Server.bookings.add(@details(entries)))
      model.booked.push(Booked { id, entries })
    }
    :rebook(number, job) if booked > 0 => @rebook(edit model, number % booked, job)
    :unbook(number) if booked > 0 => {
      Booked { id, entries } = model.booked.remove(number % booked)
      seen = Seen.of(bookings.OwnBooking { id, details: @details(entries) })
      @firms[entries[0].firm].send(Server.bookings.delete(seen))
    }
    :ask(use) => @ask(edit model, use)
    :amend(number, quantity) if needs > 0 => @amend(edit model, number % needs, quantity)
    :reword(number, note) if needs > 0 => @reword(edit model, number % needs, notes[note])
    :close(number) if needs > 0 => {
      edit need = model.needs[number % needs]
      close_request(@firms[need.entry.firm], need.id)
      need.is_closed = true
    }
    :offer(firm, number, quantity) if needs > 0 =>
      _ = @offer(edit model, firm, number % needs, quantity)
    :confirm(number) if offers > 0 => {
      offer = copy model.offers[number % offers]
      _ = @offer(edit model, offer.firm, offer.need, offer.quantity)
    }
    :withdraw(number) if offers > 0 => {
      offer = model.offers.remove(number % offers)
      seen = Seen.of(Terms { quantity: offer.quantity, note: "" })
      @firms[offer.firm].send(Server.lending.withdraw(model.needs[offer.need].id, seen))
    }
    :decline(number) if offers > 0 => {
      offer = copy model.offers[number % offers]
      call = Server.borrowing.decline(Seen.of(offer.seen))
      _ = @tries(model.asker(offer.need), call, not offer.is_declined)
      model.offers[number % offers].is_declined = true
    }
    :accept(number, quantity) if offers > 0 => @accept(edit model, number % offers, quantity)
    :lend(firm, number, quantity) if needs > 0 => if @offer(
      edit model,
      firm,
      number % needs,
      quantity,
    ) {
      @accept(edit model, model.offers.size - 1, quantity)
    }
    :cancel(number, is_by_lender) if not model.lent.is_empty() => {
      position = number % model.lent.size
      loan = copy model.lent[position]
      firm = if is_by_lender { loan.entry.firm } else { model.asker(loan.need) }
      if @tries(firm, Server.loans.cancel(loan.id), model.is_in_time(loan.need)) {
        _ = model.lent.remove(position)
      }
    }
    :suspend_or_readmit(firm) => {
      seen = applicant(firm_names[firm])
      is_suspended = model.is_suspended[firm]
      signed_in("admin").send(
        if is_suspended { Server.admissions.admit(seen) } else { Server.admissions.suspend(seen) }
      )
      model.is_suspended[firm] = not is_suspended
    }
    :disable_and_enable(firm) => @disable_and_enable(edit model, firm)

    // This keeps every day within March.
    :sleep if model.today < 6 => {
      wait(24h)
      model.today += 1
    }
    else => {}
  }
}

// ## Comparing what each firm is shown

fn World.check_partner_requests(self, model: Model, firm: Int) {
  shown = (@firms[firm].send(Server.board.overview()) else never).partner_requests
  var count = 0
  for need, it in model.needs {
    offer = model.find_offer(firm, need).map(position => copy model.offers[position])
    if model.most(firm, need) == 0 and (offer is none or not model.is_in_time(need)) { continue }
    count += 1
    found = shown.first_where(row => row.id == it.id) else panic("a request is missing")
    expect (found.still_needed, found.spare, found.most)
      == (model.left(need), model.spare(firm, need), model.most(firm, need))
    expect found.free_by_day == model.free_for(firm, need)
    expect found.already_lent
      == model.lent
        .filter(loan => loan.need == need and loan.entry.firm == firm)
        .sum(loan => loan.entry.quantity)
    expect found.offer.map(own => (Int(own.terms.quantity), own.state))
      == offer.map(own => (Int(own.quantity), model.state_of(own)))
    expect found.offer?.earlier_note == if offer?.note == it.note { none } else { offer?.note }
  }

  expect shown.size == count
}

fn World.check_offers(self, model: Model, need: Int) {
  shown = @firms[model.asker(need)].send(Server.borrowing.offers(model.needs[need].id))
  waiting =
    model.offers.filter(it => it.need == need and not it.is_declined and model.is_open(need))
  expect shown.map(it => (Text(it.lender.name), Int(it.proposal.quantity), it.stands))
    == waiting.map(it => (Text(firm_names[it.firm]), Int(it.quantity), model.stands(it)))
  expect shown.map(it => it.needs_confirming) == waiting.map(it => model.needs_confirming(it))
}

fn World.check_loans(self, model: Model, firm: Int) {
  shown = [false, true].flat_map(is_past => @firms[firm].send(Server.loans.list(is_past)))
  standing = shown.filter(it => it.stage is not :canceled_by_us | :canceled_by_them)
  own = model.lent.filter(it => it.entry.firm == firm or model.asker(it.need) == firm)
  expect standing.map(it => (copy it.id, it.quantity, it.direction == :lending)).sorted()
    == own.map(it => (copy it.id, it.entry.quantity, it.entry.firm == firm)).sorted()
  for loan in own {
    expect standing.any(it => it.id == loan.id and it.request_note == loan.note)
  }
}

// It starts on Monday, March 1, all week.
fn World.check_calendar(self, model: Model, firm: Int) {
  shown = @firms[firm].send(Server.planning.weeks(none)).rows
  for kind, id in @kinds {
    var left = model.free(firm, kind)
    for loan in model.lent.filter(it => model.asker(it.need) == firm and it.entry.kind == kind) {
      for day in loan.entry.first..=loan.entry.last { left[day] += loan.entry.quantity }
    }

    row = shown.first_where(it => it.id == id)
    expect (row?.days.map(it => it.left) else List.filled(28, 0)) == left[1..=28]
  }
}

fn play_steps(steps: [Step]) {
  play(() => {
    var world = World {
      firms: [founder("ann", "Arc"), founder("bo", "Beam"), founder("cy", "Cue")],
      kinds: [add_type("Spot"), add_type("Wash")],
    }

    for client in world.firms {
      for kind in world.kinds { set_stock(client, kind, 5) }
    }

    var model = Model {}
    for step in steps {
      earlier = copy model
      world.take_step(edit model, step)
      for need in 0..model.needs.size { world.check_offers(model, need) }
      for firm in 0..3 {
        world.check_partner_requests(model, firm)
        world.check_calendar(model, firm)
        if model.lent != earlier.lent or step is :reword(_, _) { world.check_loans(model, firm) }
      }
    }
  })
}

// Arc and Cue need spots on days that meet, and Beam has offered the same ones to both. Without
// such a start, most steps would find nothing to act on.
const opening: List<Step> = [
  :ask(Use { firm: 0, kind: 0, quantity: 6, start: 3, length: 2 }),
  :ask(Use { firm: 2, kind: 0, quantity: 4, start: 6, length: 2 }),
  :offer(firm: 1, request: 0, quantity: 4),
  :offer(firm: 1, request: 1, quantity: 3),
  :offer(firm: 2, request: 0, quantity: 5),
]

test "what each firm is shown matches a plain model" (steps: [Step; 30]) with scenarios {
  set_time_limit(5m)
  play_steps(opening + steps)
}

test "it matches while offers wait through each kind of change" with scenarios {
  wash = Use { firm: 1, kind: 1, quantity: 1, start: 5, length: 1 }
  steps: List<Step> = [
    // Beam books spots on a second line, which spoils one offer and then the other.
    :book(Job { use: wash, others: 2 }),
    :accept(offer: 0, quantity: 1),
    :rebook(booking: 0, job: Job { use: Use { ..wash, start: 6 }, others: 3 }),
    :unbook(booking: 0),
    :suspend_or_readmit(firm: 1),
    :accept(offer: 0, quantity: 1),
    :suspend_or_readmit(firm: 1),
    :disable_and_enable(firm: 1),
    :accept(offer: 0, quantity: 1),
    :disable_and_enable(firm: 1),
    :suspend_or_readmit(firm: 1),

    // Arc takes part of Beam's offer, which leaves too few for Cue until it cancels.
    :accept(offer: 0, quantity: 3),
    :accept(offer: 0, quantity: 1),
    :amend(request: 0, quantity: 2),
    :amend(request: 0, quantity: 3),
    :cancel(loan: 0, is_by_lender: false),

    // Cue loses a spot and offers fewer, and then is suspended and backs out.
    :count(firm: 2, kind: 0, owned: 4),
    :offer(firm: 2, request: 0, quantity: 3),
    :decline(offer: 1),
    :accept(offer: 1, quantity: 1),
    :suspend_or_readmit(firm: 2),
    :accept(offer: 0, quantity: 1),
    :close(request: 1),
    :withdraw(offer: 0),

    // A loan begins before Beam tries to cancel it.
    :lend(firm: 1, request: 0, quantity: 2),
    :sleep,
    :sleep,
    :sleep,
    :cancel(loan: 0, is_by_lender: true),
  ]

  play_steps(opening + steps)
}

test "it matches while a request's note changes" with scenarios {
  steps: List<Step> = [
    // Arc's new note holds up both of its offers, and only Beam offers again.
    :reword(request: 0, note: 1),
    :accept(offer: 0, quantity: 1),
    :lend(firm: 1, request: 0, quantity: 2),
    :amend(request: 0, quantity: 5),
    :offer(firm: 1, request: 0, quantity: 2),

    // Going back to the first note frees Cue's offer, and holds up Beam's.
    :reword(request: 0, note: 2),
    :reword(request: 0, note: 0),
    :accept(offer: 2, quantity: 1),
    :accept(offer: 1, quantity: 1),
    :confirm(offer: 1),
    :decline(offer: 1),
    :reword(request: 0, note: 1),
  ]

  play_steps(opening + steps)
}
