// The rows that the server saves. A form shows the message that follows each `where`.
import json { Json }
import unicode
import server/private_rows { Private }
import server/store
import ../share/category { Category }
import ../share/dates { Dates, Day, max_days }

pub type UserName = Text
  where not it.is_blank() and it.char_count() <= 100, "Enter a name of up to 100 characters."

pub type Name = Text
  where not it.is_blank() and it.char_count() <= 80, "Enter a name of up to 80 characters."

pub type Note = Text where it.char_count() <= 500, "Keep the note to 500 characters."
pub type Count = Int where 0 <= it <= 99_999, "Enter a number from 0 to 99,999."
pub type Quantity = Int where 1 <= it <= 99_999, "Enter a number from 1 to 99,999."

// Bookings and loans are indexed by the period in which they end, so that a search can skip most of
// those that are over. A proof can follow a few lookups by period, but not a walk over days.
pub const period_days = 64

// Every search looks in this one. It has the loans with lights still out, and the few whose lights
// stayed out for longer than a loan can last.
pub const open_period = Int.max_value()

pub fn period_of(day: Int) -> Int { day.floor_div(period_days) }

// ## Equipment

// A type of equipment that every firm knows by the same name. It's retired and never removed,
// since firms' rows refer to it.
pub data Equipment { name: Name, category: Category, is_retired: Bool = false }

pub data EquipmentIndexes { name: store.Index<Text> }

pub EquipmentIndexes is store.Indexes<Text, Equipment> {
  fn add_keys(edit self, _id: Text, equipment: Equipment) {
    @name.add_unique(unicode.name_key(equipment.name))
  }
}

// ## Firms

pub type Phone = Text
  where not it.is_blank() and it.char_count() <= 30, "Enter a number of up to 30 characters."

// What a firm tells its partners about itself.
pub data FirmDetails { name: Name, town: Name, phone: Phone }

// A firm waits for the coordinator to admit it, and only an admitted one asks and offers.
pub type Standing = waiting | admitted | suspended

pub data Firm { details: FirmDetails, standing: Standing }

pub data FirmIndexes { name: store.Index<Text> }

pub FirmIndexes is store.Indexes<Text, Firm> {
  // A suspended firm gives up its name, so that one whose people have all left can start again.
  fn add_keys(edit self, _id: Text, firm: Firm) {
    if firm.standing != :suspended { @name.add_unique(unicode.name_key(firm.details.name)) }
  }
}

// A person's place in a firm. It gives them nothing until it's confirmed.
pub data Seat { firm_id: Text, email: Text, is_confirmed: Bool, wants_mail: Bool = true }

pub data SeatIndexes { firm: store.Index<Text> }

pub SeatIndexes is store.Indexes<Text, Seat> {
  fn add_keys(edit self, _user_id: Text, seat: Seat) { @firm.add(seat.firm_id) }
}

// ## What a firm keeps private

pub data Stock { owned: Count }

// `id` tells a line from the others while two people edit the booking.
pub data BookingLine { id: Int, equipment_id: Text, quantity: Quantity }

// No type is on two lines, which `quantity_of` relies on.
pub data Booking { title: Name, dates: Dates, lines: List<BookingLine> }
  where Set.of(lines.map(line => copy line.equipment_id)).size == lines.size

pub fn Booking.quantity_of(self, equipment_id: Str) -> Quantity? {
  @lines.first_where(line => line.equipment_id == equipment_id)?.quantity
}

// By firm, type and the period of the last day.
pub data BookingIndexes { by_type: store.Index<(Text, Text, Int)> }

pub spec fn Booking.has_key(self, firm_id: Str, key: (Text, Text, Int)) -> Bool {
  opaque

  key.0 == firm_id
    and @lines.any(line => line.equipment_id == key.1)
    and key.2 == period_of(@dates.last_day())
}

pub BookingIndexes is store.Indexes<(Text, Text), Private<Booking>> {
  fn add_keys(edit self, _key: (Text, Text), row: Private<Booking>) {
    spec saved = row.read_for_index(old @by_type)
    claim every key: (Text, Text, Int) {
      @by_type.has(key) == ((old @by_type).has(key) or saved.has_key(row.owner, key))
    }

    booking = row.read_for_index(@by_type)
    for line in booking.lines {
      @by_type.add((row.owner, line.equipment_id, period_of(booking.dates.last_day())))
    }
  }
}

// ## Requests, offers and loans

// `filled` is how many have been agreed, in loans that haven't been canceled. Only a request from
// before offers recorded its note has a `note_at_upgrade`.
pub data Request {
  asker_id: Text,
  equipment_id: Text,
  dates: Dates,
  quantity: Quantity,
  note: Note,
  filled: Count = 0,
  is_closed: Bool = false,
  note_at_upgrade: Note? = none,
} where filled <= quantity

pub Request is store.Row {
  version = 2

  fn upgrade(take old: RequestV1) -> Request {
    Request {
      asker_id: old.asker_id,
      equipment_id: old.equipment_id,
      dates: old.dates,
      quantity: old.quantity,
      note: old.note,
      filled: old.filled,
      is_closed: old.is_closed,
      note_at_upgrade: old.note,
    }
  }
}

data RequestV1 {
  asker_id: Text,
  equipment_id: Text,
  dates: Dates,
  quantity: Quantity,
  note: Note,
  filled: Count = 0,
  is_closed: Bool = false,
} where filled <= quantity

pub RequestV1 is store.Row

pub type RequestStatus = open | filled | closed | expired

// A request takes offers until the end of its first transport day.
pub fn Request.is_live(self, today: Int) -> Bool { not @is_closed and today <= @dates.out_day() }

pub fn Request.still_needed(self) -> Int { @quantity - @filled }

pub fn Request.status(self, today: Int) -> RequestStatus {
  if @still_needed() == 0 { return :filled }
  if @is_live(today) { :open } else if @is_closed { :closed } else { :expired }
}

pub data RequestIndexes { asker: store.Index<Text>, out_day: store.Index<Int> }

pub RequestIndexes is store.Indexes<Text, Request> {
  fn add_keys(edit self, _id: Text, request: Request) {
    @asker.add(request.asker_id)
    @out_day.add(request.dates.out_day())
  }
}

// A request's latest reminder: the number of its day, and how many partners it was for.
pub data Reminder { day: Int, partner_count: Int }

// The asker is sent the whole row, so don't add a field that it mustn't see.
pub Reminder is Json

// An offer holds nothing back, so the lender's stock is tested again when it's accepted. `note` has
// the lender's terms. An older offer has no `request_note`, so read that through `made_on`.
// `revision` is new each time that the lender offers, and is "" in an offer from before it was
// kept. The time wouldn't do for that, since it stands still while the server's clock is put right.
pub data Offer {
  quantity: Quantity,
  note: Note,
  made_at: Moment,
  is_declined: Bool = false,
  request_note: Note? = none,
  revision: Text = "",
}

// The note of its request that the offer was made on.
pub fn Offer.made_on(self, request: Request) -> Note? {
  // The rules and the code both rely on this, so only its own claims would notice a slip in it.
  claim if @request_note is some(note) { result == note }
  claim if @request_note is none { result == request.note_at_upgrade }

  if @request_note is none { request.note_at_upgrade } else { @request_note }
}

// Whether the request's note has changed since. None of the offer can be accepted until it's
// confirmed, or the note is changed back.
pub fn Offer.is_on_hold(self, request: Request) -> Bool { @made_on(request) != request.note }

// Some of a loan's lights, and the number of the day on which they were accounted for.
pub data Lot { day: Int, quantity: Quantity }

pub fn total(lots: [Lot]) -> Int { lots.sum(it => it.quantity) }

// One day's lots are kept as one, so a loan stays small however its lights are counted in.
pub fn with_lot(lots: [Lot], lot: Lot) -> List<Lot> {
  require total(lots) + lot.quantity <= 99_999

  // The rules and the code both rely on this, so only its own claims would notice a slip in it.
  claim result.sum(it => it.quantity) == lots.sum(it => it.quantity) + lot.quantity
  claim every day: Int {
    total_from(result, day) == total_from(lots, day) + total_from([lot], day)
  }

  if lots.last() is some(last) and last.day == lot.day {
    return lots[..lots.size - 1] + [Lot { ..lot, quantity: last.quantity + lot.quantity }]
  }

  lots + [lot]
}

// How many were accounted for on this day or later.
pub spec fn total_from(lots: [Lot], day: Int) -> Int {
  lots.sum(it => if it.day >= day { it.quantity } else { 0 })
}

// `note` has the terms of the offer that it came from, and `request_note` is the note that it was
// agreed on, which an older loan doesn't have. A loan that's never marked as sent goes by its
// dates.
pub data Loan {
  request_id: Text,
  lender_id: Text,
  borrower_id: Text,
  equipment_id: Text,
  dates: Dates,
  quantity: Quantity,
  note: Note,
  canceled_by: Text? = none,  // a firm's id
  request_note: Note? = none,
  sent_on: Int? = none,  // a day's number
  back: List<Lot> = [],
  lost: List<Lot> = [],
  asked_until: Day? = none,  // This may have lapsed, so read it through `ask`.
  revision: Int = 0,         // how many steps it has been through, from being sent on
  ask_number: Int = 0,       // This is saved apart from its ask, since the count outlasts that.
}
  where lender_id != borrower_id,
    total(back) + total(lost) <= quantity,
    if sent_on is none { back.is_empty() and lost.is_empty() } else { canceled_by is none },
    if asked_until is some(last) { sent_on is not none and can_be_extended(dates, last) }

pub fn can_be_extended(dates: Dates, last: Day) -> Bool {
  dates.last_day() < last.day_number() < dates.first_day() + max_days
}

// The id of the loan's other firm.
pub fn Loan.partner_of(self, firm_id: Str) -> Text {
  if @lender_id == firm_id { @borrower_id } else { @lender_id }
}

// How many have been sent, and are neither back nor lost.
pub fn Loan.out(self) -> Int {
  // Every light that was sent is exactly one of out, back or lost.
  claim result >= 0
  claim result + total(@back) + total(@lost) == if @sent_on is none { 0 } else { @quantity }

  if @sent_on is none { 0 } else { @quantity - total(@back) - total(@lost) }
}

pub fn Loan.is_late(self, today: Int) -> Bool { @out() > 0 and today > @dates.back_day() }

// A borrower's ask to keep what's out until a later last day. The next ask has another number, even
// if it's for the same day.
pub data Ask { last: Day, number: Int }

// The ask that's waiting for an answer. It lapses once its day has passed or nothing is out.
pub fn Loan.ask(self, today: Int) -> Ask? {
  // The rules and the code both rely on this, so only its own claims would notice a slip in it.
  claim if result is some(waiting) {
    waiting.last == @asked_until and waiting.number == @ask_number
  }

  claim (result is not none)
    == (@asked_until is some(day) and today <= day.day_number() and @out() > 0)

  last = try @asked_until
  if today <= last.day_number() and @out() > 0 { Ask { last, number: @ask_number } } else { none }
}

// The first day from today on that an extension would add. The return day is lent already.
pub fn Loan.first_added_day(self, today: Int) -> Int { max(today, @dates.back_day() + 1) }

// None of its lights count as lent after this period. Any that are out may never come back.
pub fn Loan.last_period(self) -> Int {
  claim every lot in @back { period_of(lot.day) <= result }
  claim every lot in @lost { period_of(lot.day) <= result }
  claim result == open_period or result <= period_of(@dates.out_day() + max_days + 1)

  last_day = (@back + @lost).map(it => it.day).max() else @dates.back_day()
  if @out() > 0 or last_day > @dates.out_day() + max_days + 1 {
    open_period
  } else {
    period_of(last_day)
  }
}

pub data LoanIndexes {
  firm: store.Index<Text>,
  request: store.Index<Text>,

  // These are by firm, type and the last period in which it counts, and leave out what's canceled.
  lent: store.Index<(Text, Text, Int)>,
  borrowed: store.Index<(Text, Text, Int)>,
}

pub LoanIndexes is store.Indexes<Text, Loan> {
  fn add_keys(edit self, _id: Text, loan: Loan) {
    @firm.add(loan.lender_id)
    @firm.add(loan.borrower_id)
    @request.add(loan.request_id)
    if loan.canceled_by is not none { return }
    @lent.add((loan.lender_id, loan.equipment_id, loan.last_period()))
    @borrowed.add((loan.borrower_id, loan.equipment_id, period_of(loan.dates.back_day())))
  }
}

// ## The date

// The time and the day of the latest change to go by the date.
pub data Stamp { at: Moment = Moment.epoch(), day: Int = 0 }
