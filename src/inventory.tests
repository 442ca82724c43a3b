// Scenes all take place within one of the indexes' periods, so these spread rows over many.
import ../share/dates { Day, date_of }
import ./rows { BookingLine, Lot, Stock, period_days }

type Firm = apex | beam
type Kind = spot | wash

// A day at the edge of a period, or a day or two from it.
type PeriodNumber = Int where 0 <= it <= 13
type Nudge = Int where -2 <= it <= 2
data Edge { period: PeriodNumber, nudge: Nudge }

fn Edge.day(self) -> Int { (330 + @period) * period_days + @nudge }

table Length | days: Int {
  single     | 1
  short      | 3
  long       | 300
  longest    | 731
}

fn dates_from(first: Int, length: Length) -> Dates {
  Dates { first: Day(date_of(first)), last: Day(date_of(first + length.days - 1)) }
}

// The other firm borrows what's lent.
type Use = booked | lent | canceled
data Drawn { use: Use, firm: Firm, kind: Kind, quantity: Quantity, start: Edge, length: Length }

fn state_with(drawn: [Drawn]) -> State {
  var db = state.empty_state()
  db.stock.put(("apex", "spot"), Private("apex", Stock { owned: 99_999 }))
  for i, it in drawn {
    (firm_id, dates) = (Text(it.firm.name), dates_from(it.start.day(), it.length))
    if it.use == :booked {
      lines: List<BookingLine> = [
        BookingLine { id: 0, equipment_id: "haze", quantity: 7 },
        BookingLine { id: 1, equipment_id: it.kind.name, quantity: it.quantity },
      ]

      db.bookings.put((firm_id, "{i}"), Private(firm_id, Booking { title: "Gala", dates, lines }))
    } else {
      db.loans.put("{i}", Loan {
        request_id: "need",
        lender_id: firm_id,
        borrower_id: if it.firm == :apex { "beam" } else { "apex" },
        equipment_id: it.kind.name,
        dates,
        quantity: it.quantity,
        note: "",
        canceled_by: if it.use == :canceled { firm_id } else { none },
      })
    }
  }

  db
}

fn spots_on(drawn: [Drawn], use: Use, firm: Firm, day: Int, transport_days: Int = 0) -> Int {
  drawn
    .filter(it => it.use == use and it.firm == firm and it.kind == :spot)
    .filter(it => -transport_days <= day - it.start.day() < it.length.days + transport_days)
    .sum(it => it.quantity)
}

test "a firm's shelf and its spare match a plain count of rows that are years apart" (
  drawn: List<Drawn>,
  from: Edge,
) {
  (db, apex, first) = (state_with(drawn), private_rows.read_as("apex"), from.day())
  found = shelf(db, apex, "spot", first, first)
  for day in [first, first + 1, first + period_days, first + 900] {
    expect found.booked_on(day) == spots_on(drawn, :booked, :apex, day)
    expect found.lent_on(day) == spots_on(drawn, :lent, :apex, day, transport_days: 1)
    expect found.borrowed_on(day) == spots_on(drawn, :lent, :beam, day)
  }

  taken_by_day = List.filled_by(5, i => {
    day = first - 1 + i
    spots_on(drawn, :booked, :apex, day) + spots_on(drawn, :lent, :apex, day, transport_days: 1)
  })

  expect spare(db, apex, "spot", dates_from(first, :short), first)
    == max(0, 99_999 - (taken_by_day.max() else 0))
}

// A loan of two. One may have been checked in and the other written off, maybe years late.
data Sent { start: Edge, length: Length, back: Edge?, lost: Edge? }

fn Sent.loan(self) -> Loan {
  Loan {
    request_id: "need",
    lender_id: "apex",
    borrower_id: "beam",
    equipment_id: "spot",
    dates: dates_from(@start.day(), @length),
    quantity: 2,
    note: "",
    sent_on: @start.day(),
    back: if @back is some(edge) { [Lot { day: edge.day(), quantity: 1 }] } else { [] },
    lost: if @lost is some(edge) { [Lot { day: edge.day(), quantity: 1 }] } else { [] },
  }
}

fn Sent.lent_on(self, day: Int, today: Int) -> Int {
  return_day = @start.day() + @length.days
  if_out = if today > return_day { day } else { return_day }
  last_days = [@back?.day() else if_out, @lost.map(it => it.day() - 1) else if_out]
  last_days.count(last => @start.day() - 1 <= day <= last)
}

test "sent loans count for as long as their lights stay out" (
  sent: List<Sent>,
  from: Edge,
  now: Edge,
) {
  var db = state_with([])
  for i, it in sent { db.loans.put("{i}", it.loan()) }
  (apex, first, today) = (private_rows.read_as("apex"), from.day(), now.day())
  found = shelf(db, apex, "spot", first, today)
  for day in [first, first + 1, first + period_days, first + 9000] {
    expect found.lent_on(day) == sent.sum(it => it.lent_on(day, today))
  }

  lent_by_day = List.filled_by(5, i => sent.sum(it => it.lent_on(first - 1 + i, today)))
  expect spare(db, apex, "spot", dates_from(first, :short), today)
    == 99_999 - (lent_by_day.max() else 0)
}
