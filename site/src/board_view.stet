// The board, for someone whose firm has been admitted.
import icons { Icon }
import locale
import ../../share/dates { date_of }
import ../../src/board { Overview, Shortfall, Trip }
import ../../src/lending { PartnerRequest }
import ../../src/loans { Direction, ListedLoan }
import ../../src/requests { ListedRequest }
import ../../src/shortages { Shortage }
import ./layout { Heading }
import ./partner_request { PartnerRequestCard }
import ./request_parts { StatusBadge }
import ./requests_screen { PostLink }
import ./wording { dates_text, day_text, days_text, lateness_text }

pub view Board(firm: Str, overview: Overview, today: Int) {
  <Heading title="Board" about="{firm} · {locale.date(date_of(today), :full)}">
    if not overview.is_suspended { <PostLink/> }
  </Heading>
  for loan in overview.late_loans { <LateLoan loan={loan} today={today}/> }
  <Reminders overview={overview}/>
  <div class="panels">
    <Shortfalls shortfalls={overview.shortfalls} today={today}/>
    <OpenRequests listed={overview.open_requests} today={today}/>
    <Trips trips={overview.trips} today={today}/>
  </div>
  <PartnersNeed requests={overview.partner_requests} today={today}/>
}

view LateLoan(loan: ListedLoan, today: Int) {
  <p class="alert danger late">
    <Icon name={icons.clock_alert}/>
    <span>
      <a href="/loans">
        <strong>
          "{loan.tracking.out} × {loan.equipment}, {lateness_text(loan.dates, today)}"
        </strong>
      </a>
      if loan.direction == :lending { " from " } else { " back to " }
      {loan.partner.name}
    </span>
  </p>
}

view Reminders(overview: Overview) {
  if overview.is_suspended {
    <p class="alert danger">
      "The coordinator has suspended your firm, so it can't ask or offer. Its agreed loans stand."
    </p>
  }
  if not overview.has_stock {
    <p class="alert primary">
      <span>
        <a href="/stock">"Enter your stock"</a> " to start seeing what your partners need."
      </span>
    </p>
  }
  if overview.asks_to_answer > 0 {
    <p class="alert warning">
      <a href="/loans">
        "{overview.asks_to_answer.with_noun("ask", "asks")} to keep your lights longer"
      </a>
    </p>
  }
  if overview.people_asking > 0 {
    <p class="alert warning">
      <a href="/firm">
        "{overview.people_asking.with_noun("person is", "people are")} asking to join your firm"
      </a>
    </p>
  }
}

// A card with a list in it. `empty` takes the list's place if `count` is 0.
view Panel(title: Str, icon: icons.Drawing, count: Int, empty: Str, children: view(), ...div) {
  <div class="card panel" ...>
    <h2><Icon name={icon}/>{title}</h2>
    if count == 0 { <p class="muted">{empty}</p> } else { <ul class="list">children()</ul> }
  </div>
}

view Shortfalls(shortfalls: [Shortfall], today: Int) {
  <Panel
    class="shortfalls"
    title="Running short"
    icon={icons.triangle_alert}
    count={shortfalls.size}
    empty="You have enough for all that you've booked and lent."
  >
    for it in shortfalls key (it.equipment_id, it.shortage.first_day) {
      <ShortfallRow shortfall={it} today={today}/>
    }
  </Panel>
}

// If the shortage has no end date, the form's last day is left for the person to choose.
fn ask_link(equipment_id: Str, shortage: Shortage) -> Href {
  (short, first) = (shortage.quantity, date_of(shortage.first_day))
  if shortage.last_day is some(day) {
    "/requests/new?type_id={equipment_id}&short={short}&first={first}&last={date_of(day)}"
  } else {
    "/requests/new?type_id={equipment_id}&short={short}&first={first}"
  }
}

view ShortfallRow(shortfall: Shortfall, today: Int) {
  shortage = shortfall.shortage

  <li>
    <div>
      <strong class="danger">"{shortage.quantity} × {shortfall.equipment}"</strong>
      <small>{days_text(shortage.first_day, shortage.last_day, today)}</small>
      <small>
        if shortfall.jobs.is_empty() {
          "Promised to partners"
        } else {
          "For {shortfall.jobs.join(", ")}"
        }
      </small>
      if shortfall.request_id is not none and shortfall.unasked is some(rest) {
        <small>
          "{rest.quantity} not yet asked for, {days_text(rest.first_day, rest.last_day, today)}"
        </small>
      }
    </div>
    if shortfall.unasked is some(rest) {
      <a
        class="button small"
        aria-label="Ask for {shortfall.equipment}"
        href={ask_link(shortfall.equipment_id, rest)}
      >
        "Ask"
      </a>
    } else if shortfall.request_id is some(id) {
      <a
        class="button ghost small"
        href="/requests/{id}"
        aria-label="Asked for {shortfall.equipment}"
      >
        "Asked" <Icon name={icons.chevron_right}/>
      </a>
    }
  </li>
}

view OpenRequests(listed: [ListedRequest], today: Int) {
  <Panel
    class="open-requests"
    title="Your open requests"
    icon={icons.megaphone}
    count={listed.size}
    empty="You aren't waiting for anything."
  >
    for it in listed key it.request.id {
      request = it.request
      <li>
        <div>
          <a href="/requests/{request.id}">"{request.quantity} × {request.equipment}"</a>
          <small>{dates_text(request.dates, today)}</small>
          <small>"{request.quantity - request.filled} still to find"</small>
        </div>
        <StatusBadge request={request} offer_count={it.offer_count}/>
      </li>
    }
  </Panel>
}

view Trips(trips: [Trip], today: Int) {
  <Panel
    class="trips"
    title="Next on the road"
    icon={icons.truck}
    count={trips.size}
    empty="No loan is due to travel."
  >
    for trip in trips key trip.loan.id {
      loan = trip.loan
      quantity = if loan.tracking.sent_on is none { loan.quantity } else { loan.tracking.out }
      <li>
        <div>
          <a href="/loans">"{quantity} × {loan.equipment}"</a>
          <small>{day_text(trip.day, today)}</small>
          <small>"{trip_words(loan.direction, trip.is_outward)} {loan.partner.name}"</small>
        </div>
        if trip.day == today { <span class="badge warning">"Today"</span> }
      </li>
    }
  </Panel>
}

table trip_words(direction: Direction, is_outward: Bool) -> Str {
  :lending   | true  => "Goes out to"
  :lending   | false => "Comes back from"
  :borrowing | true  => "Arrives from"
  :borrowing | false => "Goes back to"
}

view PartnersNeed(requests: [PartnerRequest], today: Int) {
  <section class="stack">
    <h2>"Partners you can help"</h2>
    if requests.is_empty() {
      <p class="empty">
        "Nobody needs anything that you have free. A request shows here only if you can spare some."
      </p>
    }
    for request in requests { <PartnerRequestCard request={request} today={today}/> }
  </section>
}
