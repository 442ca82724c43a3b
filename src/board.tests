import test_tabs { BrowserTab, css }
import server/scenarios { wait }
import ./bookings
import ./main { play }
import ./rows { Name }
import ./helpers/accounts { ask_to_join_firm, joined }
import ./helpers/casts { Cast, three_firms }
import ./helpers/deals { ask, first_loan, first_request, lend, offering }
import ./helpers/in_march { days }
import ./helpers/shelves { add_type, book, job, set_stock }

with scenarios

test "a booking that empties the shelves leads to a request, and loans end the shortage"
    with test_tabs {
  play(() => {
    Cast { spot, bo, cy, .. } = three_firms()
    _ = cy.send(Server.bookings.add(job(spot, 20, days(10, 12), "Tosca")))
    book(cy, spot, 1, days(20, 21))
    tab = cy.open_tab("/")
    expect tab.texts(css(".shortfalls li div > *"))
      == ["12 × Spot", "Wed, Mar 10 – Fri, Mar 12", "For Tosca"]

    tab.click("Ask for Spot")
    expect tab.value("Equipment") == "Spot"
    tab.click("Post the request")
    id = first_request(cy)
    lend(bo, cy, id, 5)
    bo.send(offering(id, 7))
    tab.visit("/")
    expect tab.texts(css(".shortfalls strong")) == ["7 × Spot"] and tab.is_visible("Asked for Spot")
    expect tab.texts(css(".open-requests li :is(a, small, .badge)"))
      == ["12 × Spot", "Wed, Mar 10 – Fri, Mar 12", "7 still to find", "1 offer"]

    tab.click(css(".open-requests a"))
    tab.click("Accept from Beam")
    tab.click("Board")
    expect tab.is_visible("You have enough for all that you've booked and lent.")
    expect tab.is_visible("You aren't waiting for anything.")
  })
}

test "a lender that lowers its stock is shown that it's short, and the loan stands" with test_tabs {
  play(() => {
    Cast { spot, ann, bo, .. } = three_firms()
    lend(bo, ann, ask(ann, spot, 18, days(10, 12)), 18)
    set_stock(bo, spot, 15)
    expect bo.open_tab("/").texts(css(".shortfalls li div > *"))
      == ["3 × Spot", "Tue, Mar 9 – Sat, Mar 13", "Promised to partners"]
  })
}

test "the board lists the next five trips, in order" with test_tabs {
  play(() => {
    Cast { spot, ann, bo, .. } = three_firms()
    lend(bo, ann, ask(ann, spot, 1, days(2, 7)), 1)
    lend(bo, ann, ask(ann, spot, 2, days(5, 20)), 2)
    for day in 20..24 { lend(bo, ann, ask(ann, spot, 3, days(day, day)), 3) }
    wait(24h)
    expect bo.open_tab("/").texts(css(".trips li div > *"))[..6] == [
      "2 × Spot",
      "Thu, Mar 4",
      "Goes out to Apex",
      "1 × Spot",
      "Mon, Mar 8",
      "Comes back from Apex",
    ]

    trips = ann.open_tab("/").texts(css(".trips small:last-child"))
    expect trips.size == 5 and trips[..2] == ["Arrives from Beam", "Goes back to Beam"]
  })
}

test "a lender is shown its own share of a request that still needs more" with test_tabs {
  play(() => {
    Cast { spot, ann, bo, cy } = three_firms()
    id = ask(ann, spot, 30, days(10, 12))
    lend(cy, ann, id, 2)
    lend(bo, ann, id, 4)
    lend(bo, ann, id, 5)
    lend(bo, ann, id, 1)
    bo.send(Server.loans.cancel(first_loan(bo).id))
    tab = bo.open_tab("/")
    expect tab.is_visible("22 × Spot") and tab.is_visible("You've agreed to lend 6 already")
  })
}

test "the board reminds a firm to enter its stock, and of who is asking to join" with test_tabs {
  play(() => {
    Cast { ann, bo, .. } = three_firms()
    ask_to_join_firm(joined("di"), "Beam")
    expect ann.open_tab("/").texts(css(".alert a")) == ["Enter your stock"]
    expect bo.open_tab("/").texts(css(".alert a")) == ["1 person is asking to join your firm"]
  })
}

test "a shortage that has begun is asked for from tomorrow, and other types don't count"
    with test_tabs {
  play(() => {
    Cast { spot, cy, .. } = three_firms()
    wash = add_type("Wash")
    set_stock(cy, wash, 9)
    _ = cy.send(Server.bookings.add(job(spot, 11, days(1, 4), "Tosca")))
    _ = cy.send(Server.bookings.add(job(wash, 2, days(1, 4), "Carmen")))
    _ = ask(cy, wash, 2, days(2, 4))
    _ = ask(cy, spot, 2, days(5, 6))

    tab = cy.open_tab("/")
    expect tab.texts(css(".shortfalls small")) == ["Mon, Mar 1 – Thu, Mar 4", "For Tosca"]
    tab.click("Ask for Spot")
    expect tab.value("How many") == "3"
    expect tab.value("First day") == "2027-03-02" and tab.value("Last day") == "2027-03-04"
  })
}

test "every trip of the next seven days is listed, however many there are" with test_tabs {
  play(() => {
    Cast { spot, ann, bo, .. } = three_firms()
    for day in 2..=9 { lend(bo, ann, ask(ann, spot, 1, days(day, day)), 1) }
    tab = bo.open_tab("/")
    expect tab.count(css(".trips li")) == 7 and tab.texts(css(".trips .badge")) == ["Today"]
  })
}

test "a shortage that has outgrown its request can be asked for again" with test_tabs {
  play(() => {
    Cast { spot, ann, .. } = three_firms()
    book(ann, spot, 12, days(10, 12))
    _ = ask(ann, spot, 12, days(10, 12))
    book(ann, spot, 5, days(13, 20))

    tab = ann.open_tab("/")
    expect not tab.is_visible("Asked for Spot")
    expect tab.is_visible("5 not yet asked for, Sat, Mar 13 – Sat, Mar 20")
    tab.click("Ask for Spot")
    expect tab.value("How many") == "5"
    expect tab.value("First day") == "2027-03-13" and tab.value("Last day") == "2027-03-20"
  })
}

type Small = Int where 1 <= it <= 6

// Its days are those of March, and a booking may begin today.
data Drawn { quantity: Small, start: Small, length: Small }

fn Drawn.first(self) -> Int { @start * 2 - 1 }
fn Drawn.last(self) -> Int { @first() + @length - 1 }

fn first_ask_button(tab: BrowserTab) -> Text? {
  buttons = List.filled_by(
    tab.count(css(".shortfalls li")),
    i => css(".shortfalls li:nth-child({i + 1}) a", text: "Ask"),
  )
  buttons.first_where(it => tab.count(it) == 1)
}

test "a firm that presses each Ask has asked for all that it lacks, and for nothing twice" (
  booked: [Drawn; 3],
  asked: [Drawn; 2],
  lent: Small,
) with test_tabs {
  set_time_limit(5m)
  play(() => {
    Cast { spot, ann, bo, .. } = three_firms()
    set_stock(ann, spot, 1)

    // By day of the month, how many it lacks that it hasn't borrowed or asked for.
    var lacking = List.filled(32, -1)
    for it in booked {
      book(ann, spot, it.quantity, days(it.first(), it.last()))
      for day in it.first()..=it.last() { lacking[day] += it.quantity }
    }

    for i, it in asked {
      id = ask(ann, spot, it.quantity, days(it.first() + 1, it.last() + 1))
      if i == 0 { lend(bo, ann, id, min(lent, it.quantity)) }
      for day in it.first()..=it.last() { lacking[day + 1] -= it.quantity }
    }

    tab = ann.open_tab("/")
    while first_ask_button(tab) is some(button) {
      tab.click(button)
      tab.click("Post the request")
      posted = ann.send(Server.requests.list(false)).max_by(it => it.request.id[..]) else never
      (first, last) = (Int(posted.request.dates.first.day), Int(posted.request.dates.last.day))
      expect lacking[first..=last].all(it => it > 0)
      expect lacking[first..=last].max() == Int(posted.request.quantity)
      for day in first..=last { lacking[day] -= posted.request.quantity }
      tab.click("Board")
    }

    // It's too late to borrow for today.
    expect lacking[2..].all(it => it <= 0)
  })
}

test "a long job name doesn't push Ask out of its card" with test_tabs {
  play(() => {
    Cast { spot, ann, .. } = three_firms()
    title: Name = "Tosca at the Leeds Grand Theatre and Opera House"
    _ = ann.send(Server.bookings.add(job(spot, 5, days(10, 12), title)))
    tab = ann.open_tab("/")
    tab.resize(1280, 800)
    (card, button) = (tab.bounding_box(css(".shortfalls")), tab.bounding_box("Ask for Spot"))
    expect button.x + button.width <= card.x + card.width
  })
}
