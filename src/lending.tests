import test_tabs { css }
import server/scenarios { becomes_true, wait }
import ./borrowing
import ./main { play }
import ./helpers/accounts { colleague, founder, suspend_firm }
import ./helpers/casts { Cast, indoor_job, three_firms }
import ./helpers/deals {
  accepting, amending, ask, close_request, decline_offer, lend, offer_states, offering, revising,
  spares,
}
import ./helpers/in_march { days }
import ./helpers/shelves { add_type, book, set_stock }

with scenarios

test "a partner is shown what's free on each day, and the lowest" with test_tabs {
  play(() => {
    Cast { spot, ann, bo, .. } = three_firms()
    book(bo, spot, 3, days(5, 10))
    book(bo, spot, 5, days(10, 11))
    book(bo, spot, 9, days(13, 20))
    _ = ask(ann, spot, 16, days(10, 12))

    tab = bo.open_tab("/")
    expect tab.texts(css(".need hgroup > *")) == ["16 × Spot", "Wed, Mar 10 – Fri, Mar 12"]
    expect tab.texts(css(".strip small")) == ["Tu 9", "We 10", "Th 11", "Fr 12", "Sa 13"]
    expect tab.texts(css(".strip b")) == ["17", "12", "15", "20", "11"]
    expect tab.texts(css(".strip .transport small")) == ["Tu 9", "Sa 13"]
    expect tab.texts(css(".strip .lowest small")) == ["Sa 13"]
    expect tab.attribute(css(".lowest .bar"), "style") is some(style) and style.contains("55%")
    expect tab.is_visible("You can spare 11")
  })
}

test "a request is shown only to partners who have that type free on every day" {
  play(() => {
    Cast { spot, ann, bo, cy } = three_firms()
    (wash, di) = (add_type("Wash"), founder("di", "Dim"))
    set_stock(di, wash, 50)
    set_stock(ann, spot, 4)
    book(cy, spot, 8, each(days(1, 9), days(11, 11), days(13, 20)))
    _ = ask(ann, spot, 16, days(10, 12))
    expect spares(bo) == [20]
    expect spares(cy).is_empty() and spares(di).is_empty() and spares(ann).is_empty()
  })
}

test "only bookings of the same type count against a request" {
  play(() => {
    Cast { spot, ann, cy, .. } = three_firms()
    wash = add_type("Wash")
    book(cy, wash, 8, days(10, 12))
    book(ann, spot, 8, days(10, 12))
    _ = ask(ann, spot, 16, days(10, 12))
    expect spares(cy) == [8]
  })
}

test "a request comes and goes on an open board as the partner's bookings change" with test_tabs {
  play(() => {
    Cast { spot, ann, cy, .. } = three_firms()
    tab = cy.open_tab("/")
    _ = ask(ann, spot, 16, days(10, 12))
    expect becomes_true(15s, () => tab.is_visible("You can spare 8"))
    book(cy, spot, 8, days(13, 13))
    expect becomes_true(15s, () => not tab.is_visible("16 × Spot"))
  })
}

test "a request leaves the board when it's closed or too late, or either firm is suspended" {
  play(() => {
    Cast { spot, ann, bo, .. } = three_firms()
    id = ask(ann, spot, 16, days(2, 3))
    expect spares(bo) == [20]
    match each("closed", "late", "Apex", "Beam") {
      "closed" => close_request(ann, id)
      "late" => wait(15h)
      firm => suspend_firm(firm)
    }

    expect spares(bo).is_empty()
  })
}

// ## Offers

test "a partner makes an offer, changes it and withdraws it" with test_tabs {
  play(() => {
    Cast { spot, ann, bo, cy } = three_firms()
    _ = ask(ann, spot, 16, days(10, 12))
    expect cy.open_tab("/").value("How many") == ""

    tab = bo.open_tab("/")
    expect tab.value("How many") == "16"
    tab.type("Terms", "$20 each")
    tab.click("Offer")
    expect tab.texts(css(".offer .two-lines > *"))
      == ["You offered 16", "$20 each", "Waiting for Apex"]

    tab.click("Change")
    tab.type("How many", "12")
    tab.click("Send")
    expect tab.is_visible("You offered 12")
    tab.click("Withdraw")
    expect tab.is_visible("Offer") and offer_states(bo).is_empty()
  })
}

test "the form suggests the need, and is empty if the firm can't spare all of it" with test_tabs {
  play(() => {
    (Cast { ann, bo, cy, .. }, id) = indoor_job()
    expect bo.open_tab("/").value("How many") == "10"
    tab = cy.open_tab("/")
    expect tab.value("How many") == "" and tab.is_visible("You can spare 4")
    tab.click("Offer")
    expect ann.send(Server.borrowing.offers(id)).is_empty()

    _ = ann.send(amending(ann, id, quantity: 17))
    left_open = bo.open_tab("/")
    expect left_open.value("How many") == "17"
    _ = ann.send(amending(ann, id, quantity: each(18, 999)))
    expect bo.open_tab("/").value("How many") == ""
    expect becomes_true(15s, () => left_open.value("How many") == "")
  })
}

test "with nothing typed, an offer tells the asker no figure but its own need" with test_tabs {
  set_time_limit(2m)
  (spare, needed, agreed) = (each(1..4), each(1..4), each(0, 2))
  play(() => {
    Cast { spot, ann, bo, cy } = three_firms()
    set_stock(bo, spot, spare + 5)
    book(bo, spot, 5, days(13, 14))
    id = ask(ann, spot, needed + agreed, days(10, 12))
    if agreed > 0 { lend(cy, ann, id, agreed) }

    tab = bo.open_tab("/")
    expect tab.is_visible("You can spare {spare}")
    tab.click("Offer")
    told = ann.send(Server.borrowing.offers(id)).map(it => Int(it.proposal.quantity))
    expect if spare >= needed { told == [Int(needed)] } else { told.is_empty() }
  })
}

test "nobody offers more than they can spare or than is needed, or offers twice" {
  play(() => {
    Cast { spot, ann, bo, cy } = three_firms()
    id = ask(ann, spot, 16, days(10, 12))
    expect cy.send(offering(id, 9)) fails e and e.message == "You can only spare 8 on these dates."
    expect bo.send(offering(id, 17)) fails e and e.message == "They only need 16 more."
    cy.send(offering(id, 8))
    expect cy.send(offering(id, 1)) fails e and e.message.contains("already offered 8")
    expect cy.send(revising(id, 8, 9)) fails e and e.message.starts_with("You can only spare 8")
  })
}

test "an offer on a request that isn't shown is refused, as if there were no such request" {
  play(() => {
    Cast { spot, ann, bo, cy } = three_firms()
    set_stock(ann, spot, 5)
    book(cy, spot, 8, days(9, 9))
    (id, closed, late) = (
      ask(ann, spot, 16, days(10, 12)),
      ask(ann, spot, 1, days(20, 21)),
      ask(ann, spot, 1, days(2, 2)),
    )
    close_request(ann, closed)
    wait(15h)
    unknown = bo.post_call(offering("unknown", 1))
    expect unknown.status() == 404
    expect ann.post_call(offering(id, 1)).body == unknown.body
    expect cy.post_call(offering(id, 1)).body == unknown.body
    expect bo.post_call(offering(closed, 1)).body == unknown.body
    expect bo.post_call(offering(late, 1)).body == unknown.body
  })
}

test "a firm that has made an offer is told what has become of it" with test_tabs {
  play(() => {
    Cast { spot, ann, cy, .. } = three_firms()
    id = ask(ann, spot, 16, days(10, 12))
    cy.send(offering(id, 8))
    book(cy, spot, 8, days(13, 13))
    tab = cy.open_tab("/")
    expect tab.is_visible("You can no longer spare that many") and not tab.is_visible("Change")

    suspend_firm("Apex")
    expect offer_states(cy) == [:suspended]
    close_request(ann, id)
    expect becomes_true(15s, () => tab.is_visible("The request is closed"))
    tab.click("Dismiss")
    expect spares(cy).is_empty()
  })
}

test "a late Dismiss or Withdraw leaves a colleague's new offer, though it looks the same"
    with test_tabs {
  play(() => {
    Cast { spot, ann, bo, .. } = three_firms()
    (di, id) = (colleague(bo, "di"), ask(ann, spot, 4, days(10, 12)))
    bo.send(offering(id, 4))
    button = each("Dismiss", "Withdraw")
    if button == "Dismiss" { decline_offer(ann, id, "Beam") }

    (slow, quick) = (bo.open_tab("/"), di.open_tab("/"))
    slow.set_network(:late_request(5s))
    slow.click(button)
    presses: [Str] = if button == "Dismiss" {
      ["Offer again", "Send"]
    } else {
      ["Withdraw", "Offer"]
    }

    for press in presses { quick.click(press) }

    wait(10s)
    expect slow.is_visible("That offer has changed since it was shown. Look at it again first.")
    ann.send(accepting(ann, id, "Beam", 4))
  })
}
