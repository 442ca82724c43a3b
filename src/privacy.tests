// Each of these plays a scene twice, changing only a secret. An outsider then makes every call,
// including any that's added later, and the test fails if they're sent anything different.
import calls { Edit, Seen }
import server/scenarios { TestClient, anonymous }
import server/two_worlds
import ./admissions
import ./bookings
import ./colleagues
import ./dispatch
import ./extensions
import ./firms
import ./lending { Terms }
import ./loans
import ./main { play }
import ./planning
import ./reminders
import ./requests { NewRequest }
import ./reset
import ./rows { Ask, Count, Note }
import ./stock
import ./tracking { Tracking }
import ./helpers/accounts {
  applicant, ask_to_join_firm, colleague, details_of, id_of_colleague, joined, signed_in,
}
import ./helpers/casts { Cast, stocked_firm, three_firms }
import ./helpers/deals { accepting, ask, first_loan, lend, offering, revising, withdraw_offer }
import ./helpers/in_march { days, march }
import ./helpers/sent_loans { agreeing, checking_in, keeping, sending, withdrawing, writing_off }
import ./helpers/shelves { job, set_stock }

with scenarios

// Makes the calls that two_worlds can't find good arguments for. The dates are those of the
// secrets, and `id` is a secret row's, or any other.
fn probe(outsiders: [TestClient], spot: Str, id: Str) {
  for outsider in outsiders {
    for booking_id in [none, some(Text(id))] {
      _ = outsider.post_call(Server.planning.available(spot, days(10, 12), booking_id))
    }

    added = outsider.post_call(Server.bookings.add(job(spot, 1, days(10, 12))))
    _ = outsider.post_call(Server.planning.available(spot, days(10, 12), id_in(added)))
    _ = outsider.post_call(Server.reset.set_password(id, "a-password"))
    _ = outsider.post_call(Server.admissions.turn_down(applicant("Beam")))
    probe_steps(outsider, id)
  }
}

// Tries the lender's steps on the outsider's own loan, if it has one, or else on `id`.
fn probe_steps(outsider: TestClient, id: Str) {
  listed = outsider.send(Server.loans.list(false)) catch _ { [] }
  guessed = Tracking {
    loan_id: id,
    revision: 0,
    sent_on: none,
    out: 0,
    back: 0,
    lost: 0,
    ask: none,
  }

  seen = Seen.of(listed.first()?.tracking else guessed)
  asked = Ask { last: march(12), number: seen.value.ask?.number else 0 }
  _ = outsider.post_call(Server.extensions.decline(seen.value.loan_id, Seen.of(asked)))
  _ = outsider.post_call(Server.extensions.agree(seen))
  _ = outsider.post_call(Server.dispatch.mark_sent(seen))
  _ = outsider.post_call(Server.dispatch.check_in(seen, 1))
  _ = outsider.post_call(Server.dispatch.write_off(seen, Seen.of(Count(20)), 1))
}

fn id_in(reply: scenarios.Reply) -> Text { reply.body.replace("\"", "") }

test "an asker, a partner and the coordinator can't tell how many a lender owns" {
  set_time_limit(5m)
  two_worlds.run(play, worlds => {
    Cast { spot, ann, bo, cy } = three_firms()
    id = ask(ann, spot, 30, days(10, 12))
    lend(bo, ann, id, 2)
    bo.send(offering(id, 5))
    outsiders = [ann, cy, signed_in("admin"), anonymous()]
    _ = worlds.secretly_either(
      owner: bo,
      outsiders,
      () => bo.post_call(Server.stock.set(spot, Edit.of(20, 7))),
      () => bo.post_call(Server.stock.set(spot, Edit.of(20, 90))),
    )

    probe(outsiders, spot, id)
  })
}

test "an asker can't tell whether a partner is booked up, and so whether it sees the request" {
  set_time_limit(5m)
  two_worlds.run(play, worlds => {
    Cast { spot, ann, bo, cy } = three_firms()
    id = ask(ann, spot, 30, days(10, 12))
    outsiders = [copy ann, cy, signed_in("admin")]
    booked = worlds.secretly_either(
      owner: bo,
      outsiders,
      () => bo.post_call(Server.bookings.add(job(spot, 20, days(9, 13), "Tosca"))),
      () => bo.post_call(Server.bookings.add(job(spot, 1, days(20, 21), "Carmen"))),
    )

    ann.send(Server.reminders.remind(id))
    probe(outsiders, spot, id_in(booked))
  })
}

test "a firm can't tell what a rival has offered" {
  set_time_limit(5m)
  two_worlds.run(play, worlds => {
    Cast { spot, ann, bo, cy } = three_firms()
    id = ask(ann, spot, 30, days(10, 12))
    cy.send(offering(id, 5))
    outsiders = [cy, signed_in("admin")]
    _ = worlds.secretly_either(
      owner: bo,
      outsiders,
      () => bo.post_call(Server.lending.offer(id, Seen.of(Note("")), Terms {
        quantity: 20,
        note: "Free",
      })),
      () => bo.post_call(Server.lending.offer(id, Seen.of(Note("")), Terms {
        quantity: 3,
        note: "$90",
      })),
    )

    probe(outsiders, spot, id)
  })
}

test "a firm that can't help can't tell what was asked for" {
  set_time_limit(5m)
  two_worlds.run(play, worlds => {
    Cast { spot, ann, cy, .. } = three_firms()
    _ = cy.send(Server.bookings.add(job(spot, 99_999, days(1, 31))))
    need = NewRequest { equipment_id: spot, quantity: 30, dates: days(10, 12), note: "Tosca" }
    other = NewRequest { ..need, quantity: 2, dates: days(20, 21), note: "Carmen" }
    outsiders = [cy, signed_in("admin")]
    posted = worlds.secretly_either(
      owner: ann,
      outsiders,
      () => ann.post_call(Server.requests.post(need)),
      () => ann.post_call(Server.requests.post(other)),
    )

    ann.send(Server.reminders.remind(id_in(posted)))
    probe(outsiders, spot, id_in(posted))
  })
}

// ## Loans between two other firms

test "a firm that isn't shown the request can't tell that a loan was agreed" {
  set_time_limit(5m)
  two_worlds.run(play, worlds => {
    Cast { spot, ann, bo, cy } = three_firms()

    // Otherwise Cue could enter more stock, and be shown the request and how many it still needs.
    _ = cy.send(Server.bookings.add(job(spot, 99_999, days(1, 31))))

    // Cue has an offer from the same lender for the same days, which stands either way.
    (id, own_id) = (ask(ann, spot, 30, days(10, 12)), ask(cy, spot, 9, days(10, 12)))
    bo.send(offering(own_id, 5))
    bo.send(offering(id, 12))
    (call, outsiders) = (accepting(ann, id, "Beam", 12), [cy, signed_in("admin")])
    _ = worlds.secretly(owner: ann, outsiders, () => ann.post_call(call))
    probe(outsiders, spot, id)
  })
}

// It does see how many are still needed, which NOTES.md allows.
test "a rival can't tell who lent to a request, or on what terms" {
  set_time_limit(5m)
  two_worlds.run(play, worlds => {
    Cast { spot, ann, bo, cy } = three_firms()
    (di, id) = (stocked_firm("di", "Dim", spot, 9), ask(ann, spot, 30, days(10, 12)))
    lend(cy, ann, id, 2)
    cy.send(offering(id, 3))
    bo.send(Server.lending.offer(id, Seen.of(Note("")), Terms { quantity: 20, note: "Free" }))
    di.send(Server.lending.offer(id, Seen.of(Note("")), Terms { quantity: 6, note: "$90" }))
    (from_beam, from_dim) = (accepting(ann, id, "Beam", 6), accepting(ann, id, "Dim", 6))
    _ = worlds.secretly_either(
      owner: ann,
      outsiders: [cy],
      () => ann.post_call(from_beam),
      () => ann.post_call(from_dim),
    )

    _ = cy.send(revising(id, 3, 2))
    withdraw_offer(cy, id)
    cy.send(offering(id, 3))
    probe([cy], spot, id)
  })
}

// ## Sent loans

// Beam has sent Apex 10 spots for March 2, and Apex has asked to keep them until March 12.
fn loan_with_an_ask() -> Cast {
  cast = three_firms()
  Cast { spot, ann, bo, .. } = copy cast
  lend(bo, ann, ask(ann, spot, 10, days(2, 2)), 10)
  bo.send(sending(bo))
  ann.send(keeping(ann, 12))
  cast
}

test "a borrower can't tell whether its lender could extend, or what a write-off leaves it" {
  set_time_limit(5m)
  two_worlds.run(play, worlds => {
    Cast { spot, ann, bo, cy } = loan_with_an_ask()
    outsiders = [copy ann, cy, signed_in("admin")]
    _ = worlds.secretly_either(
      owner: bo,
      outsiders,
      () => bo.post_call(Server.stock.set(spot, Edit.of(20, 2))),
      () => bo.post_call(Server.stock.set(spot, Edit.of(20, 90))),
    )

    bo.send(writing_off(bo, 4))
    ann.send(withdrawing(ann, 12))
    ann.send(keeping(ann, 11))
    probe(outsiders, spot, first_loan(ann).id)
  })
}

test "a third firm can't tell what has become of a loan" {
  set_time_limit(5m)
  two_worlds.run(play, worlds => {
    Cast { spot, bo, cy, .. } = loan_with_an_ask()
    (id, outsiders) = (first_loan(bo).id, [cy, signed_in("admin")])
    _ = worlds.secretly(owner: bo, outsiders, () => {
      bo.send(checking_in(bo, 3))
      bo.send(writing_off(bo, 2))
      bo.post_call(agreeing(bo))
    })

    probe(outsiders, spot, id)
  })
}

// ## People who aren't in the firm

test "nobody learns a firm's secrets by asking to join it, having left it or registering another" {
  set_time_limit(5m)
  two_worlds.run(play, worlds => {
    Cast { spot, ann, bo, .. } = three_firms()
    (asking, left, waiting) = (joined("di"), colleague(bo, "ed"), joined("flo"))
    ask_to_join_firm(asking, "Beam")
    waiting.send(Server.firms.register(details_of("Flood")))
    id = ask(ann, spot, 30, days(10, 12))
    lend(left, ann, id, 4)
    left.send(Server.colleagues.remove(id_of_colleague(bo, "ed")))

    need = NewRequest { equipment_id: spot, quantity: 30, dates: days(10, 12), note: "Tosca" }
    (loan_id, outsiders) = (first_loan(bo).id, [asking, left, waiting])
    booked = worlds.secretly(owner: bo, outsiders, () => {
      set_stock(bo, spot, 7)
      _ = bo.send(Server.requests.post(need))
      bo.send(Server.loans.cancel(loan_id))
      bo.send(offering(id, 6))
      bo.post_call(Server.bookings.add(job(spot, 9, days(10, 12))))
    })

    probe(outsiders, spot, id_in(booked))
  })
}

test "someone who has left can't get an old answer by repeating their call" {
  play(() => {
    Cast { spot, bo, .. } = three_firms()
    ed = colleague(bo, "ed").with_header("idempotency-key", "first")
    call = Server.stock.set(spot, Edit.of(20, 1234))
    expect ed.post_call(call).contains("1234") and ed.post_call(call).contains("1234")
    bo.send(Server.colleagues.remove(id_of_colleague(bo, "ed")))
    expect not ed.post_call(call).contains("1234")
  })
}
