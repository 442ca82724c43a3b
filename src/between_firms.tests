// What happens between people: two acting at once, a reply that's lost, a crash and a restart.
import test_tabs { css }
import server/scenarios { becomes_true, kill, start, wait }
import ./bookings
import ./borrowing
import ./loans
import ./main { play }
import ./helpers/accounts { colleague }
import ./helpers/casts { Cast, three_firms }
import ./helpers/deals { accepting, ask, filled, first_loan, lend, offering, revising, spares }
import ./helpers/in_march { days }
import ./helpers/races { race, went_through }
import ./helpers/shelves { job }

with scenarios

test "of two askers who accept the same lights at once, only one gets them" {
  play(() => {
    Cast { spot, ann, bo, cy } = three_firms()

    // These only meet on the 13th, when one loan would be coming back and the other going out.
    (first, second) = (ask(ann, spot, 15, days(10, 12)), ask(cy, spot, 15, days(14, 16)))
    bo.send(offering(first, 15))
    bo.send(offering(second, 15))
    (for_apex, for_cue) = (accepting(ann, first, "Beam", 15), accepting(cy, second, "Beam", 15))
    race(ann.new_call(for_apex), cy.new_call(for_cue), replies => {
      expect replies.count(went_through) == 1
      expect replies.count(reply => reply.contains("Beam can no longer lend")) == 1
      expect filled(ann, first) + filled(cy, second) == 15
      expect bo.send(Server.loans.list(false)).size == 1
    })
  })
}

test "of two colleagues who accept different offers at once, the second can't overfill it" {
  play(() => {
    Cast { spot, ann, bo, cy } = three_firms()
    id = ask(ann, spot, 10, days(10, 12))
    bo.send(offering(id, 8))
    cy.send(offering(id, 8))
    (from_beam, from_cue) = (accepting(ann, id, "Beam", 8), accepting(ann, id, "Cue", 8))
    race(ann.new_call(from_beam), colleague(ann, "di").new_call(from_cue), replies => {
      expect replies.count(went_through) == 1
      expect replies.count(reply => reply.contains("You only need 2 more.")) == 1
      expect filled(ann, id) == 8
    })
  })
}

test "an offer that two colleagues accept at once makes one loan" {
  play(() => {
    Cast { spot, ann, bo, .. } = three_firms()
    id = ask(ann, spot, 10, days(10, 12))
    bo.send(offering(id, 4))
    call = accepting(ann, id, "Beam", 4)
    race(ann.new_call(call), colleague(ann, "di").new_call(call), replies => {
      expect replies.count(went_through) == 1 and filled(ann, id) == 4
    })
  })
}

test "when an offer is changed as it's accepted, just one of the two happens" {
  play(() => {
    Cast { spot, ann, bo, .. } = three_firms()
    id = ask(ann, spot, 20, days(10, 12))
    bo.send(offering(id, 10))
    race(ann.new_call(accepting(ann, id, "Beam", 10)), bo.new_call(revising(id, 10, 6)), _ => {
      offered = ann.send(Server.borrowing.offers(id)).sum(it => it.proposal.quantity)
      expect (filled(ann, id), offered) is (10, 0) | (0, 6)
    })
  })
}

test "a loan that both firms cancel at once is only taken off the request once" {
  play(() => {
    Cast { spot, ann, bo, cy } = three_firms()
    id = ask(ann, spot, 20, days(10, 12))
    lend(bo, ann, id, 4)
    lend(cy, ann, id, 7)
    call = Server.loans.cancel(first_loan(bo).id)
    race(ann.new_call(call), bo.new_call(call), replies => {
      expect replies.count(went_through) == 1 and filled(ann, id) == 7
    })
  })
}

test "an asker whose Accept is overtaken is told why, and sees how things stand" with test_tabs {
  play(() => {
    Cast { spot, ann, bo, cy } = three_firms()
    (first, second) = (ask(ann, spot, 15, days(10, 12)), ask(cy, spot, 15, days(11, 16)))
    bo.send(offering(first, 15))
    tab = ann.open_tab("/requests/{first}")
    tab.set_network(:late_request(2s))
    tab.click("Accept from Beam")
    lend(bo, cy, second, 15)
    expect becomes_true(
      10s,
      () => tab.has_text(css("body"), "Beam can no longer lend what it offered."),
    )
    expect becomes_true(10s, () => tab.is_visible("No longer available"))
    expect filled(ann, first) == 0
  })
}

test "an offer is accepted once, whatever the network does" with test_tabs {
  play(() => {
    Cast { spot, ann, bo, .. } = three_firms()
    id = ask(ann, spot, 15, days(10, 12))
    bo.send(offering(id, 6))
    tab = ann.open_tab("/requests/{id}")
    tab.set_network(each(:lost_request(1), :lost_reply(1), :repeat(5s)))
    tab.click("Accept from Beam")
    wait(45s)
    expect tab.texts(css(".stats dd")) == ["15", "6", "9", "Open"]
    expect not tab.has_text(css("body"), "already been answered")
  })
}

test "an acceptance is saved whole and once, even if the server crashes or its disk fails" {
  play(() => {
    Cast { spot, ann, bo, .. } = three_firms()
    id = ask(ann, spot, 15, days(10, 12))
    bo.send(offering(id, 6))
    (same_call, call) = (ann.with_header("idempotency-key", "first"), accepting(ann, id, "Beam", 6))
    _ = simulate(() => same_call.post_call(call))
    same_call.send(call)
    expect filled(ann, id) == 6 and spares(bo) == [14]
  })
}

test "stock, bookings, loans and offers all still count after a restart" {
  play(() => {
    Cast { spot, ann, bo, cy } = three_firms()
    id = ask(ann, spot, 15, days(10, 12))
    _ = bo.send(Server.bookings.add(job(spot, 3, days(13, 14))))
    lend(bo, ann, id, 6)
    cy.send(offering(id, 8))
    kill()
    start([])
    expect spares(bo) == [11]
    ann.send(accepting(ann, id, "Cue", 8))
    expect filled(ann, id) == 14
  })
}
