// Once someone has begun a form, nobody else's change alters the quantity that it sends.
import test_tabs
import server/scenarios { TestClient, becomes_true, wait }
import ./borrowing { Proposal }
import ./main { play }
import ./reminders { Need, posted_need }
import ./requests { amending }

with scenarios

// The firm's offer, if the asker is shown one.
fn offer_by(firm: Str, asker: TestClient, id: Str) -> Proposal? {
  asker.send(Server.borrowing.offers(id)).first_where(it => it.lender.name == firm)?.proposal
}

test "terms that are typed beside a suggested 4 are offered for 4" with test_tabs {
  play(() => {
    Need { id, ann, bo, cy, .. } = posted_need()
    _ = ann.send(amending(id, 10, 4))
    (tab, untouched) = (bo.open_tab("/"), cy.open_tab("/"))
    tab.type("Terms", "£40 the lot")
    _ = ann.send(amending(id, 4, 20))
    expect becomes_true(15s, () => tab.is_visible("20 × Spot"))
    wait(3s)
    tab.click("Offer")
    expect offer_by("Beam", ann, id) is some(made)
      and made.quantity == 4
      and made.note == "£40 the lot"

    expect untouched.value("How many") == "20"
    untouched.click("Offer")
    expect offer_by("Cue", ann, id)?.quantity == 20
  })
}
