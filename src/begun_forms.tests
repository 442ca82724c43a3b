// Once someone has begun a form, nobody else's change alters the quantity that it sends.
import test_tabs { BrowserTab }
import server/scenarios { becomes_true, wait }
import ./loans
import ./main { play }
import ./rows { Quantity }
import ./helpers/accounts { admit_firm, suspend_firm }
import ./helpers/casts { Cast, posted_need }
import ./helpers/deals {
  amending, decline_offer, filled, lend, offer_from, offer_states, offering, revising,
  withdraw_offer,
}
import ./helpers/shelves { set_stock }

with scenarios

// Long enough for an open page to draw a change.
const moment = 3s

test "terms that are typed beside a suggested 4 are offered for 4" with test_tabs {
  play(() => {
    (Cast { ann, bo, cy, .. }, id) = posted_need()
    _ = ann.send(amending(ann, id, quantity: 4))
    (tab, untouched) = (bo.open_tab("/"), cy.open_tab("/"))
    tab.type("Terms", "£40 the lot")
    _ = ann.send(amending(ann, id, quantity: 20))
    expect becomes_true(15s, () => tab.is_visible("20 × Spot"))
    wait(3s)
    tab.click("Offer")
    made = offer_from(ann, id, "Beam").value
    expect made.quantity == 4 and made.note == "£40 the lot"

    expect untouched.value("How many") == "20"
    untouched.click("Offer")
    expect offer_from(ann, id, "Cue").value.quantity == 20
  })
}

test "a reload never puts the terms back beside another quantity" with test_tabs {
  play(() => {
    (Cast { ann, bo, .. }, id) = posted_need()
    (tab, needed) = (bo.open_tab("/"), each(Quantity(10), 20))
    tab.type("Terms", "£40 the lot")
    _ = ann.send(amending(ann, id, quantity: needed))
    wait(3s)
    tab.reload()
    expect tab.value("How many") == "{needed}"
    expect tab.value("Terms") == if needed == 10 { "£40 the lot" } else { "" }
  })
}

test "a 3 that's typed beside an offer of 10 is still 3 after the offer has dipped" with test_tabs {
  play(() => {
    (Cast { spot, ann, bo, .. }, id) = posted_need()
    bo.send(offering(id, 10))
    tab = ann.open_tab("/requests/{id}")
    tab.type("How many from Beam", "3")
    set_stock(bo, spot, 9)
    expect becomes_true(15s, () => tab.is_visible("No longer available"))
    expect not tab.is_visible("How many from Beam")
    set_stock(bo, spot, 20)
    wait(moment)
    tab.click("Accept from Beam")
    expect filled(ann, id) == 3

    bo.send(offering(id, 7))
    wait(moment)
    expect tab.value("How many from Beam") == "7"
  })
}

// ## Any form, and any changes

// Beam can't spare all of the largest.
type Needed = Int where 10 <= it <= 22
type Short = Int where 0 <= it <= 9

// What others do meanwhile. Each leaves the request open, with room for the deal.
type Upset =
  | need(Needed)
  | need_while_away(Needed)  // The person looks at another screen, and comes Back.
  | stock_dips(Short)
  | filled_for_a_while
  | reworded_for_a_while
  | suspended_for_a_while

fn Cast.suffer(self, id: Str, upset: Upset, tab: BrowserTab) {
  match upset {
    :need(quantity) => _ = @ann.send(amending(@ann, id, quantity: quantity))
    :need_while_away(quantity) => {
      tab.click("Calendar")
      _ = @ann.send(amending(@ann, id, quantity: quantity))
      tab.back()
    }
    :stock_dips(owned) => {
      set_stock(@bo, @spot, owned)
      wait(moment)
      set_stock(@bo, @spot, 20)
    }
    :filled_for_a_while => {
      _ = @ann.send(amending(@ann, id, quantity: 10))
      lend(@cy, @ann, id, 10)
      wait(moment)
      @cy.send(
        Server.loans.cancel(
          @cy.send(Server.loans.list(false)).map(it => copy it.id).max() else never
        )
      )
    }
    :reworded_for_a_while => {
      _ = @ann.send(amending(@ann, id, note: "Outdoors"))
      wait(moment)
      _ = @ann.send(amending(@ann, id, note: ""))
    }
    :suspended_for_a_while => {
      suspend_firm("Beam")
      wait(moment)
      admit_firm("Beam")
    }
  }

  wait(moment)
}

// The first press after a change may only be stopped, so this makes a second if it can.
fn insist(tab: BrowserTab, button: Str) {
  for _ in 0..2 {
    if tab.is_visible(button) { tab.click(button) }
    wait(moment)
  }
}

type Typing = quantity | terms | both | terms_and_erase

// Types in a form that shows 10, and gives the quantity that the person then means.
fn begin(tab: BrowserTab, typing: Typing) -> Int {
  if typing != :quantity { tab.type("Terms", "£40 the lot") }
  if typing == :terms_and_erase { tab.type("Terms", "") }
  if typing is :quantity | :both { tab.type("How many", "3") }
  tab.value("How many").to_int() else never
}

test "a begun offer is for the quantity that was there or was typed" (
  typing: Typing,
  upsets: [Upset; 3],
) with test_tabs {
  set_time_limit(5m)
  play(() => {
    (cast, id) = posted_need()
    tab = cast.bo.open_tab("/")
    meant = begin(tab, typing)
    for upset in upsets { cast.suffer(id, upset, tab) }
    insist(tab, "Offer")
    expect offer_from(cast.ann, id, "Beam").value.quantity == meant
  })
}

// If the reply is lost, the offer can be gone again before the page sees it, so the form stays.
test "a begun offer never takes the quantity that was typed for the one before" with test_tabs {
  play(() => {
    (cast, id) = posted_need()
    tab = cast.bo.open_tab("/")
    tab.type("How many", "3")
    tab.set_network(:lost_reply(1))
    tab.click("Offer")
    expect becomes_true(10s, () => not offer_states(cast.bo).is_empty())
    withdraw_offer(cast.bo, id)
    _ = cast.ann.send(amending(cast.ann, id, quantity: each(Quantity(10), 7)))
    wait(30s)

    meant = begin(tab, :terms)
    cast.suffer(id, :filled_for_a_while, tab)
    insist(tab, "Offer")
    expect offer_from(cast.ann, id, "Beam").value.quantity == meant
  })
}

test "a begun change to an offer is for that quantity too, unless its form has closed" (
  typing: Typing,
  upsets: [Upset; 3],
) with test_tabs {
  set_time_limit(5m)
  play(() => {
    (cast, id) = posted_need()
    cast.bo.send(offering(id, 10))
    (tab, first) = (cast.bo.open_tab("/"), offer_from(cast.ann, id, "Beam").value)
    tab.click("Change")
    meant = begin(tab, typing)
    for upset in upsets { cast.suffer(id, upset, tab) }
    is_open = tab.is_visible("Send")
    insist(tab, "Send")
    made = offer_from(cast.ann, id, "Beam").value
    expect if is_open { made != first and made.quantity == meant } else { made == first }
  })
}

type Offered = Int where 8 <= it <= 10

// What else can become of an offer while its asker is deciding.
type OfferUpset = revised(Offered) | made_afresh | declined_and_renewed | other(Upset)

fn Cast.suffer_offer(self, id: Str, upset: OfferUpset, tab: BrowserTab) {
  was = offer_from(@ann, id, "Beam").value.quantity
  match upset {
    :revised(quantity) => _ = @bo.send(revising(id, was, quantity))
    :made_afresh => {
      withdraw_offer(@bo, id)
      wait(moment)
      @bo.send(offering(id, 10))
    }
    :declined_and_renewed => {
      decline_offer(@ann, id, "Beam")
      wait(moment)
      _ = @bo.send(revising(id, was, 10))
    }
    :other(other) => @suffer(id, other, tab)
  }

  wait(moment)
}

// The 8 is also what the field suggests.
test "a begun acceptance is for the quantity that was typed" (upsets: [OfferUpset; 3])
    with test_tabs {
  set_time_limit(5m)
  typed = each(3, 8)
  play(() => {
    (cast, id) = posted_need()
    cast.bo.send(offering(id, 8))
    tab = cast.ann.open_tab("/requests/{id}")
    tab.type("How many from Beam", "{typed}")
    for upset in upsets { cast.suffer_offer(id, upset, tab) }
    insist(tab, "Accept from Beam")
    expect filled(cast.ann, id) == typed
  })
}
