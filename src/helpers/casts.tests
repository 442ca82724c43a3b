// The set-ups that scenes begin with.
import calls { Edit }
import server/scenarios { TestClient, wait }
import ../firms
import ../requests { NewRequest }
import ../rows { Note }
import ./accounts { details_of, founder }
import ./deals { ask, lend }
import ./in_march { days, wait_until }
import ./sent_loans { keeping, sending }
import ./shelves { add_type, book, set_stock }

// Ann is at Arc, which has no spots. Bo is at Beam, which has 20, and Cy is at Cue, which has 8.
pub data Cast { spot: Text, ann: TestClient, bo: TestClient, cy: TestClient }

pub fn three_firms() -> Cast {
  cast = Cast {
    spot: add_type("Spot"),
    ann: founder("ann", "Arc"),
    bo: founder("bo", "Beam"),
    cy: founder("cy", "Cue"),
  }

  set_stock(cast.bo, cast.spot, 20)
  set_stock(cast.cy, cast.spot, 8)
  cast
}

pub const indoors: Note = "Indoors, Leeds Grand"

pub const outdoors: Note = "Outdoors, Whitby beach"

// Ann is at Apex, which has asked for 10 spots to use indoors. Bo is at Beam, which has 17, and Cy
// is at Cue, which has 4. This also gives the request's id.
pub fn indoor_job() -> (Cast, Text) {
  spot = add_type("Spot")
  (ann, bo, cy) = (founder("ann", "Apex"), founder("bo", "Beam"), founder("cy", "Cue"))
  set_stock(bo, spot, 17)
  set_stock(cy, spot, 4)
  need = NewRequest { equipment_id: spot, quantity: 10, dates: days(10, 12), note: indoors }
  id = ann.send(Server.requests.post(need))
  (Cast { spot, ann, bo, cy }, id)
}

// Ann is at Apex, which has asked for 10 spots for March 10 to 12. Bo is at Beam, Cy at Cue and Di
// at Dim, which have 20 each. `id` is the request's.
pub data Need {
  spot: Text,
  id: Text,
  ann: TestClient,
  bo: TestClient,
  cy: TestClient,
  di: TestClient,
}

pub fn posted_need() -> Need {
  (spot, ann) = (add_type("Spot"), founder("ann", "Apex"))
  (bo, cy, di) = (founder("bo", "Beam"), founder("cy", "Cue"), founder("di", "Dim"))
  for partner in [copy bo, copy cy, copy di] { set_stock(partner, spot, 20) }
  id = ask(ann, spot, 10, days(10, 12))
  wait(20s)
  Need { spot, id, ann, bo, cy, di }
}

// Ann is at Apex, which has booked 10 spots for March 10 to 12. Bo is at Beam, which owns 17 and
// has agreed to lend it those. Cy is at Cue, which has asked for 17 for March 20 to 22.
pub data Tour {
  spot: Text,
  ann: TestClient,
  bo: TestClient,
  cy: TestClient,
  apex_need: Text,
  cue_need: Text,
}

pub fn agreed_loan() -> Tour {
  spot = add_type("Spot")
  (ann, bo, cy) = (founder("ann", "Apex"), founder("bo", "Beam"), founder("cy", "Cue"))
  set_stock(bo, spot, 17)
  book(ann, spot, 10, days(10, 12))
  apex_need = ask(ann, spot, 10, days(10, 12))
  lend(bo, ann, apex_need, 10)
  cue_need = ask(cy, spot, 17, days(20, 22))
  Tour { spot, ann, bo, cy, apex_need, cue_need }
}

// The same on March 9, once Beam has marked the loan as sent.
pub fn sent_loan() -> Tour {
  tour = agreed_loan()
  wait_until(9)
  tour.bo.send(sending(tour.bo))
  tour
}

// It's March 9. Beam has sent Arc Lighting 10 of its 20 spots, and has promised Cue Productions all
// 20 for March 20 to 22. Arc Lighting asks to keep them until March 18.
pub fn ask_that_clashes() -> Need {
  need = posted_need()
  Need { spot, id, ann, bo, cy, .. } = copy need
  _ = ann.send(Server.firms.update(Edit.of(details_of("Apex"), details_of("Arc Lighting"))))
  _ = cy.send(Server.firms.update(Edit.of(details_of("Cue"), details_of("Cue Productions"))))
  lend(bo, ann, id, 10)
  lend(bo, cy, ask(cy, spot, 20, days(20, 22)), 20)
  wait_until(9)
  bo.send(sending(bo))
  ann.send(keeping(ann, 18))
  need
}
