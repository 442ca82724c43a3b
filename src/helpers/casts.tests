// The set-ups that scenes begin with. Each builds on `three_firms`.
import server/scenarios { TestClient }
import ../rows { Count, Name, Note }
import ./accounts { founder }
import ./deals { ask, lend, posting }
import ./in_march { days, wait_until }
import ./sent_loans { keeping, sending }
import ./shelves { add_type, book, set_stock }

// Ann is at Apex, Bo at Beam and Cy at Cue. `spot` is the id of the only type of equipment.
pub data Cast { spot: Text, ann: TestClient, bo: TestClient, cy: TestClient }

const usual_names: [Name] = ["Apex", "Beam", "Cue"]

// Returns the founder of a new firm that owns this many. With none, it has never entered any stock.
pub fn stocked_firm(person: Str, firm: Name, equipment_id: Str, owned: Count) -> TestClient {
  client = founder(person, firm)
  if owned > 0 { set_stock(client, equipment_id, owned) }
  client
}

// Apex owns no spots.
pub fn three_firms(
  beam_owns: Count = 20,
  cue_owns: Count = 8,
  names: [Name] = usual_names,
) -> Cast {
  spot = add_type("Spot")
  Cast {
    spot,
    ann: founder("ann", names[0]),
    bo: stocked_firm("bo", names[1], spot, beam_owns),
    cy: stocked_firm("cy", names[2], spot, cue_owns),
  }
}

// ## With a request

// Apex has asked for 10 spots for March 10 to 12. This also gives the request's id.
pub fn posted_need(beam_owns: Count = 20, cue_owns: Count = 20, note: Note = "") -> (Cast, Text) {
  cast = three_firms(beam_owns, cue_owns)
  id = cast.ann.send(posting(cast.spot, 10, days(10, 12), note))
  (cast, id)
}

pub const indoors: Note = "Indoors, Leeds Grand"
pub const outdoors: Note = "Outdoors, Whitby beach"

pub fn indoor_job() -> (Cast, Text) { posted_need(beam_owns: 17, cue_owns: 4, note: indoors) }

// ## With a loan

// Apex has booked 10 spots for March 10 to 12, and Beam, which owns 17, has agreed to lend it
// those. Cue has asked for 17 for March 20 to 22.
pub fn agreed_loan() -> Cast {
  cast = three_firms(beam_owns: 17, cue_owns: 0)
  Cast { spot, ann, bo, cy } = copy cast
  book(ann, spot, 10, days(10, 12))
  lend(bo, ann, ask(ann, spot, 10, days(10, 12)), 10)
  _ = ask(cy, spot, 17, days(20, 22))
  cast
}

// The same on March 9, once Beam has marked the loan as sent.
pub fn sent_loan() -> Cast {
  cast = agreed_loan()
  wait_until(9)
  cast.bo.send(sending(cast.bo))
  cast
}

// It's March 9. Beam has lent all 10 of `posted_need`, and has marked them as sent.
pub fn filled_and_sent() -> Cast {
  (cast, id) = posted_need()
  lend(cast.bo, cast.ann, id, 10)
  wait_until(9)
  cast.bo.send(sending(cast.bo))
  cast
}

// It's March 9. Beam has sent Apex 10 of its 20 spots, and has promised Cue all 20 for March 20 to
// 22. Apex asks to keep them until March 18.
pub fn ask_that_clashes(names: [Name] = usual_names) -> Cast {
  cast = three_firms(cue_owns: 20, names: names)
  Cast { spot, ann, bo, cy } = copy cast
  lend(bo, ann, ask(ann, spot, 10, days(10, 12)), 10)
  lend(bo, cy, ask(cy, spot, 20, days(20, 22)), 20)
  wait_until(9)
  bo.send(sending(bo))
  ann.send(keeping(ann, 18))
  cast
}
