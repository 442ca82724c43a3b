import test_tabs
import server/scenarios { Checkpoint, checkpoint, last_as_reply, wait }
import ./account { joined, signed_in }
import ./bookings { book }
import ./borrowing { accepting }
import ./colleagues { ask_to_join_firm, colleague, id_of_colleague }
import ./lending { Cast, offering, three_firms }
import ./loans { first_loan }
import ./main { play }
import ./requests { ask }
import ./shelf { days }
import ./people

with scenarios

// The first line of each mail that this person has been sent.
fn inbox(since: Checkpoint, name: Str) -> List<Text> {
  wait(20s)
  since.outgoing_calls("MAIL {name}@example.com")
    .map(call => copy last_as_reply([call]).body.lines()[0])
}

test "a need is mailed only to the people of the firms that can help" {
  play(() => {
    Cast { spot, ann, bo, cy } = three_firms()
    _ = colleague(bo, "di")
    _ = colleague(bo, "flo")
    signed_in("admin").send(Server.people.set_disabled(id_of_colleague(bo, "flo"), true))
    ask_to_join_firm(joined("ed"), "Beam")
    book(cy, spot, 8, days(13, 13))
    since = checkpoint()
    _ = ask(ann, spot, 16, days(10, 12))
    for name in ["bo", "di"] {
      expect inbox(since, name) == ["Arc needs 16 × Spot, Mar 10 to Mar 12, 2027."]
    }

    for name in ["ann", "cy", "ed", "flo"] { expect inbox(since, name).is_empty() }
  })
}

test "an offer, its acceptance and a cancellation are each mailed to the other firm" {
  play(() => {
    Cast { spot, ann, bo, .. } = three_firms()
    id = ask(ann, spot, 16, days(10, 10))
    wait(20s)
    since = checkpoint()
    bo.send(offering(id, 12))
    expect inbox(since, "ann") == ["Beam offers 12 × Spot, Mar 10, 2027."]
    expect last_as_reply(since.outgoing_calls("MAIL")).body
      .contains("https://app.example/requests/{id}")

    ann.send(accepting(ann, id, "Beam", 9))
    expect inbox(since, "bo") == ["Arc has accepted 9 × Spot, Mar 10, 2027."]
    bo.send(Server.loans.cancel(first_loan(bo).id))
    expect inbox(since, "ann")[1] == "Beam has canceled the loan of 9 × Spot, Mar 10, 2027."
    expect inbox(since, "cy").is_empty()
  })
}

test "someone who has left a firm gets none of its mail, even once they've joined another" {
  play(() => {
    Cast { spot, ann, bo, cy } = three_firms()
    (di, id) = (colleague(ann, "di"), ask(ann, spot, 16, days(10, 12)))
    ann.send(Server.colleagues.remove(id_of_colleague(ann, "di")))
    ask_to_join_firm(di, "Cue")
    cy.send(Server.colleagues.let_in(id_of_colleague(cy, "di")))
    since = checkpoint()
    bo.send(offering(id, 12))
    expect inbox(since, "ann").size == 1 and inbox(since, "di").is_empty()
  })
}

test "someone who turns mail off gets none" with test_tabs {
  play(() => {
    Cast { spot, ann, bo, .. } = three_firms()
    bo.open_tab("/account").click("Email me about needs we can help with, offers and loans")
    since = checkpoint()
    _ = ask(ann, spot, 16, days(10, 12))
    expect inbox(since, "bo").is_empty() and inbox(since, "cy").size == 1
  })
}
