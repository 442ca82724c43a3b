import test_tabs { css }
import server/scenarios { TestClient }
import ./account { joined, signed_in }
import ./borrowing { accepting, filled }
import ./colleagues { ask_to_join_firm, colleague, id_of_colleague }
import ./firms { applicant, details_of }
import ./lending { Cast, indoor_job, indoors, offering }
import ./loans { first_loan, lend }
import ./main { play }
import ./people { id_of }

with scenarios

fn standing_of(firm: Str) -> Standing { applicant(firm).value.standing }

test "disabling a firm's only person suspends it until it's readmitted" with test_tabs {
  play(() => {
    (Cast { ann, bo, .. }, id) = indoor_job()
    lend(bo, ann, id, 6)
    bo.send(offering(id, 4, seen: indoors))
    office = signed_in("admin").open_tab("/people")
    office.click("Change bo@example.com")
    office.click("Disable")
    expect ann.send(accepting(ann, id, "Beam", 4)) fails e
      and e.message == "Beam can no longer lend what it offered."
    expect filled(ann, id) == 6 and first_loan(ann).stage == :agreed
    expect office.is_visible("Beam is now suspended, since nobody there can sign in.")

    office.click("Firms")
    office.click("Admit Beam")
    expect office.has_text(css("body"), "Nobody at Beam can sign in.")
    office.click("People")
    office.click("Change bo@example.com")
    office.click("Enable")
    expect standing_of("Beam") == :suspended

    office.click("Firms")
    office.click("Admit Beam")
    ann.send(accepting(ann, id, "Beam", 4))
  })
}

test "a colleague keeps a firm admitted, but someone who has only asked to join doesn't" {
  play(() => {
    ((Cast { bo, .. }, _), admin) = (indoor_job(), signed_in("admin"))
    _ = colleague(bo, "di")
    ask_to_join_firm(joined("ed"), "Beam")
    _ = admin.send(Server.people.set_disabled(id_of(admin, "bo"), true))
    expect standing_of("Beam") == :admitted
    _ = admin.send(Server.people.set_disabled(id_of(admin, "di"), true))
    expect standing_of("Beam") == :suspended and standing_of("Cue") == :admitted
  })
}

test "a waiting firm isn't admitted while its founder is disabled" {
  play(() => {
    admin = signed_in("admin")
    joined("bo").send(Server.firms.register(details_of("Beam")))
    _ = admin.send(Server.people.set_disabled(id_of(admin, "bo"), true))
    expect admin.send(Server.admissions.admit(applicant("Beam"))) fails e
      and e.message == "Nobody at Beam can sign in. Enable one of its people first."
    expect standing_of("Beam") == :waiting
  })
}
