import test_tabs { css }
import server/scenarios
import ./colleagues
import ./main { play }
import ./people
import ./helpers/accounts {
  admit_firm, applicant, ask_to_join_firm, colleague, details_of, founder, id_of, joined, signed_in,
  suspend_firm,
}
import ./helpers/casts { Cast, indoor_job, indoors }
import ./helpers/deals { accepting, filled, first_loan, lend, offering }
import ./helpers/races { race, went_through }

with scenarios

fn standing_of(firm: Str) -> Standing { applicant(firm).value.standing }

test "disabling a firm's only person suspends it until it's readmitted" with test_tabs {
  play(() => {
    (Cast { ann, bo, .. }, id) = indoor_job()
    lend(bo, ann, id, 6)
    bo.send(offering(id, 4, seen: indoors))
    office = signed_in("admin").open_tab("/people")
    office.click("Change bo@example.com")
    office.click("Disable")
    expect ann.send(accepting(ann, id, "Beam", 4)) fails e
      and e.message == "Beam can no longer lend what it offered."
    expect filled(ann, id) == 6 and first_loan(ann).stage == :agreed
    expect office.is_visible("Beam is now suspended, since nobody there can sign in.")

    office.click("Firms")
    office.click("Admit Beam")
    expect office.has_text(css("body"), "Nobody at Beam can sign in.")
    office.click("People")
    office.click("Change bo@example.com")
    office.click("Enable")
    expect standing_of("Beam") == :suspended

    office.click("Firms")
    office.click("Admit Beam")
    ann.send(accepting(ann, id, "Beam", 4))
  })
}

test "a colleague keeps a firm admitted, but someone who has only asked to join doesn't" {
  play(() => {
    ((Cast { bo, .. }, _), admin) = (indoor_job(), signed_in("admin"))
    _ = colleague(bo, "di")
    ask_to_join_firm(joined("ed"), "Beam")
    expect admin.send(Server.people.set_disabled(id_of(admin, "bo"), true)) is none
    expect standing_of("Beam") == :admitted
    expect admin.send(Server.people.set_disabled(id_of(admin, "di"), true)) == "Beam"
    expect standing_of("Beam") == :suspended and standing_of("Cue") == :admitted
  })
}

test "a waiting firm isn't admitted while its founder is disabled" {
  play(() => {
    admin = signed_in("admin")
    joined("bo").send(Server.firms.register(details_of("Beam")))
    expect admin.send(Server.people.set_disabled(id_of(admin, "bo"), true)) is none
    expect admit_firm("Beam") fails e
      and e.message == "Nobody at Beam can sign in. Enable one of its people first."
    expect standing_of("Beam") == :waiting
  })
}

test "whatever crosses with disabling someone, a firm is only left admitted if someone is there" {
  set_time_limit(2m)
  play(() => {
    (bo, admin) = (founder("bo", "Beam"), signed_in("admin"))
    di = colleague(bo, "di")
    (bo_id, di_id) = (id_of(admin, "bo"), id_of(admin, "di"))
    other = each("disable", "leave", "readmit")
    if other == "readmit" {
      _ = admin.send(Server.people.set_disabled(di_id, true))
      suspend_firm("Beam")
    }

    crossing = match other {
      "disable" => admin.new_call(Server.people.set_disabled(di_id, true))
      "leave" => di.new_call(Server.colleagues.remove(di_id))
      else => admin.new_call(Server.admissions.admit(applicant("Beam")))
    }

    race(admin.new_call(Server.people.set_disabled(bo_id, true)), crossing, replies => {
      expect went_through(replies[0])
      is_di_there = di.post_call(Server.firms.mine()).status() == 200
      expect standing_of("Beam") == if is_di_there { :admitted } else { :suspended }
    })
  })
}

test "a firm's only person can't be removed as if they had only been invited" {
  play(() => {
    (bo, admin) = (founder("bo", "Beam"), signed_in("admin"))
    _ = admin.post_call(Server.people.invite("bo", "bo@example.com", :member))
    expect admin.send(Server.people.withdraw(id_of(admin, "bo"))) fails _
    expect bo.send(Server.firms.mine()).name == "Beam"
  })
}
