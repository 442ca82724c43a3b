import test_tabs { css }
import server/scenarios { becomes_true }
import ./account
import ./admissions
import ./equipment
import ./main { play }
import ./helpers/accounts {
  admit_firm, applicant, details_of, founder, joined, signed_in, suspend_firm,
}

with scenarios

test "a newcomer registers a firm, and gets in once the coordinator admits it" with test_tabs {
  play(() => {
    tab = joined("ann").open_tab("/")
    tab.type("Firm's name", "Apex")
    tab.type("Town", "York")
    tab.type("Phone", "01904 496")
    tab.click("Register the firm")
    expect tab.is_visible("Apex is waiting for the coordinator")

    office = signed_in("admin").open_tab("/")
    office.click("1 firm is waiting to be admitted")
    expect office.is_visible("York · 01904 496") and office.is_visible("ann ann@example.com")
    office.click("Admit Apex")
    expect office.is_visible("Admitted")
    expect becomes_true(15s, () => not tab.is_visible("Apex is waiting for the coordinator"))
  })
}

test "a firm that's waiting can't see the equipment list, or admit itself" {
  play(() => {
    ann = joined("ann")
    ann.send(Server.firms.register(details_of("Apex")))
    expect ann.send(Server.equipment.list()) fails e and e.kind is :forbidden
    expect ann.send(Server.admissions.admit(applicant("Apex"))) fails e and e.kind is :forbidden
  })
}

test "a firm that's turned down or withdrawn frees its founder and its name" with test_tabs {
  play(() => {
    ann = joined("ann")
    ann.send(Server.firms.register(details_of("Apex")))
    office = signed_in("admin").open_tab("/firms")
    office.click("Turn down Apex")
    office.click("Turn down")
    ann.send(Server.firms.register(details_of("Apex")))
    ann.open_tab("/").click("Withdraw the registration")
    expect ann.send(Server.account.me()).place is :no_firm
  })
}

test "a firm that has been admitted can't be withdrawn or turned down" {
  play(() => {
    ann = founder("ann", "Apex")
    expect ann.send(Server.firms.withdraw()) fails e and e.message == "That firm has been admitted."
    expect signed_in("admin").send(Server.admissions.turn_down(applicant("Apex"))) fails e
      and e.message == "That firm has been admitted."
  })
}

test "a person has one firm, and a name belongs to one firm until it's suspended" {
  play(() => {
    (ann, bo) = (founder("ann", "Apex"), joined("bo"))
    expect ann.send(Server.firms.register(details_of("Beam"))) fails e
      and e.message.starts_with("You already belong to a firm")
    expect bo.send(Server.firms.register(details_of("APEX"))) fails e
      and e.message == "Another firm already has that name."

    suspend_firm("Apex")
    bo.send(Server.firms.register(details_of("APEX")))
    expect admit_firm("Apex") fails e
      and e.message.starts_with("Another firm has taken this one's name")
  })
}

test "a member can't list, suspend or turn down firms, or tell that one is waiting" {
  play(() => {
    (ann, bo) = (founder("ann", "Apex"), joined("bo"))
    bo.send(Server.firms.register(details_of("Beam")))
    expect ann.send(Server.admissions.list()) fails e and e.kind is :forbidden
    expect ann.send(Server.admissions.admit(applicant("Beam"))) fails e and e.kind is :forbidden
    expect ann.send(Server.admissions.turn_down(applicant("Beam"))) fails e and e.kind is :forbidden
    expect bo.send(Server.admissions.suspend(applicant("Apex"))) fails e and e.kind is :forbidden
    expect ann.send(Server.account.me()).firms_waiting == 0
    expect ann.send(Server.firms.directory()).map(it => copy it.name) == ["Apex"]
  })
}

test "a suspended firm is told so, and keeps its records" with test_tabs {
  play(() => {
    ann = founder("ann", "Apex")
    office = signed_in("admin").open_tab("/firms")
    office.click("Suspend Apex")
    office.click("Suspend")
    tab = ann.open_tab("/")
    expect tab.has_text(css(".alert"), "has suspended your firm")
      and not tab.is_visible("Post a need")
    tab.click("Stock")
    expect tab.is_visible("Only your firm sees this")
  })
}
