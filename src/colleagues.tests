import test_tabs { css }
import server/scenarios { becomes_true }
import ./main { play }
import ./people
import ./helpers/accounts {
  ask_to_join_firm, colleague, founder, id_of_colleague, joined, signed_in,
}

with scenarios

test "a newcomer asks to join, and sees the firm only once they're let in" with test_tabs {
  play(() => {
    (ann, di) = (founder("ann", "Apex"), joined("di"))
    tab = di.open_tab("/")
    tab.click("Ask to join Apex")
    expect tab.is_visible("You've asked to join Apex")
    expect di.send(Server.colleagues.list()) fails e and e.kind is :forbidden
    expect di.send(Server.firms.withdraw()) fails e and e.kind is :forbidden

    ann.open_tab("/firm").click("Let di in")
    expect becomes_true(15s, () => tab.is_visible("Our firm"))
    tab.click("Our firm")
    expect tab.texts(css(".people small")).sorted() == ["ann@example.com", "di@example.com"]
  })
}

test "nobody is let in by themselves, another firm or the coordinator" {
  play(() => {
    (ann, bo, di) = (founder("ann", "Apex"), founder("bo", "Beam"), joined("di"))
    ask_to_join_firm(di, "Apex")
    letting_in = Server.colleagues.let_in(id_of_colleague(ann, "di"))
    expect di.send(letting_in) fails e and e.kind is :forbidden
    expect bo.send(letting_in) fails e and e.kind is :not_found
    expect signed_in("admin").send(letting_in) fails e and e.kind is :forbidden

    di.send(Server.colleagues.stop_asking())
    expect ann.send(letting_in) fails e and e.kind is :not_found
  })
}

test "someone who is removed loses the firm, and its last person can't leave" with test_tabs {
  play(() => {
    ann = founder("ann", "Apex")
    di = colleague(ann, "di")
    tab = ann.open_tab("/firm")
    tab.click("Remove di")
    tab.click("Remove")
    expect di.send(Server.firms.mine()) fails e and e.kind is :forbidden

    ask_to_join_firm(di, "Apex")
    tab.click("Leave the firm")
    tab.click("Leave")
    expect tab.has_text(css("body"), "You're the firm's last person who can sign in.")
    expect ann.send(Server.account.me()).place is :working(_)
  })
}

test "nobody leaves a firm to a colleague whose account is disabled" {
  play(() => {
    (ann, admin) = (founder("ann", "Apex"), signed_in("admin"))
    _ = colleague(ann, "di")
    (di_id, leaving) =
      (id_of_colleague(ann, "di"), Server.colleagues.remove(id_of_colleague(ann, "ann")))
    _ = admin.send(Server.people.set_disabled(di_id, true))
    expect ann.send(leaving) fails e and e.message.contains("last person")

    _ = admin.send(Server.people.set_disabled(di_id, false))
    ann.send(leaving)
  })
}

test "a firm's new details are shown to its partners" with test_tabs {
  play(() => {
    (ann, bo) = (founder("ann", "Apex"), founder("bo", "Beam"))
    tab = ann.open_tab("/firm")
    tab.type("Firm's name", "beam")
    tab.click("Save details")
    expect tab.is_visible("Another firm already has that name.")
    tab.type("Firm's name", "Apex Lights")
    tab.type("Town", "York")
    tab.click("Save details")
    expect bo.open_tab("/firm").texts(css(".partners .two-lines > *"))
      == ["Apex Lights", "York · 0113 496"]
  })
}
