import test_tabs { css }
import server/scenarios { wait }
import ./main { play }
import ./helpers/accounts { colleague, founder }
import ./helpers/in_march { days }
import ./helpers/shelves { add_type, book, job, retire_type, set_stock }

with scenarios

test "a firm adds a booking of two types, edits it and deletes it" with test_tabs {
  play(() => {
    (spot, wash, ann) = (add_type("Spot"), add_type("Wash"), founder("ann", "Apex"))
    set_stock(ann, spot, 9)
    set_stock(ann, wash, 6)
    tab = ann.open_tab("/bookings")
    tab.click("Add a booking")
    tab.type("Job", "Tosca")
    tab.type("First day", "2027-03-10")
    tab.type("Last day", "2027-03-14")
    tab.type("Type 1", "Spot")
    tab.type("How many 1", "12")
    tab.click("Add a line")
    tab.type("Type 2", "Wash")
    tab.type("How many 2", "6")
    tab.click("Save booking")
    expect tab.texts(css("tbody td"))
      == ["Tosca", "Wed, Mar 10 – Sun, Mar 14", "12 × Spot 3 short 6 × Wash"]

    tab.click("Tosca")
    expect tab.value("Type 2") == "Wash"
    tab.click("Remove line 1")
    tab.type("Last day", "2028-01-02")
    tab.click("Save booking")
    expect tab.texts(css("tbody td")) == ["Tosca", "Wed, Mar 10 – Sun, Jan 2, 2028", "6 × Wash"]

    tab.click("Tosca")
    tab.click("Delete booking")
    tab.click("Delete")
    expect tab.is_visible("There are no bookings here.")
  })
}

test "dates that can't be right are explained" with test_tabs {
  play(() => {
    (_, tab) = (add_type("Spot"), founder("ann", "Apex").open_tab("/bookings/new"))
    tab.type("Job", "Tosca")
    tab.type("Type 1", "Spot")
    tab.type("How many 1", "12")
    for (first, last, message) in [
      ("2027-03-10", "2027-03-09", "The last day can't be before the first."),
      ("2027-03-10", "2037-03-11", "That's more than two years."),
      ("3027-03-10", "3027-03-11", "Check the year."),
      ("2027-02-10", "2027-02-28", "Those dates have passed."),
    ] {
      tab.type("First day", first)
      tab.type("Last day", last)
      tab.click("Save booking")
      expect tab.has_text(css("form"), message)
    }
  })
}

test "a booking needs some equipment, each type once, and no type that's newly retired" {
  play(() => {
    (spot, ann) = (add_type("Spot"), founder("ann", "Apex"))
    gala = job(spot, 2, days(10, 12))
    expect ann.send(Server.bookings.add(BookingDetails { ..gala, lines: [] })) fails e
      and e.message == "Add the equipment that the job needs."
    twice = BookingDetails { ..gala, lines: gala.lines + [Line { ..gala.lines[0], id: 1 }] }
    expect ann.send(Server.bookings.add(twice)) fails e and e.message == "Spot is on two lines."
    same_id = BookingDetails {
      ..gala,
      lines: gala.lines + job(add_type("Wash"), 1, days(1, 1)).lines,
    }

    expect ann.send(Server.bookings.add(same_id)) fails e and e.message.contains("id of its own")

    id = ann.send(Server.bookings.add(gala))
    retire_type(spot)
    expect ann.send(Server.bookings.add(gala)) fails e and e.message.contains("has been retired")
    _ = ann.send(Server.bookings.update(id, Edit.of(gala, job(spot, 3, days(10, 12)))))
  })
}

test "a booking moves to the past after its last day" {
  play(() => {
    (spot, ann) = (add_type("Spot"), founder("ann", "Apex"))
    book(ann, spot, 2, days(1, 2))
    wait(24h)
    expect ann.send(Server.bookings.list(false)).size == 1
    wait(24h)
    expect ann.send(Server.bookings.list(false)).is_empty()
    expect ann.send(Server.bookings.list(true)).size == 1
  })
}

test "a partner can't reach a booking by its id, and a colleague who is behind can't delete it" {
  play(() => {
    (spot, ann, bo) = (add_type("Spot"), founder("ann", "Apex"), founder("bo", "Beam"))
    id = ann.send(Server.bookings.add(job(spot, 2, days(10, 12))))
    seen = ann.send(Server.bookings.one(id))
    change = Server.bookings.update(id, Edit.of(seen.details, job(spot, 9, days(10, 12))))
    expect bo.send(Server.bookings.one(id)) fails e and e.kind is :not_found
    expect bo.send(change) fails e and e.kind is :not_found
    expect bo.send(Server.bookings.delete(Seen.of(seen))) fails e and e.kind is :not_found

    _ = colleague(ann, "di").send(change)
    expect ann.send(Server.bookings.delete(Seen.of(seen))) fails e and e.code == "changed_elsewhere"
  })
}
