// Each of these plays a scene twice, changing only a secret. An outsider then makes every call,
// including any that's added later, and the test fails if they're sent anything different.
import calls { Edit }
import server/scenarios { anonymous }
import server/two_worlds
import ./account { signed_in }
import ./bookings { job }
import ./lending { Cast, Terms, offering, three_firms }
import ./loans { lend }
import ./main { play }
import ./requests { NewRequest, ask }
import ./shelf { days }
import ./stock
import ./planning

with scenarios

test "an asker, a partner and the coordinator can't tell how many a lender owns" {
  set_time_limit(5m)
  two_worlds.run(play, worlds => {
    Cast { spot, ann, bo, cy } = three_firms()
    id = ask(ann, spot, 30, days(10, 12))
    lend(bo, ann, id, 2)
    bo.send(offering(id, 5))
    _ = worlds.secretly_either(
      owner: bo,
      outsiders: [ann, cy, signed_in("admin"), anonymous()],
      () => bo.post_call(Server.stock.set(spot, Edit.of(20, 7))),
      () => bo.post_call(Server.stock.set(spot, Edit.of(20, 90))),
    )

    _ = ann.send(Server.planning.available(spot, days(10, 12), none))
  })
}

test "an asker can't tell whether a partner is booked up, and so whether it sees the request" {
  set_time_limit(5m)
  two_worlds.run(play, worlds => {
    Cast { spot, ann, bo, cy } = three_firms()
    _ = ask(ann, spot, 30, days(10, 12))
    booked = worlds.secretly_either(
      owner: bo,
      outsiders: [ann, cy, signed_in("admin")],
      () => bo.post_call(Server.bookings.add(job(spot, 20, days(9, 13), "Tosca"))),
      () => bo.post_call(Server.bookings.add(job(spot, 1, days(20, 21), "Carmen"))),
    )

    for booking_id in [none, some(booked.body.replace("\"", ""))] {
      _ = cy.post_call(Server.planning.available(spot, days(10, 12), booking_id))
    }
  })
}

test "a firm can't tell what a rival has offered" {
  set_time_limit(5m)
  two_worlds.run(play, worlds => {
    Cast { spot, ann, bo, cy } = three_firms()
    id = ask(ann, spot, 30, days(10, 12))
    cy.send(offering(id, 5))
    _ = worlds.secretly_either(
      owner: bo,
      outsiders: [cy, signed_in("admin")],
      () => bo.post_call(Server.lending.offer(id, Terms { quantity: 20, note: "Free" })),
      () => bo.post_call(Server.lending.offer(id, Terms { quantity: 3, note: "$90" })),
    )
  })
}

test "a firm that can't help can't tell what was asked for" {
  set_time_limit(5m)
  two_worlds.run(play, worlds => {
    Cast { spot, ann, cy, .. } = three_firms()
    _ = cy.send(Server.bookings.add(job(spot, 99_999, days(1, 31))))
    need = NewRequest { equipment_id: spot, quantity: 30, dates: days(10, 12), note: "Tosca" }
    other = NewRequest { ..need, quantity: 2, dates: days(20, 21), note: "Carmen" }
    _ = worlds.secretly_either(
      owner: ann,
      outsiders: [cy, signed_in("admin")],
      () => ann.post_call(Server.requests.post(need)),
      () => ann.post_call(Server.requests.post(other)),
    )
  })
}
