import calls { Edit, Seen }
import server/access_test { Customer }
import server/scenarios { TestClient, anonymous }
import server/two_worlds
import ./admissions
import ./bookings
import ./colleagues
import ./equipment { TypeDetails }
import ./firms
import ./lending { Terms }
import ./loans
import ./main { play }
import ./people
import ./reminders
import ./requests { Amendment }
import ./rows { Name, Note }
import ./helpers/accounts {
  applicant, ask_to_join_firm, colleague, details_of, founder, id_of_colleague, invited, joined,
  signed_in,
}
import ./helpers/deals { ask, decline_offer, first_loan, lend, withdraw_offer }
import ./helpers/in_march { days }
import ./helpers/sent_loans {
  agreeing, checking_in, declining, keeping, sending, withdrawing, writing_off,
}
import ./helpers/shelves { add_type, job, set_stock }

// This fails if a user can see or change what's another's, or use what's only for staff. It finds
// each export by itself, and what the app is meant to share is listed here.
test "each route keeps users apart" with scenarios {
  set_time_limit(5m)
  access_test.run(play_with_equipment, set_up_users, [
    :shared("/_calls/account/join"),
    :shared("/_calls/reset/*"),
    :shared("/_calls/equipment/list"),
    :shared_input(
      "/_calls/bookings/* /_calls/planning/* /_calls/requests/post /_calls/stock/set",
      "equipment_id",
    ),
    :shared_reply("/_calls/firms/directory /_calls/firms/partners"),
    :shared_input("/_calls/colleagues/ask_to_join", "firm_id"),
    // Someone who has left a firm is a newcomer again.
    :outlives_removal("/_calls/colleagues/ask_to_join /_calls/firms/directory"),
  ])
}

// The test above lets a `:shared` route send anything. This one plays a scene twice, changing only
// a secret, and fails if any route then sends an outsider something different.
test "only staff can tell what a member's email address is" with scenarios {
  set_time_limit(5m)
  two_worlds.run(play, worlds => {
    (admin, (bo, _)) = (signed_in("admin"), invited("bo"))
    _ = worlds.secretly_either(
      owner: admin,
      outsiders: [bo, anonymous()],
      () => admin.post_call(Server.people.invite("Ann", "ann@example.com", :member)),
      () => admin.post_call(Server.people.invite("Ann", "amy@example.com", :member)),
    )
  })
}

// List what a lower role may use after `except`, so that a route that's added later is refused too.
const only_for_admins = """
  /_calls/people/* except /_calls/people/list /_calls/people/invite /_calls/people/withdraw
  /_calls/people/set_disabled
  """

// The equipment list is everyone's, so it's made once and not for each customer.
fn play_with_equipment(scene: fn()) {
  play(() => {
    for name in [Name("Spot"), "Wash"] { _ = add_type(name) }
    scene()
  })
}

// This is called for each of two customers, on one server. A customer is a pair of firms that deal
// with each other, in a type that the other pair doesn't have. If the test can't make an export
// work, it prints a line to add here.
fn set_up_users(name: Str) -> Customer {
  (signed_out, admin) = (joined("old-{name}"), signed_in("admin"))
  expect signed_out.post("/_calls/sign_out", "").status() == 204
  ((clerk, _), (leaver, leaver_id)) =
    (invited("clerk-{name}", :coordinator), invited("left-{name}", :coordinator))

  (asker, lender) = (founder(name, Name("{name} shows")), founder("co-{name}", Name("{name} hire")))
  mover = colleague(asker, "moved-{name}")
  moving = asker.new_call(Server.colleagues.remove(id_of_colleague(asker, "moved-{name}")))
  newcomer = try_joining(name, asker)
  trade(name, asker, lender)
  Customer {
    people: [asker, lender, newcomer],
    staff: [copy admin, copy clerk],
    staff_only: [
      "/_calls/people/*",
      "/_calls/admissions/*",
      "/_calls/equipment/* except /_calls/equipment/list",
    ],
    refused: [(signed_out, "/_calls/account/me"), (clerk, only_for_admins)],
    leavers: [
      (leaver, admin.new_call(Server.people.set_disabled(leaver_id, true))),
      (mover, moving),
    ],
  }
}

// Takes someone new through each way of getting into a firm, and leaves them in the member's.
fn try_joining(name: Str, member: TestClient) -> TestClient {
  (newcomer, own_firm) = (joined("new-{name}"), Name("{name} too"))
  newcomer.send(Server.firms.register(details_of(own_firm)))
  signed_in("admin").send(Server.admissions.turn_down(applicant(own_firm)))
  newcomer.send(Server.firms.register(details_of(own_firm)))
  newcomer.send(Server.firms.withdraw())

  ask_to_join_firm(newcomer, "{name} shows")
  newcomer.send(Server.colleagues.stop_asking())
  ask_to_join_firm(newcomer, "{name} shows")
  member.send(Server.colleagues.remove(id_of_colleague(member, "new-{name}")))
  ask_to_join_firm(newcomer, "{name} shows")
  member.send(Server.colleagues.let_in(id_of_colleague(member, "new-{name}")))
  newcomer
}

// Uses each export for lending, and leaves a booking, a request, an offer and a loan.
fn trade(name: Str, asker: TestClient, lender: TestClient) {
  kind = copy asker.send(Server.equipment.list())[if name == access_test.names[0] { 0 } else { 1 }]
  details = TypeDetails { name: kind.name, category: kind.category }
  _ = signed_in("admin").send(Server.equipment.update(kind.id, Edit.of(details, details)))
  set_stock(lender, kind.id, 12)
  _ = asker.send(Server.bookings.add(job(kind.id, 5, days(10, 12), Name("{name} gala"))))

  id = ask(asker, kind.id, 6, days(20, 22))
  (plain, noted) =
    (Amendment { quantity: 6, note: "" }, Amendment { quantity: 6, note: Note("For {name}") })
  _ = asker.send(Server.requests.amend(id, Edit.of(plain, noted)))
  asker.send(Server.reminders.remind(id))
  terms = Terms { quantity: 2, note: Note("From {name}") }
  lender.send(Server.lending.offer(id, Seen.of(noted.note), terms))
  decline_offer(asker, id, "{name} hire")
  _ = lender.send(Server.lending.revise(id, Seen.of(noted.note), Edit.of(terms, terms)))
  withdraw_offer(lender, id)
  for _ in 0..2 { lend(lender, asker, id, 1) }
  asker.send(Server.loans.cancel(first_loan(asker).id))
  lender.send(Server.lending.offer(id, Seen.of(noted.note), terms))
  follow(kind.id, asker, lender)
}

// Takes a loan that travels today through each of its steps.
fn follow(equipment_id: Str, asker: TestClient, lender: TestClient) {
  lend(lender, asker, ask(asker, equipment_id, 6, days(2, 3)), 6)
  lender.send(sending(lender))
  lender.send(checking_in(lender, 1))
  lender.send(writing_off(lender, 1))
  asker.send(keeping(asker, 4))
  asker.send(withdrawing(asker, 4))
  asker.send(keeping(asker, 4))
  lender.send(declining(lender, 4))
  asker.send(keeping(asker, 4))
  lender.send(agreeing(lender))
  asker.send(keeping(asker, 5))
}
