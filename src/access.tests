import server/access_test { Customer }
import server/scenarios { anonymous }
import server/two_worlds
import ./account { joined, signed_in }
import ./bookings { job }
import ./colleagues { ask_to_join_firm, colleague, id_of_colleague }
import ./equipment { TypeDetails, add_type }
import ./firms { applicant, details_of }
import ./main { play }
import ./people { invited }
import ./requests { NewRequest }
import ./rows { Name, Note }
import ./shelf { days }
import ./stock { set_stock }
import ./admissions

// This fails if a user can see or change what's another's, or use what's only for staff. It finds
// each export by itself, and what the app is meant to share is listed here.
test "each route keeps users apart" with scenarios {
  set_time_limit(5m)
  access_test.run(play_with_equipment, set_up_users, [
    :shared("/_calls/account/join"),
    :shared("/_calls/reset/*"),
    :shared("/_calls/equipment/list"),
    :shared_reply("/_calls/firms/directory /_calls/firms/partners /_calls/board/overview"),
    :shared_input("/_calls/colleagues/ask_to_join", "firm_id"),
    // Someone who has left a firm is a newcomer again.
    :outlives_removal("/_calls/colleagues/ask_to_join /_calls/firms/directory"),
  ])
}

// The test above lets a `:shared` route send anything. This one plays a scene twice, changing only
// a secret, and fails if any route then sends an outsider something different.
test "only staff can tell what a member's email address is" with scenarios {
  set_time_limit(5m)
  two_worlds.run(play, worlds => {
    (admin, (bo, _)) = (signed_in("admin"), invited("bo"))
    _ = worlds.secretly_either(
      owner: admin,
      outsiders: [bo, anonymous()],
      () => admin.post_call(Server.people.invite("Ann", "ann@example.com", :member)),
      () => admin.post_call(Server.people.invite("Ann", "amy@example.com", :member)),
    )
  })
}

// List what a lower role may use after `except`, so that a route that's added later is refused too.
const only_for_admins = """
  /_calls/people/* except /_calls/people/list /_calls/people/invite /_calls/people/withdraw
  /_calls/people/set_disabled
  """

// The equipment list is everyone's, so it's made once and not for each user.
fn play_with_equipment(scene: fn()) {
  play(() => {
    _ = add_type("Spot")
    scene()
  })
}

// This is called for each of two users, on one server. If the test can't make an export work, it
// prints a line to add here, and a release waits for that.
fn set_up_users(name: Str) -> Customer {
  (user, signed_out, admin) = (joined(name), joined("old-{name}"), signed_in("admin"))
  expect signed_out.post("/_calls/sign_out", "").status() == 204
  ((clerk, _), (leaver, leaver_id)) =
    (invited("clerk-{name}", :coordinator), invited("left-{name}", :coordinator))

  firm = Name("{name} lights")
  user.send(Server.firms.register(details_of(firm)))
  admin.send(Server.admissions.turn_down(applicant(firm)))
  user.send(Server.firms.register(details_of(firm)))
  user.send(Server.firms.withdraw())
  user.send(Server.firms.register(details_of(firm)))
  admin.send(Server.admissions.admit(applicant(firm)))

  (helper, mover) = (joined("new-{name}"), colleague(user, "moved-{name}"))
  ask_to_join_firm(helper, firm)
  helper.send(Server.colleagues.stop_asking())
  ask_to_join_firm(helper, firm)
  user.send(Server.colleagues.remove(id_of_colleague(user, "new-{name}")))
  ask_to_join_firm(helper, firm)
  user.send(Server.colleagues.let_in(id_of_colleague(user, "new-{name}")))
  moving = user.new_call(Server.colleagues.remove(id_of_colleague(user, "moved-{name}")))

  listed = copy user.send(Server.equipment.list())[0]
  (spot, spot_details) = (listed.id, TypeDetails { name: listed.name, category: listed.category })
  _ = admin.send(Server.equipment.update(spot, calls.Edit.of(spot_details, spot_details)))
  set_stock(user, spot, 12)
  _ = user.send(Server.bookings.add(job(spot, 5, days(10, 12), Name("{name} gala"))))
  need = NewRequest {
    equipment_id: spot,
    quantity: 6,
    dates: days(20, 22),
    note: Note("For {name}"),
  }

  _ = user.send(Server.requests.post(need))
  Customer {
    people: [user, helper],
    staff: [copy admin, copy clerk],  // They may see every user's data.
    staff_only: [
      "/_calls/people/*",
      "/_calls/admissions/*",
      "/_calls/equipment/* except /_calls/equipment/list",
    ],
    refused: [(signed_out, "/_calls/account/me"), (clerk, only_for_admins)],
    leavers: [
      (leaver, admin.new_call(Server.people.set_disabled(leaver_id, true))),
      (mover, moving),
    ],
  }
}
