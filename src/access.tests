import server/access_test { Customer }
import server/scenarios { anonymous }
import server/two_worlds
import ./account { joined, signed_in }
import ./homes { resident }
import ./main { play }
import ./people { invited }

// This fails if a user can see or change what's another's, or use what's only for staff. It finds
// each export by itself, so keep it when you replace the example. If the app is meant to share
// something, list that here.
test "each route keeps users apart" with scenarios {
  set_time_limit(5m)
  access_test.run(play, set_up_users, [
    :shared("/_calls/account/join"),
    :shared("/_calls/reset/*"),
    :shared("/_calls/apartments/list"),
    :shared("/_calls/apartments/one"),
    :shared("/_calls/draws/*"),
    :shared("/_calls/logbook/list"),
  ])
}

// The test above lets a `:shared` route send anything. This one plays a scene twice, changing only
// a secret, and fails if any route then sends an outsider something different. Copy it for each
// thing that your app hides, such as a private title or a bid.
test "only a manager can tell what someone's email address is" with scenarios {
  set_time_limit(5m)
  two_worlds.run(play, worlds => {
    (manager, bo) = (signed_in("manager"), resident("bo", "101"))
    _ = worlds.secretly_either(
      owner: manager,
      outsiders: [bo, anonymous()],
      () => manager.post_call(Server.people.invite("Ann", "ann@example.com", none)),
      () => manager.post_call(Server.people.invite("Ann", "amy@example.com", none)),
    )
  })
}

// What a newcomer may use follows `except`, so that a route that's added later is refused too.
const closed_to_newcomers = """
  /_calls/* except /_calls/account/* /_calls/reset/* /_calls/session /_calls/sign_out
  /_calls/homes/my_claim /_calls/homes/claim_home
  """

// This is called for each of two users, on one server.
fn set_up_users(name: Str) -> Customer {
  (user, signed_out, manager) =
    (resident(name, name.upper_ascii()), joined("old-{name}"), signed_in("manager"))
  expect signed_out.post("/_calls/sign_out", "").status() == 204

  // Nothing here is one person's own, so someone who has left is listed as refused everything.
  (leaver, leaver_id) = invited("left-{name}", :manager)
  manager.send(Server.people.set_disabled(leaver_id, true))
  Customer {
    people: [user],
    staff: [copy manager],
    staff_only: [
      "/_calls/people/*", "/_calls/schedule/*", "/_calls/results/close", "/_calls/apartments/add",
      "/_calls/apartments/remove", "/_calls/homes/assign", "/_calls/homes/unassign",
    ],
    refused: [
      (signed_out, "/_calls/account/me"),
      (leaver, closed_to_newcomers),
      (joined("new-{name}"), closed_to_newcomers),
    ],
  }
}
