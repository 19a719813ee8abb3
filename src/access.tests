import calls { Seen }
import server/access_test { Customer }
import server/scenarios { anonymous }
import server/two_worlds
import ../share/names { named }
import ./account { joined, signed_in }
import ./airlines { Airline }
import ./bookings { NewBooking }
import ./desk
import ./helpers { reservation, try_to_set_limit, wording }
import ./main { play }
import ./people { invited }

// This fails if a user can see or change what's another's, or use what's only for staff. It finds
// each export by itself. What's meant for everyone is listed as shared.
test "each route keeps users apart" with scenarios {
  set_time_limit(5m)
  access_test.run(play, set_up_users, [
    :shared("/_calls/account/join"),
    :shared("/_calls/reset/*"),

    // Every traveler chooses from the same airlines.
    :shared("/_calls/airlines/list"),
    :shared_input("POST /_calls/bookings/add", "airline_id"),
  ])
}

// The test above lets a `:shared` route send anything. This one plays a scene twice, changing only
// a secret, and fails if any route then sends an outsider something different.
test "only staff can tell what a member's email address is" with scenarios {
  set_time_limit(5m)
  two_worlds.run(play, worlds => {
    (admin, (bo, _)) = (signed_in("admin"), invited("bo"))
    _ = worlds.secretly_either(
      owner: admin,
      outsiders: [copy bo, anonymous()],
      () => admin.post_call(Server.people.invite("Ann", "ann@example.com", :traveler)),
      () => admin.post_call(Server.people.invite("Ann", "amy@example.com", :traveler)),
    )

    tern = admin.send(Server.airlines.add(Airline { name: "Tern Air", limit: 3 }))
    for outsider in [bo, anonymous()] { try_to_set_limit(outsider, tern) }
  })
}

// These name what a lower role may use, after `except`, so that a new route is refused by default.
const only_for_admins = """
  /_calls/people/* except /_calls/people/list /_calls/people/invite /_calls/people/withdraw
  /_calls/people/set_disabled
  """

const only_for_supervisors = """
  /_calls/airlines/* /_calls/notes/* /_calls/desk/* except /_calls/airlines/list /_calls/notes/list
  /_calls/notes/refer /_calls/desk/review /_calls/desk/traveler_account /_calls/desk/confirm
  /_calls/desk/decide
  """

// This is called for each of two users, on one server. It makes the calls whose arguments the test
// can't make up.
fn set_up_users(name: Str) -> Customer {
  (user, signed_out, admin) = (joined(name), joined("old-{name}"), signed_in("admin"))
  expect signed_out.post("/_calls/sign_out", "").status() == 204
  ((clerk, _), (leaver, leaver_id)) =
    (invited("clerk-{name}", :agent), invited("left-{name}", :agent))
  (boss, _) = invited("boss-{name}", :supervisor)
  airline_id = admin.send(Server.airlines.add(Airline { name: "Air {name.size}", limit: 3 }))
  booking = NewBooking {
    reference: name,
    airline_id,
    booked: [named("Jon/{name}")],
    wording: wording("John/{name}"),
  }

  id = user.send(Server.bookings.add(booking))
  user.send(Server.bookings.withdraw(id, Seen.of(1)))
  user.send(Server.bookings.ask_again(id, booking.wording))

  // The test can't always make up a Basis that's true, so it's shown the calls that take one.
  other_id = user.send(Server.bookings.add(NewBooking { ..booking, reference: "{name}2" }))
  for each_id in [id, other_id] {
    clerk.send(Server.desk.confirm(each_id, reservation("Jon/{name}", airline_id)))
  }

  undoing = Server.desk.undo_confirmation(Seen.of(admin.send(Server.desk.review(id)).basis))
  approving = Server.desk.decide(Seen.of(admin.send(Server.desk.review(other_id)).basis), [0], "")
  admin.send(undoing)
  admin.send(approving)
  user.send(Server.bookings.ask_again(other_id, wording("Joan/{name}")))
  Customer {
    people: [user],
    staff: [copy admin, copy clerk],  // They may see every user's data.
    staff_only: [
      "/_calls/desk/*", "/_calls/archive/*", "/_calls/queue/*", "/_calls/notes/*",
      "/_calls/people/*", "/_calls/airlines/add", "/_calls/airlines/update",
    ],
    refused: [
      (signed_out, "/_calls/account/me"),
      (copy clerk, only_for_admins),
      (clerk, only_for_supervisors),
      (boss, only_for_admins),
    ],
    leavers: [(leaver, admin.new_call(Server.people.set_disabled(leaver_id, true)))],
  }
}
