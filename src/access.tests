import server/access_test { Customer }
import server/scenarios { TestClient, anonymous }
import server/two_worlds
import ./account { joined, signed_in }
import ./helpers { approved, draft, march, seen, submitted }
import ./main { play }
import ./people { invited }
import ./dates
import ./writing
import ./review
import ./pins

// This fails if a user can see or change what's another's, or use what's only for staff. It finds
// each export by itself, so keep it when you replace the example. If the app is meant to share
// something, list that here.
test "each route keeps users apart" with scenarios {
  set_time_limit(5m)
  access_test.run(play, set_up_users, [
    :shared("/_calls/account/join"),
    :shared("/_calls/reset/*"),
    :shared("/_calls/dates/list"),
    :shared("/_calls/pieces/*"),
    :shared("/_calls/forecast/get"),
  ])
}

// The test above lets a `:shared` route send anything. This one plays a scene twice, changing only
// a secret, and fails if any route then sends an outsider something different. Copy it for each
// thing that your app hides, such as a private title or a bid.
test "only editors can tell what a writer's email address is" with scenarios {
  set_time_limit(5m)
  two_worlds.run(play, worlds => {
    (admin, (bo, _)) = (signed_in("admin"), invited("bo"))
    _ = worlds.secretly_either(
      owner: admin,
      outsiders: [bo, anonymous()],
      () => admin.post_call(Server.people.invite("Ann", "ann@example.com", :writer)),
      () => admin.post_call(Server.people.invite("Ann", "amy@example.com", :writer)),
    )

    try_the_calendar(bo, "some-piece")
  })
}

// List what a lower role may use after `except`, so that a route that's added later is refused too.
const only_for_admins = """
  /_calls/people/* except /_calls/people/list /_calls/people/invite /_calls/people/withdraw
  /_calls/people/set_disabled
  """

// This is called for each of two users, on one server. If the test can't make an export work, it
// prints a line to add here, and a release waits for that.
fn set_up_users(name: Str) -> Customer {
  (user, signed_out, admin) = (joined(name), joined("old-{name}"), signed_in("admin"))
  expect signed_out.post("/_calls/sign_out", "").status() == 204
  ((editor, _), (leaver, leaver_id)) =
    (invited("editor-{name}", :editor), invited("left-{name}", :editor))
  use_the_calendar(user, admin, name)
  use_each_step(user, admin, "A story by {name}")
  Customer {
    people: [user],
    staff: [copy admin, copy editor],  // They may see every user's data.
    staff_only: [
      "/_calls/people/*",
      "/_calls/review/*",
      "/_calls/pins/*",
      "/_calls/time_zone/* except /_calls/time_zone/current",
      "/_calls/dates/* except /_calls/dates/list",
    ],
    refused: [(signed_out, "/_calls/account/my_name"), (editor, only_for_admins)],
    leavers: [(leaver, admin.new_call(Server.people.set_disabled(leaver_id, true)))],
  }
}

// These calls only work with a piece's current version, which the test can't make up.
fn use_each_step(user: TestClient, admin: TestClient, title: Str) {
  user.send(Server.writing.delete(seen(user, draft(user, title, 1, 20))))
  user.send(Server.writing.take_back(seen(user, submitted(user, title, 1, 20))))
  admin.send(Server.review.send_back(seen(admin, approved(user, admin, title, 1, 20)), "Shorter."))
}

fn use_the_calendar(user: TestClient, admin: TestClient, name: Str) {
  scenarios.wait(24h)  // Only one issue can be sent each day.
  date = admin.send(Server.dates.list()).today
  id = approved(user, admin, "A pinned story by {name}", 1, 5)
  _ = admin.send(Server.dates.add(date, :weekly, 2))
  admin.send(Server.pins.pin(date, seen(admin, id)))
  admin.send(Server.pins.unpin(date, id))

  // The test may have approved other pieces by now, and one of those could take the date.
  admin.send(Server.pins.pin(date, seen(admin, id)))
  admin.send(Server.dates.mark_sent(date, id))
}

// two_worlds makes up every other call itself.
fn try_the_calendar(outsider: TestClient, id: Str) {
  for client in [copy outsider, anonymous()] {
    _ = client.post_call(Server.pins.unpin(march(1), id))
    _ = client.post_call(Server.dates.mark_sent(march(1), id))
  }
}
