import calls { Edit }
import server/access_test { Customer }
import server/scenarios { TestClient, anonymous }
import server/two_worlds
import ./account { signed_in }
import ./corrections
import ./dates
import ./helpers {
  approved, correct, draft, march, opened, record, rewrite, seen, story, submitted, unrecorded,
  wait_until, writer,
}
import ./main { play }
import ./people { invited }
import ./pins
import ./review
import ./search
import ./writing
import ./pieces

// This fails if a writer can see or change what's another's, or use what's only for editors. It
// finds each export by itself. What's meant for everyone is listed as `:shared`.
test "each route keeps users apart" with scenarios {
  set_time_limit(5m)
  access_test.run(play, set_up_users, [
    :shared("/_calls/account/join"),
    :shared("/_calls/reset/*"),
    :shared("/_calls/dates/list"),
    :shared("/_calls/corrections/list"),
    :shared("/_calls/pieces/*"),
    :shared("/_calls/forecast/get"),
  ])
}

// The test above lets a `:shared` route send anything. The next ones play a scene twice, changing
// only a secret, and fail if any route then sends an outsider something different.
test "only editors can tell what a writer's email address is" with scenarios {
  set_time_limit(5m)
  two_worlds.run(play, worlds => {
    (admin, (bo, _)) = (signed_in("admin"), invited("bo"))
    _ = worlds.secretly_either(
      owner: admin,
      outsiders: [bo, anonymous()],
      () => admin.post_call(Server.people.invite("Ann", "ann@example.com", :writer)),
      () => admin.post_call(Server.people.invite("Ann", "amy@example.com", :writer)),
    )

    try_the_calendar(bo, "some-piece")
  })
}

test "another writer can't tell what a piece says, or said when it was reviewed" with scenarios {
  set_time_limit(5m)
  two_worlds.run(play, worlds => {
    (admin, ann, bo) = (signed_in("admin"), writer("ann"), writer("bo"))
    (id, frogs) = (submitted(ann, "Frogs", 1, 20), story("Frogs", 1, 20))
    _ = worlds.secretly_either(
      owner: ann,
      outsiders: [bo, anonymous()],
      () => ann.post_call(Server.writing.revise(id, Edit.of(frogs, Content {
        ..frogs,
        text: "Croak.",
      }))),
      () => ann.post_call(Server.writing.revise(id, Edit.of(frogs, Content {
        ..frogs,
        text: "They are back.",
      }))),
    )

    admin.send(Server.review.approve(seen(admin, id)))
    rewrite(ann, id, "{ann.send(Server.writing.content(id)).text} The end.")
    try_the_calendar(bo, id)
  })
}

// The proof that no reply depends on a private row would miss a change that copies a text out of
// one.
test "no step from a piece's start to its publication gives away its text" with scenarios {
  set_time_limit(5m)
  two_worlds.run(play, worlds => {
    (admin, ann, bo) = (signed_in("admin"), writer("ann"), writer("bo"))
    frogs = story("Frogs", 1, 20)
    _ = worlds.secretly_either(
      owner: ann,
      outsiders: [bo, anonymous()],
      () => ann.post_call(Server.writing.add(Content { ..frogs, text: "Croak." })),
      () => ann.post_call(Server.writing.add(Content { ..frogs, text: "They are back." })),
    )

    id = bo.send(Server.pieces.list())[0].id
    ann.send(Server.writing.submit(seen(ann, id)))
    ann.send(Server.writing.take_back(seen(ann, id)))
    ann.send(Server.writing.submit(seen(ann, id)))
    admin.send(Server.review.approve(seen(admin, id)))
    _ = admin.send(Server.dates.add(march(1), :weekly, 2))
    admin.send(Server.pins.pin(march(1), seen(admin, id)))
    admin.send(Server.dates.mark_sent(march(1), id))
    correct(admin, 1, :called_off)
    admin.send(Server.dates.move(opened(admin, 8), march(2)))
    wait_until(march(3))
    admin.send(Server.dates.confirm(march(2), id))
    correct(admin, 2, :went_out(march(3), id))
    correct(admin, 3, :called_off)
    record(admin, 2, id)
    try_the_calendar(bo, id)
  })
}

test "another writer can't tell what an editor's note says" with scenarios {
  set_time_limit(5m)
  two_worlds.run(play, worlds => {
    (admin, ann, bo) = (signed_in("admin"), writer("ann"), writer("bo"))
    frogs = seen(admin, submitted(ann, "Frogs", 1, 20))
    _ = worlds.secretly_either(
      owner: admin,
      outsiders: [bo, anonymous()],
      () => admin.post_call(Server.review.send_back(frogs, "Lovely.")),
      () => admin.post_call(Server.review.send_back(frogs, "Start again.")),
    )

    try_the_calendar(bo, frogs.value.id)
  })
}

// List what a lower role may use after `except`, so that a route that's added later is refused too.
const only_for_admins = """
  /_calls/people/* except /_calls/people/list /_calls/people/invite /_calls/people/withdraw
  /_calls/people/set_disabled
  """

// This is called for each of two users, on one server. If the test can't make an export work, it
// prints a line to add here, and a release waits for that.
fn set_up_users(name: Str) -> Customer {
  (user, signed_out, admin) = (writer(name), writer("old-{name}"), signed_in("admin"))
  expect signed_out.post("/_calls/sign_out", "").status() == 204
  ((editor, _), (leaver, leaver_id)) =
    (invited("editor-{name}", :editor), invited("left-{name}", :editor))
  use_the_calendar(user, admin, name)
  use_each_step(user, admin, "A story by {name}")
  Customer {
    people: [user],
    staff: [copy admin, copy editor],  // They may see every user's data.
    staff_only: [
      "/_calls/people/*",
      "/_calls/review/*",
      "/_calls/pins/*",
      "/_calls/time_zone/* except /_calls/time_zone/current",
      "/_calls/dates/* except /_calls/dates/list",
      "/_calls/corrections/* except /_calls/corrections/list",
    ],
    refused: [(signed_out, "/_calls/account/my_name"), (editor, only_for_admins)],
    leavers: [(leaver, admin.new_call(Server.people.set_disabled(leaver_id, true)))],
  }
}

// These calls only work with a piece's current version, which the test can't make up.
fn use_each_step(user: TestClient, admin: TestClient, title: Str) {
  user.send(Server.writing.delete(seen(user, draft(user, title, 1, 20))))
  user.send(Server.writing.take_back(seen(user, submitted(user, title, 1, 20))))
  admin.send(Server.review.send_back(seen(admin, approved(user, admin, title, 1, 20)), "Shorter."))
}

fn use_the_calendar(user: TestClient, admin: TestClient, name: Str) {
  scenarios.wait(24h)  // Only one issue can be sent each day.
  date = admin.send(Server.dates.list()).today
  id = approved(user, admin, "A pinned story by {name}", 1, 5)
  _ = admin.send(Server.dates.add(date, :weekly, 2))
  admin.send(Server.pins.pin(date, seen(admin, id)))
  admin.send(Server.pins.unpin(date, id))

  // The test may have approved other pieces by now, and one of those could take the date.
  admin.send(Server.pins.pin(date, seen(admin, id)))
  admin.send(Server.dates.mark_sent(date, id))

  next = date.plus_days(1) else panic("no such date")
  unmarked = approved(user, admin, "An unmarked story by {name}", 1, 9)
  _ = admin.send(Server.dates.add(next, :daily, 1))
  admin.send(Server.pins.pin(next, seen(admin, unmarked)))
  (later, latest) = (date.day + 7, date.day + 8)
  _ = admin.send(Server.dates.preview_move(opened(admin, later), march(latest)))
  admin.send(Server.dates.move(opened(admin, later), march(latest)))
  scenarios.wait(48h)  // to the day after `next`
  admin.send(Server.dates.confirm(next, unmarked))
  _ = admin.send(Server.corrections.preview_save(opened(admin, next.day), :called_off))
  correct(admin, next.day, :went_empty(next))
  correct(admin, next.day, :went_out(next, unmarked))
  correct(admin, next.day, :called_off)
  record(admin, next.day, unmarked)
}

// two_worlds makes up every other call itself.
fn try_the_calendar(outsider: TestClient, id: Str) {
  issue = opened(outsider, 1)
  for client in [copy outsider, anonymous()] {
    _ = client.post_call(Server.search.texts("croak back lovely again"))
    _ = client.post_call(Server.pins.unpin(march(1), id))
    _ = client.post_call(Server.dates.mark_sent(march(1), id))
    _ = client.post_call(Server.dates.confirm(march(1), id))
    _ = client.post_call(Server.dates.preview_move(issue, march(2)))
    _ = client.post_call(Server.dates.move(issue, march(2)))
    _ = client.post_call(Server.corrections.preview_save(issue, :went_out(march(1), id)))
    _ = client.post_call(Server.corrections.save(issue, :went_out(march(1), id), "Snow."))
    _ = client.post_call(Server.corrections.preview_record(unrecorded(outsider, 1, id)))
    _ = client.post_call(Server.corrections.record(unrecorded(outsider, 1, id), "Snow."))
  }
}
