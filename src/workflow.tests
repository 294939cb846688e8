// What can be done to a piece as it stands.
import server/scenarios { TestClient }
import ./dates
import ./helpers {
  add_thursdays, approved, calendar, draft, editor, go_ahead, march, rewrite, seen, stage_of,
  submitted, wait_until, writer,
}
import ./main { play }
import ./pins
import ./review
import ./writing

with scenarios

// ## Its status, its text and its window

test "a decision is refused once the piece is taken back, or another editor has decided" {
  play(() => {
    (ann, eve, flo) = (writer(), editor(), editor("flo"))
    id = submitted(ann, "Frogs", 1, 20)
    opened = seen(eve, id)
    ann.send(Server.writing.take_back(seen(ann, id)))
    expect eve.send(Server.review.approve(opened)) fails e and e.message.contains("as a draft")

    ann.send(Server.writing.submit(seen(ann, id)))
    flo.send(Server.review.approve(seen(flo, id)))
    expect eve.send(Server.review.approve(opened)) fails e
      and e.message.contains("already been approved")
    expect eve.send(Server.review.send_back(opened, "No.")) fails e
      and e.code == "changed_elsewhere"
  })
}

test "the editor is never sent a piece with no text" {
  play(() => {
    ann = writer()
    id = draft(ann, "Frogs", 1, 20)
    rewrite(ann, id, " ")
    expect ann.send(Server.writing.submit(seen(ann, id))) fails e
      and e.message.contains("needs some text")
    expect rewrite(ann, submitted(ann, "Toads", 1, 20), "") fails e
      and e.message.contains("needs some text")
  })
}

test "a piece that has expired can't be submitted or approved" {
  play(() => {
    (ann, eve) = (writer(), editor())
    (frogs, toads) = (submitted(ann, "Frogs", 1, 1), draft(ann, "Toads", 1, 1))
    wait_until(march(2))
    expect eve.send(Server.review.approve(seen(eve, frogs))) fails e
      and e.message.contains("has passed")
    expect ann.send(Server.writing.submit(seen(ann, toads))) fails e
      and e.message.contains("has passed")
  })
}

// ## Its place on the calendar

fn expect_refusals(author: TestClient, id: Str, message: Str) {
  expect rewrite(author, id, "Mended.") fails e and e.message == message
  expect author.send(Server.writing.take_back(seen(author, id))) fails e and e.message == message
  expect author.send(Server.writing.delete(seen(author, id))) fails e and e.message == message
}

test "everything that would move a pinned piece is refused" {
  play(() => {
    (ann, eve) = (writer(), editor())
    add_thursdays(eve, 2)
    frogs = seen(eve, approved(ann, eve, "Frogs", 1, 30))
    toads = seen(eve, approved(ann, eve, "Toads", 1, 30))
    eve.send(Server.pins.pin(march(11), frogs))

    expect rewrite(ann, frogs.value.id, "Changed.") fails e and e.message.contains("pinned")
    for call in [Server.writing.take_back(frogs), Server.writing.delete(frogs)] {
      expect ann.send(call) fails e and e.message.contains("pinned")
    }

    for call in [
      Server.review.send_back(frogs, "No."),
      Server.pins.pin(march(4), frogs),
      Server.pins.pin(march(11), toads),
      Server.pins.unpin(march(11), toads.value.id),
      Server.dates.remove(march(11)),
    ] {
      expect eve.send(call) fails e and e.message.contains("pinned")
    }

    expect ann.send(Server.pins.unpin(march(11), frogs.value.id)) fails e and e.kind is :forbidden
    wait_until(march(12))
    expect eve.send(Server.pins.unpin(march(11), frogs.value.id)) fails e
      and e.message.contains("gone out")
    expect calendar(ann) == "Toads4 Frogs11 |"
  })
}

test "a piece can't be changed once its date has passed, even if nobody has been on since" {
  play(() => {
    (ann, eve) = (writer(), editor())
    add_thursdays(eve, 1)
    id = approved(ann, eve, "Frogs", 1, 30)
    (frogs, message) = (seen(ann, id), "This piece has been published, so it can't be changed.")
    wait_until(march(5))
    expect rewrite(ann, id, "Changed.") fails e and e.message == message
    expect ann.send(Server.writing.take_back(frogs)) fails e and e.message == message
    expect ann.send(Server.writing.delete(frogs)) fails e and e.message == message
    expect eve.send(Server.review.send_back(frogs, "No.")) fails e and e.message == message
    expect calendar(ann) == "Frogs4 |"
  })
}

const goes_out_today =
  "This piece goes out today, so it can't be changed. An editor has to return it first."

// Returns the ids of A, which is planned for March 11, and of B, which is planned for March 4.
fn two_pieces(author: TestClient, approver: TestClient) -> (Text, Text) {
  add_thursdays(approver, 2)
  (approved(author, approver, "A", 1, 30), approved(author, approver, "B", 1, 12))
}

test "today's piece can't be edited, taken back or deleted, even by a writer who is an editor" {
  play(() => {
    eve = editor()
    author = if each(false, true) { copy eve } else { writer() }
    (_, b) = two_pieces(author, eve)
    wait_until(march(4))
    expect_refusals(author, b, goes_out_today)
    wait_until(march(5))
    expect calendar(eve) == "B4 | A11"
  })
}

test "a piece can be changed on the day before its issue" {
  play(() => {
    ann = writer()
    (_, b) = two_pieces(ann, editor())
    wait_until(march(3))
    rewrite(ann, b, "Mended.")
    expect stage_of(ann, b) is :submitted and calendar(ann) == "A4 -11"
  })
}

test "only today's issue keeps its piece from being changed, and not a later one" {
  play(() => {
    ann = writer()
    (a, _) = two_pieces(ann, editor())
    wait_until(march(4))
    rewrite(ann, a, "Mended.")
    expect calendar(ann) == "B4 -11"
  })
}

test "another piece is today's once an editor returns the first, until they approve it again" {
  play(() => {
    (ann, eve) = (writer(), editor())
    (a, b) = two_pieces(ann, eve)
    wait_until(march(4))
    expect go_ahead(
      warned => eve.send(Server.review.send_back(seen(eve, b), "There's a typo.", warned))
    ) is :warned
    expect calendar(ann) == "A4 -11"
    expect_refusals(ann, a, goes_out_today)

    rewrite(ann, b, "No typo.")
    ann.send(Server.writing.submit(seen(ann, b)))
    expect go_ahead(warned => eve.send(Server.review.approve(seen(eve, b), warned))) is :warned
    expect calendar(ann) == "B4 A11"
    expect_refusals(ann, b, goes_out_today)
    rewrite(ann, a, "Mended.")
  })
}

test "a pin on today keeps its own rule, and removing today's date frees its piece" {
  play(() => {
    (ann, eve) = (writer(), editor())
    (a, b) = two_pieces(ann, eve)
    wait_until(march(4))
    expect go_ahead(warned => eve.send(Server.pins.pin(march(4), seen(eve, a), warned))) is :warned
    expect_refusals(ann, a, "This piece is pinned to a date. An editor has to unpin it first.")
    rewrite(ann, b, "Mended.")

    eve.send(Server.pins.unpin(march(4), a))
    expect_refusals(ann, a, goes_out_today)
    eve.send(Server.dates.remove(march(4)))
    rewrite(ann, a, "Mended.")
  })
}
