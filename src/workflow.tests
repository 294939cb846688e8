// The hold on the piece that today's issue shows.
import server/scenarios { TestClient }
import ./dates
import ./helpers {
  add_thursdays, approved, calendar, editor, go_ahead, march, rewrite, seen, stage_of, wait_until,
  writer,
}
import ./main { play }
import ./pins
import ./review
import ./writing

with scenarios

const held = "This piece goes out today, so it can't be changed. An editor has to return it first."

// Returns the ids of A, which is planned for March 11, and of B, which is planned for March 4.
fn two_pieces(author: TestClient, approver: TestClient) -> (Text, Text) {
  add_thursdays(approver, 2)
  (approved(author, approver, "A", 1, 30), approved(author, approver, "B", 1, 12))
}

fn expect_refusals(author: TestClient, id: Str, message: Str) {
  expect rewrite(author, id, "Mended.") fails e and e.message == message
  expect author.send(Server.writing.take_back(seen(author, id))) fails e and e.message == message
  expect author.send(Server.writing.delete(seen(author, id))) fails e and e.message == message
}

test "today's piece can't be edited, taken back or deleted, even by a writer who is an editor" {
  play(() => {
    eve = editor()
    author = if each(false, true) { copy eve } else { writer() }
    (_, b) = two_pieces(author, eve)
    wait_until(march(4))
    expect_refusals(author, b, held)
    wait_until(march(5))
    expect calendar(eve) == "B4 | A11"
  })
}

test "a piece isn't held on the day before its issue" {
  play(() => {
    ann = writer()
    (_, b) = two_pieces(ann, editor())
    wait_until(march(3))
    rewrite(ann, b, "Mended.")
    expect stage_of(ann, b) is :submitted and calendar(ann) == "A4 -11"
  })
}

test "a later issue's piece isn't held" {
  play(() => {
    ann = writer()
    (a, _) = two_pieces(ann, editor())
    wait_until(march(4))
    rewrite(ann, a, "Mended.")
    expect calendar(ann) == "B4 -11"
  })
}

test "the hold moves when an editor returns today's piece, and again when they approve it" {
  play(() => {
    (ann, eve) = (writer(), editor())
    (a, b) = two_pieces(ann, eve)
    wait_until(march(4))
    expect go_ahead(
      warned => eve.send(Server.review.send_back(seen(eve, b), "There's a typo.", warned))
    ) is :warned
    expect calendar(ann) == "A4 -11"
    expect_refusals(ann, a, held)

    rewrite(ann, b, "No typo.")
    ann.send(Server.writing.submit(seen(ann, b)))
    expect go_ahead(warned => eve.send(Server.review.approve(seen(eve, b), warned))) is :warned
    expect calendar(ann) == "B4 A11"
    expect_refusals(ann, b, held)
    rewrite(ann, a, "Mended.")
  })
}

test "a pin on today keeps its own rule, and removing today's date ends the hold" {
  play(() => {
    (ann, eve) = (writer(), editor())
    (a, b) = two_pieces(ann, eve)
    wait_until(march(4))
    expect go_ahead(warned => eve.send(Server.pins.pin(march(4), seen(eve, a), warned))) is :warned
    expect_refusals(ann, a, "This piece is pinned to a date. An editor has to unpin it first.")
    rewrite(ann, b, "Mended.")

    eve.send(Server.pins.unpin(march(4), a))
    expect_refusals(ann, a, held)
    eve.send(Server.dates.remove(march(4)))
    rewrite(ann, a, "Mended.")
  })
}
