import calls { Edit }
import server/scenarios
import ./helpers { approved, draft, editor, rewrite, seen, status_of, story, submitted, writer }
import ./main { play }
import ./piece { Content }
import ./writing
import ./pieces

with scenarios

test "a piece is submitted, returned with a note, submitted again and approved" {
  play(() => {
    (ann, eve) = (writer(), editor())
    id = submitted(ann, "Frogs", 1, 20)
    eve.send(Server.review.send_back(seen(eve, id), "More frogs."))
    expect status_of(ann, id) is :returned
    rewrite(ann, id, "Frogs and more frogs.")
    ann.send(Server.writing.submit(seen(ann, id)))
    eve.send(Server.review.approve(seen(eve, id)))

    lines = ann.send(Server.pieces.one(id)).history
    expect lines.map(line => line.who) == ["eve", "ann", "eve", "ann", "ann"]
    expect lines.map(line => line.step)
      == [:approved, :submitted, :returned("More frogs."), :submitted, :started]
  })
}

test "approval is refused if the title, the window or the text has changed since it was opened" {
  play(() => {
    (ann, eve, frogs) = (writer(), editor(), story("Frogs", 1, 20))
    for changed in [
      Content { ..frogs, title: "Toads" },
      story("Frogs", 1, 21),
      Content { ..frogs, text: "Croak." },
    ] {
      id = submitted(ann, "Frogs", 1, 20)
      opened = seen(eve, id)
      _ = ann.send(Server.writing.revise(id, Edit.of(frogs, changed)))
      expect eve.send(Server.review.approve(opened)) fails e and e.message == changed_since_opened
      expect eve.send(Server.review.send_back(opened, "No.")) fails e
        and e.message == changed_since_opened

      _ = ann.send(Server.writing.revise(id, Edit.of(changed, frogs)))
      expect eve.send(Server.review.approve(opened)) fails e and e.message == changed_since_opened
      eve.send(Server.review.approve(seen(eve, id)))
    }
  })
}

test "an approved piece goes back to the editor if it's changed, but not if it's saved as it was" {
  play(() => {
    ann = writer()
    id = approved(ann, editor(), "Frogs", 1, 20)
    rewrite(ann, id, "All about Frogs.")
    expect status_of(ann, id) is :approved
    rewrite(ann, id, "Croak.")
    expect status_of(ann, id) is :submitted
  })
}

test "a writer can't decide, and an editor can't submit or take back someone else's piece" {
  play(() => {
    (ann, eve) = (writer(), editor())
    (frogs, toads) =
      (seen(ann, submitted(ann, "Frogs", 1, 20)), seen(ann, draft(ann, "Toads", 1, 20)))
    expect ann.send(Server.review.approve(frogs)) fails e and e.kind is :forbidden
    expect ann.send(Server.review.send_back(frogs, "No.")) fails e and e.kind is :forbidden
    expect eve.send(Server.writing.take_back(frogs)) fails e and e.kind is :forbidden
    expect eve.send(Server.writing.submit(toads)) fails e and e.kind is :forbidden
  })
}
