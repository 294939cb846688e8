import server/scenarios
import ./helpers { draft, editor, story, writer }
import ./main { play }

with scenarios

test "a writer adds a draft, revises it and deletes it, but not from an old screen" {
  play(() => {
    ann = writer()
    id = draft(ann, "Frogs", 1, 20)
    (frogs, toads) = (story("Frogs", 1, 20), story("Toads", 2, 9))
    _ = ann.send(Server.writing.revise(id, Edit.of(frogs, toads)))
    expect ann.send(Server.writing.revise(id, Edit.of(frogs, story("Newts", 1, 20)))) fails _
    expect ann.send(Server.writing.delete(Seen.of(Version {
      id,
      revision: 1,
      status: :draft,
    }))) fails e and e.code == "changed_elsewhere"

    expect ann.send(Server.writing.content(id)) == toads

    ann.send(Server.writing.delete(Seen.of(Version { id, revision: 2, status: :draft })))
    expect ann.send(Server.writing.content(id)) fails e and e.kind is :not_found
    expect scenarios.stored_rows("texts").is_empty()
  })
}

test "nobody else can change or delete a piece, even an editor" {
  play(() => {
    id = draft(writer(), "Frogs", 1, 20)
    change = Edit.of(story("Frogs", 1, 20), story("Toads", 1, 20))
    seen = Seen.of(Version { id, revision: 1, status: :draft })
    for other in [writer("bo"), editor()] {
      expect other.send(Server.writing.content(id)) fails e and e.kind is :forbidden
      expect other.send(Server.writing.revise(id, change)) fails e and e.kind is :forbidden
      expect other.send(Server.writing.delete(seen)) fails e and e.kind is :forbidden
    }
  })
}

test "a window may end today, but not yesterday" {
  play(() => {
    ann = writer()
    id = draft(ann, "Frogs", -5, 1)
    (late, message) = (story("Frogs", -5, 0), "The latest date has already passed.")
    expect ann.send(Server.writing.add(late)) fails e and e.message == message
    expect ann.send(Server.writing.revise(id, Edit.of(story("Frogs", -5, 1), late))) fails e
      and e.message == message
  })
}
