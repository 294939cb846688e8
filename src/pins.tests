import server/scenarios
import ./helpers { add_thursdays, approved, calendar, editor, march, seen, submitted, writer }
import ./main { play }

with scenarios

test "a pinned piece stays put, even for one that expires sooner, until it's unpinned" {
  play(() => {
    (ann, eve) = (writer(), editor())
    add_thursdays(eve, 3)
    frogs = approved(ann, eve, "Frogs", 1, 30)
    eve.send(Server.pins.pin(march(11), seen(eve, frogs)))
    approved(ann, eve, "Toads", 11, 11)
    expect calendar(ann) == "-4 Frogs11 -18"
    eve.send(Server.pins.unpin(march(11), frogs))
    expect calendar(ann) == "Frogs4 Toads11 -18"
  })
}

test "a pin takes an editor, an approved piece, and a date on the calendar that's in its window" {
  play(() => {
    (ann, eve) = (writer(), editor())
    add_thursdays(eve, 3)
    frogs = seen(eve, approved(ann, eve, "Frogs", 5, 17))
    toads = seen(eve, submitted(ann, "Toads", 1, 30))
    expect ann.send(Server.pins.pin(march(11), frogs)) fails e and e.kind is :forbidden
    expect eve.send(Server.pins.pin(march(11), toads)) fails e
      and e.message.contains("Only an approved")
    expect eve.send(Server.pins.pin(march(12), frogs)) fails e
      and e.message.contains("isn't on the calendar")
    for day in [4, 18] {
      expect eve.send(Server.pins.pin(march(day), frogs)) fails e and e.message.contains("outside")
    }
  })
}

test "the choices for a date are the approved pieces that fit, with a warning if one is costly" {
  play(() => {
    (ann, eve) = (writer(), editor())
    add_thursdays(eve, 3)
    approved(ann, eve, "Frogs", 1, 30)
    approved(ann, eve, "Toads", 11, 12)
    approved(ann, eve, "Too late", 19, 30)
    submitted(ann, "Not approved", 1, 30)
    offered = eve.send(Server.pins.choices(march(11)))
    expect offered.map(it => it.piece.title) == ["Toads", "Frogs"]
    expect offered[0].empties is none and offered[1].empties == march(4)
  })
}
