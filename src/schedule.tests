import server/scenarios { kill, start }
import ./helpers {
  add_thursdays, approved, calendar, draft, editor, march, rewrite, seen, stage_of, submitted,
  wait_until, writer,
}
import ./main { play }
import ./review

with scenarios

test "only approved pieces fill dates, and each decision reshuffles them" {
  play(() => {
    (ann, eve) = (writer(), editor())
    add_thursdays(eve, 3)
    draft(ann, "Newts", 1, 30)
    frogs = approved(ann, eve, "Frogs", 1, 30)
    toads = submitted(ann, "Toads", 1, 12)
    expect calendar(ann) == "Frogs4 -11 -18"
    eve.send(Server.review.approve(seen(eve, toads)))
    expect calendar(ann) == "Toads4 Frogs11 -18"
    rewrite(ann, toads, "Changed.")
    expect calendar(ann) == "Frogs4 -11 -18"
    eve.send(Server.review.send_back(seen(eve, frogs), "On second thought."))
    expect calendar(ann) == "-4 -11 -18"
  })
}

test "of two pieces that expire together, the one that was added first goes first" {
  play(() => {
    (ann, eve) = (writer(), editor())
    add_thursdays(eve, 2)
    toads = submitted(ann, "Toads", 2, 30)
    approved(ann, eve, "Frogs", 1, 30)
    eve.send(Server.review.approve(seen(eve, toads)))
    expect calendar(ann) == "Toads4 Frogs11"
  })
}

test "a spare piece goes from the reserve to being at risk, and then it expires" {
  play(() => {
    (ann, eve) = (writer(), editor())
    add_thursdays(eve, 1)
    ids = [4, 4, 5, 11, 12].map(latest => approved(ann, eve, "Frogs", 1, latest))
    expect ids.map(id => stage_of(ann, id)) == [:scheduled, :at_risk, :at_risk, :reserve, :reserve]
    wait_until(march(5))
    expect ids.map(id => stage_of(ann, id)) == [:published, :expired, :at_risk, :at_risk, :reserve]
  })
}

test "dates that passed while the server was off keep what they had, whatever is approved later" {
  play(() => {
    (ann, eve) = (writer(), editor())
    add_thursdays(eve, 4)
    approved(ann, eve, "Frogs", 1, 60)
    kill()
    wait_until(march(12))
    start([])
    expect calendar(ann) == "Frogs4 -11 | -18 -25"

    // Toads would have had March 4, and pushed Frogs on to a second date.
    approved(ann, eve, "Toads", 1, 30)
    expect calendar(ann) == "Frogs4 -11 | Toads18 -25"
  })
}
