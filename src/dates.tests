import server/scenarios
import ./helpers {
  Sample, add_thursdays, approved, calendar, editor, go_ahead, march, sample, seen, stage_of,
  submitted, to_confirm, wait_until, writer,
}
import ./main { play }
import ./desk
import ./pins
import ./review
import ./time_zone

with scenarios

test "a series skips the dates that are already on the calendar" {
  play(() => {
    eve = editor()
    expect eve.send(Server.dates.add(march(4), :fortnightly, 2)) == 2
    expect eve.send(Server.dates.add(march(4), :weekly, 4)) == 2
    expect eve.send(Server.dates.add(march(1), :daily, 2)) == 2
    expect eve.send(Server.dates.list()).coming.map(it => it.date)
      == [1, 2, 4, 11, 18, 25].map(march)
  })
}

test "a monthly series on the 31st uses the last day of a shorter month" {
  expect nth_date(march(31), :monthly, 1) == Date.of(2027, 4, 30)
  expect nth_date(march(31), :monthly, 2) == Date.of(2027, 5, 31)
}

test "a free day isn't on the calendar, in the past or too far ahead" {
  var db = State {}
  db.dates.insert(march(3), :open)
  expect free_days(db, march(2), march(4)) == [march(2), march(4)]
  expect free_days(db, march(2), march(2000)).last() == Date.of(2032, 3, 2)
}

test "a date that's past, repeated or too far ahead is refused, and so is a writer" {
  play(() => {
    eve = editor()
    _ = eve.send(Server.dates.add(march(4), :weekly, 1))
    expect eve.send(Server.dates.add(march(0), :weekly, 2)) fails e
      and e.message == "That date has already passed."
    expect eve.send(Server.dates.add(march(4), :weekly, 1)) fails e
      and e.message == "That's already on the calendar."
    expect eve.send(Server.dates.add(march(400), :monthly, 52)) fails e
      and e.message == "The calendar only goes five years ahead."
    expect writer().send(Server.dates.add(march(5), :weekly, 1)) fails e and e.kind is :forbidden
    expect eve.send(Server.dates.list()).coming.map(it => it.date) == [march(4)]
  })
}

test "removing a date moves its piece on, and only an editor can, before it has passed" {
  play(() => {
    (ann, eve) = (writer(), editor())
    add_thursdays(eve, 3)
    approved(ann, eve, "Frogs", 1, 30)
    expect ann.send(Server.dates.remove(march(4))) fails e and e.kind is :forbidden
    eve.send(Server.dates.remove(march(4)))
    expect calendar(ann) == "Frogs11 -18"
    wait_until(march(12))
    expect eve.send(Server.dates.remove(march(11))) fails e and e.message.contains("gone out")
  })
}

test "today's issue can change until it's marked as sent" {
  play(() => {
    (ann, eve) = (writer(), editor())
    _ = eve.send(Server.dates.add(march(1), :weekly, 2))
    frogs = approved(ann, eve, "Frogs", 1, 30)
    toads = submitted(ann, "Toads", 1, 20)
    expect go_ahead(warned => eve.send(Server.review.approve(seen(eve, toads), warned))) is :warned
    expect eve.send(Server.dates.mark_sent(march(1), frogs)) fails e
      and e.message.contains("has changed")
    expect eve.send(Server.dates.mark_sent(march(8), frogs)) fails e
      and e.message.contains("its own date")
    expect ann.send(Server.dates.mark_sent(march(1), toads)) fails e and e.kind is :forbidden
    eve.send(Server.dates.mark_sent(march(1), toads))
    approved(ann, eve, "Newts", 1, 10)
    expect calendar(ann) == "Toads1 | Newts8"
  })
}

test "an issue that nobody marked is on each editor's desk until one confirms it" {
  play(() => {
    (Sample { ann, eve, b, c, .. }, flo) = (sample(), editor("flo"))
    expect eve.send(Server.dates.confirm(march(4), b)) fails e and e.kind is :invalid
    wait_until(march(5))
    expect ann.send(Server.dates.list()).past.map(it => it.is_unconfirmed) == [true]
    expect [eve, flo, ann].map(it => to_confirm(it)) == [[4], [4], []]
    expect [eve, flo, ann].map(it => it.send(Server.desk.waiting_count())) == [1, 1, 0]
    expect stage_of(ann, b) is :published

    expect ann.send(Server.dates.confirm(march(4), b)) fails e and e.kind is :forbidden
    expect eve.send(Server.dates.confirm(march(4), c)) fails e and e.kind is :invalid
    eve.send(Server.dates.confirm(march(4), b))
    expect to_confirm(flo).is_empty() and flo.send(Server.desk.waiting_count()) == 0
    expect stage_of(ann, b) is :published and calendar(ann) == "B4 | C11 A18"
  })
}

test "a pinned issue needs confirming too, but not one that was marked or went empty" {
  play(() => {
    Sample { eve, a, b, c, .. } = sample()
    _ = eve.send(Server.dates.add(march(25), :weekly, 1))
    eve.send(Server.pins.pin(march(18), seen(eve, a)))
    wait_until(march(11))
    eve.send(Server.dates.mark_sent(march(11), c))
    wait_until(march(26))
    expect calendar(eve) == "B4 C11 A18 -25 |" and to_confirm(eve) == [4, 18]
    eve.send(Server.dates.confirm(march(18), a))
    expect to_confirm(eve) == [4]
    eve.send(Server.dates.confirm(march(4), b))
    expect to_confirm(eve).is_empty()
  })
}

test "an issue can be confirmed in a zone where its day hasn't begun" {
  play(() => {
    Sample { eve, b, .. } = sample()
    eve.send(Server.time_zone.set("Pacific/Kiritimati"))
    scenarios.wait(73h + 30m)  // to 00:30 on March 5 there
    eve.send(Server.time_zone.set("Pacific/Pago_Pago"))
    expect eve.send(Server.dates.list()).today == march(3)
    eve.send(Server.dates.confirm(march(4), b))
    expect to_confirm(eve).is_empty()
  })
}
