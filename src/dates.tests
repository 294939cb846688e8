import server/scenarios
import ./helpers { add_thursdays, approved, editor, lineup, march, past_lineup, writer }
import ./main { play }

with scenarios

test "a series skips the dates that are already on the calendar" {
  play(() => {
    eve = editor()
    expect eve.send(Server.dates.add(march(4), :fortnightly, 2)) == 2
    expect eve.send(Server.dates.add(march(4), :weekly, 4)) == 2
    expect eve.send(Server.dates.add(march(1), :daily, 2)) == 2
    expect eve.send(Server.dates.list()).coming.map(it => it.date)
      == [1, 2, 4, 11, 18, 25].map(march)
  })
}

test "a monthly series on the 31st uses the last day of a shorter month" {
  expect nth_date(march(31), :monthly, 1) == Date.of(2027, 4, 30)
  expect nth_date(march(31), :monthly, 2) == Date.of(2027, 5, 31)
}

test "a free day isn't on the calendar, in the past or too far ahead" {
  var db = State {}
  db.dates.insert(march(3), :open)
  expect free_days(db, march(2), march(4)) == [march(2), march(4)]
  expect free_days(db, march(2), march(2000)).last() == Date.of(2032, 3, 2)
}

test "a date that's past, repeated or too far ahead is refused, and so is a writer" {
  play(() => {
    eve = editor()
    _ = eve.send(Server.dates.add(march(4), :weekly, 1))
    expect eve.send(Server.dates.add(march(0), :weekly, 2)) fails e
      and e.message == "That date has already passed."
    expect eve.send(Server.dates.add(march(4), :weekly, 1)) fails e
      and e.message == "That's already on the calendar."
    expect eve.send(Server.dates.add(march(400), :monthly, 52)) fails e
      and e.message == "The calendar only goes five years ahead."
    expect writer().send(Server.dates.add(march(5), :weekly, 1)) fails e and e.kind is :forbidden
    expect eve.send(Server.dates.list()).coming.map(it => it.date) == [march(4)]
  })
}

test "removing a date moves its piece on, and only an editor can, before it has passed" {
  play(() => {
    (ann, eve) = (writer(), editor())
    add_thursdays(eve, 3)
    approved(ann, eve, "Frogs", 1, 30)
    expect ann.send(Server.dates.remove(march(4))) fails e and e.kind is :forbidden
    eve.send(Server.dates.remove(march(4)))
    expect lineup(ann) == "Frogs -"
    scenarios.wait(24h * 11)
    expect eve.send(Server.dates.remove(march(11))) fails e and e.message.contains("gone out")
  })
}

test "today's issue can change until it's marked as sent" {
  play(() => {
    (ann, eve) = (writer(), editor())
    _ = eve.send(Server.dates.add(march(1), :weekly, 2))
    frogs = approved(ann, eve, "Frogs", 1, 30)
    toads = approved(ann, eve, "Toads", 1, 20)
    expect eve.send(Server.dates.mark_sent(march(1), frogs)) fails e
      and e.message.contains("has changed")
    expect eve.send(Server.dates.mark_sent(march(8), frogs)) fails e
      and e.message.contains("its own date")
    expect ann.send(Server.dates.mark_sent(march(1), toads)) fails e and e.kind is :forbidden
    eve.send(Server.dates.mark_sent(march(1), toads))
    approved(ann, eve, "Newts", 1, 10)
    expect (past_lineup(ann), lineup(ann)) == ("Toads", "Newts")
  })
}
