import server/scenarios { TestClient, wait }
import ./helpers {
  Sample, add_thursdays, approved, calendar, editor, go_ahead, march, opened, rewrite, sample, seen,
  stage_of, submitted, to_confirm, wait_until, writer,
}
import ./main { play }
import ../share/warning { Swap }
import ./desk
import ./forecast
import ./pins
import ./preview { Preview }
import ./review
import ./time_zone

with scenarios

test "a series skips the dates that are already on the calendar" {
  play(() => {
    eve = editor()
    expect eve.send(Server.dates.add(march(4), :fortnightly, 2)) == 2
    expect eve.send(Server.dates.add(march(4), :weekly, 4)) == 2
    expect eve.send(Server.dates.add(march(1), :daily, 2)) == 2
    expect eve.send(Server.dates.list()).coming.map(it => it.date)
      == [1, 2, 4, 11, 18, 25].map(march)
  })
}

test "a monthly series on the 31st uses the last day of a shorter month" {
  expect nth_date(march(31), :monthly, 1) == Date.of(2027, 4, 30)
  expect nth_date(march(31), :monthly, 2) == Date.of(2027, 5, 31)
}

test "a date that's past, repeated or too far ahead is refused, and so is a writer" {
  play(() => {
    eve = editor()
    _ = eve.send(Server.dates.add(march(4), :weekly, 1))
    expect eve.send(Server.dates.add(march(0), :weekly, 2)) fails e
      and (e.message, e.field) == ("That date has already passed.", "first")
    expect eve.send(Server.dates.add(march(4), :weekly, 1)) fails e
      and (e.message, e.field) == ("That's already on the calendar.", "first")
    expect eve.send(Server.dates.add(march(400), :monthly, 52)) fails e
      and e.message == "The calendar only goes five years ahead."
    expect writer().send(Server.dates.add(march(5), :weekly, 1)) fails e and e.kind is :forbidden
    expect eve.send(Server.dates.list()).coming.map(it => it.date) == [march(4)]
  })
}

test "removing a date moves its piece on, and only an editor can, before it has passed" {
  play(() => {
    (ann, eve) = (writer(), editor())
    add_thursdays(eve, 3)
    approved(ann, eve, "Frogs", 1, 30)
    expect ann.send(Server.dates.remove(march(4))) fails e and e.kind is :forbidden
    eve.send(Server.dates.remove(march(4)))
    expect calendar(ann) == "Frogs11 -18"
    wait_until(march(12))
    expect eve.send(Server.dates.remove(march(11))) fails e and e.message.contains("gone out")
  })
}

test "today's issue can change until it's marked as sent" {
  play(() => {
    (ann, eve) = (writer(), editor())
    _ = eve.send(Server.dates.add(march(1), :weekly, 2))
    frogs = approved(ann, eve, "Frogs", 1, 30)
    toads = submitted(ann, "Toads", 1, 20)
    expect go_ahead(warned => eve.send(Server.review.approve(seen(eve, toads), warned))) is :warned
    expect eve.send(Server.dates.mark_sent(march(1), frogs)) fails e
      and e.message.contains("has changed")
    expect eve.send(Server.dates.mark_sent(march(8), frogs)) fails e
      and e.message.contains("its own date")
    expect ann.send(Server.dates.mark_sent(march(1), toads)) fails e and e.kind is :forbidden
    eve.send(Server.dates.mark_sent(march(1), toads))
    approved(ann, eve, "Newts", 1, 10)
    expect calendar(ann) == "Toads1 | Newts8"
  })
}

test "an issue that nobody marked is on each editor's desk until one confirms it" {
  play(() => {
    (Sample { ann, eve, b, c, .. }, flo) = (sample(), editor("flo"))
    expect eve.send(Server.dates.confirm(march(4), b)) fails e and e.kind is :invalid
    wait_until(march(5))
    expect ann.send(Server.dates.list()).past.map(it => it.is_unconfirmed) == [true]
    expect [eve, flo, ann].map(it => to_confirm(it)) == [[4], [4], []]
    expect [eve, flo, ann].map(it => it.send(Server.desk.waiting_count())) == [1, 1, 0]
    expect stage_of(ann, b) is :published

    expect ann.send(Server.dates.confirm(march(4), b)) fails e and e.kind is :forbidden
    expect eve.send(Server.dates.confirm(march(4), c)) fails e and e.kind is :invalid
    eve.send(Server.dates.confirm(march(4), b))
    expect to_confirm(flo).is_empty() and flo.send(Server.desk.waiting_count()) == 0
    expect stage_of(ann, b) is :published and calendar(ann) == "B4 | C11 A18"
  })
}

test "a pinned issue needs confirming too, but not one that was marked or went empty" {
  play(() => {
    Sample { eve, a, b, c, .. } = sample()
    _ = eve.send(Server.dates.add(march(25), :weekly, 1))
    eve.send(Server.pins.pin(march(18), seen(eve, a)))
    wait_until(march(11))
    eve.send(Server.dates.mark_sent(march(11), c))
    wait_until(march(26))
    expect calendar(eve) == "B4 C11 A18 -25 |" and to_confirm(eve) == [4, 18]
    eve.send(Server.dates.confirm(march(18), a))
    expect to_confirm(eve) == [4]
    eve.send(Server.dates.confirm(march(4), b))
    expect to_confirm(eve).is_empty()
  })
}

test "an issue can be confirmed in a zone where its day hasn't begun" {
  play(() => {
    Sample { eve, b, .. } = sample()
    eve.send(Server.time_zone.set("Pacific/Kiritimati"))
    wait(73h + 30m)  // to 00:30 on March 5 there
    eve.send(Server.time_zone.set("Pacific/Pago_Pago"))
    expect eve.send(Server.dates.list()).today == march(3)
    eve.send(Server.dates.confirm(march(4), b))
    expect to_confirm(eve).is_empty()
  })
}

// ## Moving a coming date

// Such as "B scheduled 11, A reserve".
fn displaced(shown: Preview) -> Text {
  shown.displaced
    .map(card => {
      Text("{card.title} {card.stage.name}{card.date.map(it => Text(" {it.day}")) else ""}")
    })
    .join(", ")
}

fn move_date(by: TestClient, from: Int, to: Int) {
  by.send(Server.dates.move(opened(by, from), march(to)))
}

fn preview_of(by: TestClient, from: Int, to: Int) -> Preview {
  :allowed(shown) =
    by.send(Server.dates.preview_move(opened(by, from), march(to))) else panic("it's refused")
  shown
}

test "a moved date is filled like any other, and only an editor moves one" {
  play(() => {
    Sample { ann, eve, .. } = sample()
    expect move_date(ann, 11, 21) fails e and e.kind is :forbidden
    shown = preview_of(eve, 11, 21)
    expect displaced(shown) == "C scheduled 18, A scheduled 21"
    expect shown.first_empty is none and shown.todays_swap is none
    expect calendar(ann) == "B4 C11 A18"
    move_date(eve, 11, 21)
    expect calendar(ann) == "B4 C18 A21"
  })
}

test "a move that empties a date and wastes a piece says so beforehand" {
  play(() => {
    Sample { ann, eve, a, .. } = sample()
    shown = preview_of(eve, 18, 31)
    expect shown.first_empty == march(31) and displaced(shown) == "A at_risk"
    move_date(eve, 18, 31)
    expect ann.send(Server.forecast.get()).first_empty == march(31) and stage_of(ann, a) is :at_risk
  })
}

test "a pin goes with its date, to a free day that could be added and is in its window" {
  play(() => {
    Sample { ann, eve, b, .. } = sample()
    eve.send(Server.pins.pin(march(11), seen(eve, b)))
    for (day, reason) in [
      (13, "pinned piece's window"),
      (4, "already on the calendar"),
      (11, "already on the calendar"),
      (0, "already passed"),
      (2000, "five years"),
    ] {
      expect move_date(eve, 11, day) fails e and e.message.contains(reason)
    }

    move_date(eve, 11, 12)
    expect calendar(ann) == "C4 B12 A18" and stage_of(ann, b) is :pinned
  })
}

test "today's issue can be moved, with a warning, until it has gone out" {
  play(() => {
    Sample { ann, eve, b, .. } = sample()
    wait_until(march(4))
    expect preview_of(eve, 4, 5).todays_swap == Swap { was: "B", would_be: none }
    move_date(eve, 4, 5)
    expect calendar(ann) == "B5 C11 A18"
    move_date(eve, 18, 4)
    expect calendar(ann) == "B4 C5 A11"
    expect rewrite(ann, b, "Changed.") fails e and e.message.contains("goes out today")

    wait_until(march(5))
    expect move_date(eve, 4, 6) fails e and e.message.contains("gone out")
    expect move_date(eve, 7, 6) fails e and e.message.contains("isn't on the calendar")
  })
}

type Meanwhile = pinned | pinned_and_unpinned | moved | moved_and_back | replaced

test "a move is refused if its issue has changed since the form was opened, even back again" {
  meanwhile = each(Meanwhile.all)
  play(() => {
    Sample { eve, b, .. } = sample()
    (stale, untouched) = (opened(eve, 11), opened(eve, 4))
    if meanwhile is :pinned | :pinned_and_unpinned {
      eve.send(Server.pins.pin(march(11), seen(eve, b)))
    } else {
      move_date(eve, 11, 10)
    }

    match meanwhile {
      :pinned_and_unpinned => eve.send(Server.pins.unpin(march(11), b))
      :moved_and_back => move_date(eve, 10, 11)
      :replaced => _ = eve.send(Server.dates.add(march(11), :daily, 1))
      :pinned | :moved => {}
    }

    expect eve.send(Server.dates.move(stale, march(12))) fails e
      and e.message.contains("since you opened")
    eve.send(Server.dates.move(untouched, march(5)))
  })
}
