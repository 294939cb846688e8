// Moving a coming date.
import server/scenarios { TestClient }
import ./dates
import ./forecast
import ./helpers { Sample, calendar, displaced, march, opened, rewrite, sample, seen, stage_of, wait_until }
import ./main { play }
import ./pins
import ./preview { Preview, Swap }

with scenarios

fn move(by: TestClient, from: Int, to: Int) {
  by.send(Server.dates.move(opened(by, from), march(to)))
}

fn preview_of(by: TestClient, from: Int, to: Int) -> Preview {
  :allowed(shown) =
    by.send(Server.dates.preview_move(opened(by, from), march(to))) else panic("it's refused")
  shown
}

test "a moved date is filled like any other, and only an editor moves one" {
  play(() => {
    Sample { ann, eve, .. } = sample()
    expect move(ann, 11, 21) fails e and e.kind is :forbidden
    shown = preview_of(eve, 11, 21)
    expect displaced(shown) == "C scheduled 18, A scheduled 21"
    expect shown.first_empty is none and shown.todays_swap is none
    expect calendar(ann) == "B4 C11 A18"
    move(eve, 11, 21)
    expect calendar(ann) == "B4 C18 A21"
  })
}

test "a move that empties a date and wastes a piece says so beforehand" {
  play(() => {
    Sample { ann, eve, a, .. } = sample()
    shown = preview_of(eve, 18, 31)
    expect shown.first_empty == march(31) and displaced(shown) == "A at_risk"
    move(eve, 18, 31)
    expect ann.send(Server.forecast.get()).first_empty == march(31) and stage_of(ann, a) is :at_risk
  })
}

test "a pin goes with its date, to a free day that could be added and is in its window" {
  play(() => {
    Sample { ann, eve, b, .. } = sample()
    eve.send(Server.pins.pin(march(11), seen(eve, b)))
    for (day, reason) in [
      (13, "pinned piece's window"),
      (4, "already on the calendar"),
      (11, "already on the calendar"),
      (0, "already passed"),
      (2000, "five years"),
    ] {
      expect move(eve, 11, day) fails e and e.message.contains(reason)
    }

    move(eve, 11, 12)
    expect calendar(ann) == "C4 B12 A18" and stage_of(ann, b) is :pinned
  })
}

test "today's issue can be moved, with a warning, until it has gone out" {
  play(() => {
    Sample { ann, eve, b, .. } = sample()
    wait_until(march(4))
    expect preview_of(eve, 4, 5).todays_swap == Swap { was: "B", would_be: none }
    move(eve, 4, 5)
    expect calendar(ann) == "B5 C11 A18"
    move(eve, 18, 4)
    expect calendar(ann) == "B4 C5 A11"
    expect rewrite(ann, b, "Changed.") fails e and e.message.contains("goes out today")

    wait_until(march(5))
    expect move(eve, 4, 6) fails e and e.message.contains("gone out")
    expect move(eve, 7, 6) fails e and e.message.contains("isn't on the calendar")
  })
}

type Meanwhile = pinned | pinned_and_unpinned | moved | moved_and_back | replaced

test "a move is refused if its issue has changed since the form was opened, even back again" {
  meanwhile = each(Meanwhile.all)
  play(() => {
    Sample { eve, b, .. } = sample()
    (stale, untouched) = (opened(eve, 11), opened(eve, 4))
    if meanwhile is :pinned | :pinned_and_unpinned {
      eve.send(Server.pins.pin(march(11), seen(eve, b)))
    } else {
      move(eve, 11, 10)
    }

    match meanwhile {
      :pinned_and_unpinned => eve.send(Server.pins.unpin(march(11), b))
      :moved_and_back => move(eve, 10, 11)
      :replaced => _ = eve.send(Server.dates.add(march(11), :daily, 1))
      :pinned | :moved => {}
    }

    expect eve.send(Server.dates.move(stale, march(12))) fails e
      and e.message.contains("since you opened")
    eve.send(Server.dates.move(untouched, march(5)))
  })
}
