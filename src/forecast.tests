import server/scenarios { TestClient }
import ./dates
import ./filling { Candidate, Slot }
import ./helpers {
  add_thursdays, approved, calendar, draft, editor, march, seen, submitted, wait_until, window,
  writer,
}
import ./main { play }
import ./people { invited }
import ./piece { Piece }
import ./pieces { Outlook }
import ./review

with scenarios

fn titles(pieces_shown: [PieceCard]) -> List<Text> { pieces_shown.map(card => card.title) }

test "a draft could fill the first empty date itself, or by freeing another piece" {
  play(() => {
    (ann, eve) = (writer(), editor())
    add_thursdays(eve, 4)
    approved(ann, eve, "Only the 4th", 4, 4)
    approved(ann, eve, "The 11th or 18th", 11, 18)
    approved(ann, eve, "Only the 25th", 25, 25)
    draft(ann, "Direct", 18, 18)
    draft(ann, "Frees nothing", 1, 5)
    draft(ann, "Starts too late", 19, 30)
    freeing = submitted(ann, "Frees one", 10, 12)
    eve.send(Server.review.send_back(seen(eve, submitted(ann, "Returned", 1, 30)), "Shorter."))

    forecast = ann.send(Server.forecast.get())
    expect forecast.first_empty == march(18)
    expect titles(forecast.could_fill) == ["Frees one", "Direct", "Returned"]
    expect ann.send(Server.pieces.one(freeing)).if_approved
      == Outlook { date: march(11), fills_gap: march(18) }

    eve.send(Server.review.approve(seen(eve, freeing)))
    filled = ann.send(Server.forecast.get())
    expect filled.first_empty is none and filled.could_fill.is_empty()
  })
}

fn could_fill(reader: TestClient) -> Text {
  titles(reader.send(Server.forecast.get()).could_fill).join(" ")
}

test "while a writer is disabled, only their submitted pieces could fill a date" {
  play(() => {
    ((ann, ann_id), eve) = (invited("ann"), editor())
    add_thursdays(eve, 2)
    approved(ann, eve, "A", 1, 4)
    draft(ann, "B", 1, 11)
    eve.send(Server.review.send_back(seen(eve, submitted(ann, "R", 1, 15)), "Shorter."))
    s = submitted(ann, "S", 1, 20)
    expect could_fill(eve) == "B R S"

    eve.send(Server.people.set_disabled(ann_id, true))
    expect could_fill(eve) == "S" and calendar(eve) == "A4 -11"
    eve.send(Server.review.send_back(seen(eve, s), "Shorter."))
    expect could_fill(eve) == ""
    scenarios.kill()
    scenarios.start([])
    expect could_fill(eve) == ""
    eve.send(Server.people.set_disabled(ann_id, false))
    expect could_fill(eve) == "B R S"
  })
}

test "pieces that are crowded out or fall between dates are likely to expire" {
  play(() => {
    (ann, eve) = (writer(), editor())
    add_thursdays(eve, 2)
    for (title, earliest, latest) in [
      ("A", 1, 4), ("Between", 5, 10), ("Crowded", 1, 5), ("B", 11, 11), ("Lasts", 1, 18),
    ] {
      approved(ann, eve, title, earliest, latest)
    }

    forecast = ann.send(Server.forecast.get())
    expect titles(forecast.at_risk) == ["Crowded", "Between"]
    expect titles(forecast.reserve) == ["Lasts"]
  })
}

// A and B fill March 4 and 11, and the other three have no date.
fn five_pieces() -> TestClient {
  eve = editor()
  add_thursdays(eve, 2)
  for (title, latest) in [("A", 4), ("B", 11), ("C", 17), ("D", 18), ("E", 25)] {
    approved(eve, eve, title, 1, latest)
  }

  eve
}

// The pieces that are likely to expire, and those in reserve.
fn spares(reader: TestClient) -> (Text, Text) {
  forecast = reader.send(Server.forecast.get())
  (titles(forecast.at_risk).join(" "), titles(forecast.reserve).join(" "))
}

test "a spare piece is in reserve only with seven days left after both today and the last date" {
  play(() => {
    eve = five_pieces()
    expect spares(eve) == ("C", "D E")
    wait_until(march(12))
    expect spares(eve) == ("C D", "E")
    wait_until(march(18))
    expect spares(eve) == ("D", "E")
    wait_until(march(19))
    expect spares(eve) == ("E", "")
  })
}

test "a new last date saves one piece, and takes the next out of reserve" {
  play(() => {
    eve = five_pieces()
    _ = eve.send(Server.dates.add(march(16), :weekly, 1))
    expect calendar(eve) == "A4 B11 C16" and spares(eve) == ("D", "E")
  })
}

test "the first empty date can be today, but not one that has passed" {
  play(() => {
    eve = editor()
    add_thursdays(eve, 2)
    wait_until(march(4))
    expect eve.send(Server.forecast.get()).first_empty == march(4)
    wait_until(march(5))
    expect eve.send(Server.forecast.get()).first_empty == march(11)
  })
}

test "a draft's outlook doesn't count on a piece that has been published" {
  play(() => {
    eve = editor()
    add_thursdays(eve, 3)
    approved(eve, eve, "Frogs", 1, 20)
    toads = draft(eve, "Toads", 1, 30)
    wait_until(march(5))
    expect eve.send(Server.pieces.one(toads)).if_approved
      == Outlook { date: march(11), fills_gap: march(11) }
  })
}

type Slack = Int where 0 <= it <= 2

// March 1 to 6 each have a piece whose window is around that day, and March 7 is empty.
test "a date is worth taking just if a piece for it would fill the calendar" (
  slack: [(Slack, Slack); 6],
  pinned_day: u8,
) {
  var slots = List<(Date, Slot)>(), stock = List<Candidate>()
  for day in 1..=6 {
    (earlier, later) = slack[day - 1]
    stock.push(Candidate { id: "{day}", window: window(day - earlier, day + later) })
    slots.push((march(day), if day == pinned_day % 8 { :pinned("{day}") } else { :open }))
  }

  slots.push((march(7), :open))
  var db = State {}
  for it in stock {
    db.pieces.insert(it.id, Piece {
      writer_id: "ann",
      title: "Frogs",
      window: it.window,
      status: :approved,
    })
  }

  worth_taking = dates_worth_taking(db, filling.fill(slots, stock))
  for day in 1..=7 {
    refilled = filling.fill(slots, stock + [Candidate { id: "new", window: window(day, day) }])
    expect worth_taking.has(march(day)) == (filling.first_empty(refilled) is none)
  }
}
