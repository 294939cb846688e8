import server/scenarios { TestClient, kill, start, wait }
import ../share/date_window { DateWindow }
import ./helpers {
  Sample, calendar, correct, editor, march, opened, record, revise, rewrite, sample, seen, stage_of,
  story, submitted, to_confirm, unrecorded, wait_until,
}
import ./history { Step }
import ./main { play }
import ./piece { Content }
import ./pieces
import ./pins
import ./review
import ./time_zone
import ./writing
import ./dates

with scenarios

fn listed(reader: TestClient) -> List<CorrectionLine> { reader.send(Server.corrections.list()) }

fn date_of(year: Int, month: Int, day: Int) -> Date {
  Date.of(year, month, day) else panic("no such date")
}

// Returns why a correction of March 4 is refused.
fn refusal(by: TestClient, outcome: Outcome) -> Text {
  correct(by, 4, outcome) catch error { return error.message }
  "It was saved."
}

// The lines of a piece's history since it was started, submitted and approved.
fn new_steps(reader: TestClient, id: Str) -> List<Step> {
  reader.send(Server.pieces.one(id)).history.reversed()[3..].map(line => line.step)
}

test "an issue that was called off leaves the calendar, and its piece is planned again" {
  play(() => {
    Sample { ann, eve, a, b, .. } = sample()
    if each(true, false) { eve.send(Server.pins.pin(march(4), seen(eve, b))) }
    wait_until(march(5))
    was = (seen(ann, b).value, ann.send(Server.writing.content(b)))
    correct(eve, 4, :called_off)
    expect calendar(ann) == "B11 C18" and stage_of(ann, a) is :reserve
    expect to_confirm(eve).is_empty() and listed(ann).size == 1
    expect (seen(ann, b).value, ann.send(Server.writing.content(b))) == was
    expect new_steps(ann, b) == [:did_not_go_out(march(4))]
  })
}

test "confirming an issue is no correction, and nor is saying what the record says" {
  play(() => {
    Sample { eve, b, .. } = sample()
    expect refusal(eve, :called_off) == "That issue hasn't gone out yet."
    wait_until(march(5))
    expect refusal(eve, :went_out(march(4), b)) == "That's what the record already says."
    eve.send(Server.dates.confirm(march(4), b))
    expect listed(eve).is_empty() and new_steps(eve, b).is_empty()
    correct(eve, 4, :went_empty(march(4)))
    expect refusal(eve, :went_empty(march(4))) == "That's what the record already says."
  })
}

test "an issue that's still to go out today keeps its piece from being changed" {
  play(() => {
    Sample { ann, eve, b, .. } = sample()
    wait_until(march(5))
    expect refusal(eve, :still_to_go(march(4))) == "That date has already passed."
    expect refusal(eve, :still_to_go(march(11))) == "That's already on the calendar."
    expect refusal(eve, :still_to_go(march(2000))) == "The calendar only goes five years ahead."
    correct(eve, 4, :still_to_go(march(5)))
    expect calendar(ann) == "B5 C11 A18"
    expect rewrite(ann, b, "Changed.") fails e and e.message.contains("goes out today")
  })
}

test "an issue can have gone out on a free day up to today that's in its piece's window" {
  play(() => {
    Sample { ann, eve, a, b, .. } = sample()
    wait_until(march(14))
    expect refusal(eve, :went_out(march(13), b)) == "That day is outside the piece's window."
    expect refusal(eve, :went_out(march(11), b)) == "That's already on the calendar."
    expect refusal(eve, :went_out(march(15), a)) == "That day hasn't come yet."
    expect refusal(eve, :went_empty(march(15))) == "That day hasn't come yet."
    correct(eve, 4, :went_out(march(5), b))
    expect calendar(ann) == "B5 C11 | A18" and to_confirm(eve) == [11]
    expect new_steps(ann, b) == [:went_out(march(5))]
  })
}

test "an issue can have gone out with today's piece, unless that's pinned" {
  play(() => {
    Sample { ann, eve, b, c, .. } = sample()
    wait_until(march(11))
    eve.send(Server.pins.pin(march(11), seen(eve, c)))
    expect refusal(eve, :went_out(march(4), c)).contains("pinned")
    eve.send(Server.pins.unpin(march(11), c))
    correct(eve, 4, :went_out(march(4), c))
    expect calendar(ann) == "C4 | B11 A18" and stage_of(ann, c) is :published
    expect new_steps(ann, b) == [:did_not_go_out(march(4))]
    expect new_steps(ann, c) == [:went_out(march(4))]
  })
}

test "a freed piece drops into no other past issue, and can be put back while it's approved" {
  play(() => {
    Sample { ann, eve, b, c, .. } = sample()
    wait_until(march(12))
    expect refusal(eve, :went_out(march(4), c)) == "That piece was published in another issue."
    correct(eve, 4, :went_empty(march(4)))
    expect calendar(ann) == "-4 C11 | A18" and stage_of(ann, b) is :at_risk
    wait_until(march(13))
    expect stage_of(ann, b) is :expired
    if each(true, false) {
      revise(ann, b, story("B", 1, 25))
      expect refusal(eve, :went_out(march(4), b)) == "That piece isn't approved."
      return
    }

    correct(eve, 4, :went_out(march(4), b))
    expect calendar(ann) == "B4 C11 | A18"
    expect listed(ann).map(line => (line.had?.id, line.has?.id)) == [(none, b), (b, none)]
  })
}

test "today's issue can be taken back once it's marked as sent, but not recorded as empty" {
  play(() => {
    Sample { ann, eve, b, .. } = sample()
    eve.send(Server.pins.pin(march(4), seen(eve, b)))
    wait_until(march(4))
    eve.send(Server.dates.mark_sent(march(4), b))
    expect calendar(ann) == "B4 | C11 A18" and to_confirm(eve).is_empty()
    expect refusal(eve, :went_empty(march(4))).contains("Today can't be recorded as empty")
    correct(eve, 4, :still_to_go(march(4)))
    expect calendar(ann) == "B4 C11 A18" and stage_of(ann, b) is :scheduled
  })
}

test "an issue that was sent can be corrected in a zone where its day hasn't begun" {
  play(() => {
    Sample { eve, b, c, .. } = sample()
    wait(64h)  // to 01:00 on March 4
    eve.send(Server.dates.mark_sent(march(4), b))
    eve.send(Server.time_zone.set("America/New_York"))
    expect refusal(eve, :went_empty(march(4))) == "That day hasn't come yet."
    correct(eve, 4, :went_out(march(4), c))
    expect calendar(eve) == "C4 | B11 A18"
    correct(eve, 4, :still_to_go(march(4)))
    expect calendar(eve) == "B4 C11 A18"
  })
}

test "a correction is refused if another came first, even one that was undone, but not a confirmation" {
  play(() => {
    (Sample { eve, a, b, .. }, flo) = (sample(), editor("flo"))
    wait_until(march(5))
    form = opened(flo, 4)
    eve.send(Server.dates.confirm(march(4), b))
    eve.send(Server.corrections.save(form, :went_out(march(4), a), "We swapped them."))
    expect calendar(eve) == "A4 | B11 C18"
    late = Server.corrections.save(form, :called_off, "Snow.")
    expect flo.send(late) fails e and e.message.contains("since you opened")
    correct(eve, 4, :went_out(march(4), b))
    expect flo.send(late) fails e and e.message.contains("since you opened")
  })
}

// Adds an approved piece whose window begins in the year 1.
fn timeless(ann: TestClient, eve: TestClient) -> Text {
  window = DateWindow { earliest: date_of(1, 1, 1), latest: march(40) }
  id = ann.send(Server.writing.add(Content { ..story("Z", 1, 40), window }))
  ann.send(Server.writing.submit(seen(ann, id)))
  eve.send(Server.review.approve(seen(eve, id)))
  id
}

test "an issue can't have gone out on a free day that's more than five years back" {
  play(() => {
    Sample { ann, eve, .. } = sample()
    z = timeless(ann, eve)
    wait_until(march(6))
    for day in [date_of(27, 3, 4), date_of(2022, 3, 5)] {
      for outcome in [Outcome.went_empty(day), Outcome.went_out(day, z)] {
        expect refusal(eve, outcome) == "The calendar only goes five years back."
      }
    }

    expect calendar(ann) == "B4 | C11 A18" and listed(ann).is_empty()
    correct(eve, 4, :went_out(date_of(2022, 3, 6), z))
    expect calendar(ann) == "Z6 | B11 C18"
  })
}

test "an issue that's more than five years old can still be corrected on its own day" {
  play(() => {
    Sample { ann, eve, .. } = sample()
    (old_day, z) = (date_of(2022, 3, 6), timeless(ann, eve))
    wait_until(march(6))
    correct(eve, 4, :went_empty(old_day))
    wait_until(march(7))
    eve.send(
      Server.corrections.save(
        Opened { date: old_day, revision: 1 },
        :went_out(old_day, z),
        "Found it.",
      )
    )
    expect calendar(ann) == "Z6 | B11 C18"
  })
}

test "a reason has from 1 to 200 characters" {
  expect Reason.of(each("", " \n", "x".repeat(201))) is none
  expect Reason.of(each("x", "🐸".repeat(200))) is not none
}

test "a writer reads a correction, which outlasts a deleted piece and a restart" {
  play(() => {
    Sample { ann, eve, a, b, .. } = sample()
    wait_until(march(5))
    expect correct(ann, 4, :called_off) fails e and e.kind is :forbidden
    correct(eve, 4, :went_out(march(4), a), reason: "We swapped them.")
    line = listed(ann)[0]
    expect (line.who, time.date(line.at), line.reason) == ("eve", march(5), "We swapped them.")
    expect (line.date, line.had?.title) == (march(4), "B")
    expect (line.outcome.day(), line.has?.title) == (march(4), "A")

    ann.send(Server.writing.delete(seen(ann, b)))
    kill()
    start([])
    expect calendar(ann) == "A4 | C11 -18"
    expect listed(ann) == [CorrectionLine { ..line, had: Mention { id: b, title: none } }]
  })
}

// ## Recording an issue that isn't on the calendar

test "an issue that was called off by mistake is put back, and that outlasts a restart" {
  play(() => {
    Sample { ann, eve, b, .. } = sample()
    wait_until(march(6))
    correct(eve, 4, :called_off)
    expect calendar(ann) == "B11 C18"
    expect record(ann, 4, b) fails e and e.kind is :forbidden
    record(eve, 4, b, reason: "Called off by mistake.")
    if each(true, false) {
      kill()
      start([])
    }

    expect calendar(ann) == "B4 | C11 A18" and to_confirm(eve).is_empty()
    expect listed(ann).map(line => (line.date, line.had?.id, line.outcome, line.reason)) == [
      (none, none, :went_out(march(4), b), "Called off by mistake."),
      (march(4), b, :called_off, "It slipped."),
    ]
    expect new_steps(ann, b) == [:did_not_go_out(march(4)), :went_out(march(4))]

    correct(eve, 4, :went_empty(march(3)))
    expect calendar(ann) == "-3 | B11 C18"
  })
}

test "a record that's refused changes nothing" {
  play(() => {
    Sample { ann, eve, a, b, c } = sample()
    d = submitted(ann, "D", 1, 30)
    eve.send(Server.pins.pin(march(11), seen(eve, c)))
    wait_until(march(6))
    year_27 = time.days_between(march(0), date_of(27, 3, 4))
    refused: List<(Int, Text?, Text)> = [
      (4, a, "That's already on the calendar."),
      (2, b, "That piece was published in another issue."),
      (2, c, "That piece is pinned to a date. Unpin it first."),
      (2, d, "That piece isn't approved."),
      (0, a, "That day is outside the piece's window."),
      (6, a, "Choose a day before today."),
      (6, none, "Choose a day before today."),
      (7, a, "Choose a day before today."),
      (year_27, none, "The calendar only goes five years back."),
    ]

    for (day, id, why) in refused {
      expect record(eve, day, id) fails e and e.message == why
      expect eve.send(Server.corrections.preview_record(unrecorded(eve, day, id))) == :refused(why)
    }

    expect calendar(ann) == "B4 | C11 A18" and listed(ann).is_empty()
    expect new_steps(ann, a).is_empty()
  })
}

test "a record is refused if its day was corrected since the form opened, even if that was undone" {
  play(() => {
    (Sample { eve, a, c, .. }, flo) = (sample(), editor("flo"))
    wait_until(march(6))
    (same_day, other_day) = (unrecorded(flo, 2, a), unrecorded(flo, 3, none))
    late = Server.corrections.record(same_day, "It was left out.")
    record(eve, 2, c)
    expect calendar(eve) == "C2 B4 | A11 -18"
    expect flo.send(late) fails e and e.message.contains("since you opened")
    correct(eve, 2, :called_off)
    expect flo.send(late) fails e and e.message.contains("since you opened")
    flo.send(Server.corrections.record(other_day, "It was left out."))
    expect calendar(eve) == "-3 B4 | C11 A18"
  })
}
