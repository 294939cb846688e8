// These tests break each rule on purpose. The mutations never do, so nothing else would notice if a
// rule were weakened or removed.
import ./correction { Outcome }
import ./helpers { march, window }
import ./piece { Status }

fn anns_piece(status: Status, revision: Int = 1) -> Piece {
  Piece { writer_id: "ann", title: "Frogs", window: window(-10, 20), status, revision }
}

// Ann has a piece in each status, whose id is that status's name. She also has one that's
// pinned to March 11, and one that went out on February 25. March 4 is open.
fn sample_state() -> State {
  var sample = State {}
  for status in Status.all { sample.pieces.insert(status.name, anns_piece(status)) }
  for id in ["pinned", "sent"] { sample.pieces.insert(id, anns_piece(:approved)) }
  sample.dates.insert(march(-10), :missed)
  sample.dates.insert(march(-3), :sent("sent"))
  sample.dates.insert(march(4), :open)
  sample.dates.insert(march(11), :pinned("pinned"))
  sample
}

// Returns the first rule that this edit breaks on March 1, or "". Eve is the only editor.
fn broken_by(user_id: Str, make_edit: fn(edit State), before: State = sample_state()) -> Text {
  role = if user_id == "eve" { Role.editor } else { Role.writer }
  var after = copy before, tx = saved_state.fake_tx(user_id, march(1).start_of_day(), role.rank())
  make_edit(edit after)
  saved_state.run_rules(before, after, edit tx)
  if tx.broken_rule is some(rule) { "{rule.text()}" } else { "" }
}

test "only an editor sets someone else's name" {
  expect broken_by(each("ann", "eve"), db => db.names.put("ann", "Ann")) == ""
  expect broken_by("bo", db => db.names.put("ann", "Ann")).contains("someone else's name")
}

test "who is disabled is copied from the accounts" {
  expect broken_by(each("ann", "eve"), db => db.disabled.put("bo", ())).contains("the accounts")
}

test "only its writer adds, edits or deletes a piece" {
  (rule, other) = ("only its writer", each("bo", "eve"))
  expect broken_by("ann", db => db.pieces.put("draft", anns_piece(:draft, 2))) == ""
  expect broken_by(other, db => db.pieces.put("draft", anns_piece(:draft, 2))).contains(rule)
  expect broken_by(other, db => db.pieces.put("new", anns_piece(:draft))).contains(rule)
  expect broken_by(other, db => db.pieces.remove("draft")).contains(rule)

  given_away = Piece { ..anns_piece(:draft), writer_id: other }
  expect broken_by("ann", db => db.pieces.put("draft", given_away)).contains(rule)
}

test "every edit makes a new revision" {
  rule = "new revision"
  retitled = Piece { ..anns_piece(:draft), title: "Toads" }
  moved = Piece { ..anns_piece(:draft), window: window(5, 6) }
  expect broken_by("ann", db => db.pieces.put("draft", retitled)).contains(rule)
  expect broken_by("ann", db => db.pieces.put("draft", moved)).contains(rule)
  expect broken_by("ann", db => db.pieces.put("draft", anns_piece(:draft, 0))).contains(rule)
  expect broken_by("ann", db => db.texts.put("draft", Private("ann", PieceText("Croak."))))
    .contains(rule)
}

test "an approved piece is just what an editor approved" {
  rule = "what an editor approved"
  expect broken_by("eve", db => db.pieces.put("submitted", anns_piece(:approved))) == ""
  expect broken_by("ann", db => db.pieces.put(each("submitted", "new"), anns_piece(:approved)))
    .contains(rule)
  expect broken_by("eve", db => db.pieces.put("draft", anns_piece(:approved))).contains(rule)
  expect broken_by("ann", db => db.pieces.put("approved", anns_piece(:approved, 2))).contains(rule)
}

test "editors approve and return, and writers submit and take back" {
  rule = "editors approve and return"
  expect broken_by("eve", db => db.pieces.put("submitted", anns_piece(:returned))) == ""
  expect broken_by("ann", db => db.pieces.put("submitted", anns_piece(:returned))).contains(rule)
  expect broken_by("eve", db => db.pieces.put("draft", anns_piece(:submitted))).contains(rule)
  expect broken_by("bo", db => db.pieces.put("approved", anns_piece(:draft))).contains(rule)
}

test "a piece's text and notes belong to its writer" {
  (rule, owner) = ("belong to its writer", each("ann", "bo", "eve"))
  note = Event { user_id: "eve", at: Moment.epoch(), step: :returned("Shorter.") }
  reviewed = ReviewedCopy { title: "Frogs", window: window(1, 2), text: "Croak." }
  for broken in [
    broken_by("eve", db => db.events.put(("draft", "1"), Private(owner, note))),
    broken_by("eve", db => db.reviewed.put("draft", Private(owner, reviewed))),
    broken_by("ann", db => {
      db.pieces.put("draft", anns_piece(:draft, 2))
      db.texts.put("draft", Private(owner, reviewed.text))
    }),
  ] {
    expect if owner == "ann" { broken == "" } else { broken.contains(rule) }
  }
}

test "a piece's history lasts as long as the piece" {
  var before = sample_state()
  note = Event { user_id: "eve", at: Moment.epoch(), step: :returned("Shorter.") }
  before.events.insert(("returned", "1"), Private("ann", note))
  for id in ["returned", "draft"] {
    broken = broken_by("ann", db => {
      db.pieces.remove(id)
      db.events.remove(("returned", "1"))
    }, before: before)

    expect if id == "returned" { broken == "" } else { broken.contains("history lasts") }
  }
}

test "a deleted piece leaves no text behind" {
  reviewed = ReviewedCopy { title: "Frogs", window: window(1, 2), text: "Croak." }
  var with_text = sample_state(), with_copy = sample_state()
  with_text.texts.insert("draft", Private("ann", reviewed.text))
  with_copy.reviewed.insert("draft", Private("ann", reviewed))
  for before in [with_text, with_copy] {
    expect broken_by("ann", db => db.pieces.remove("draft"), before: before)
      .contains("no text behind")
  }
}

test "only an editor changes the calendar" {
  expect broken_by("ann", db => { db.zone_name = "Asia/Tokyo" }).contains("changes the calendar")
  expect broken_by("eve", db => db.dates.put(march(5), :open)) == ""
  expect broken_by("ann", db => db.dates.put(march(5), :open)).contains("changes the calendar")
}

test "what went out never changes without a correction" {
  date = march(each(-10, -3))
  expect broken_by("eve", db => db.dates.put(date, :sent("approved"))).contains("what went out")
  expect broken_by("eve", db => db.dates.remove(date)).contains("what went out")
}

test "a pinned or published piece never changes" {
  (rule, id) = ("pinned or published", each("pinned", "sent"))
  expect broken_by("ann", db => db.pieces.put(id, anns_piece(:submitted, 2))).contains(rule)
  expect broken_by("ann", db => db.pieces.remove(id)).contains(rule)
  expect broken_by("eve", db => db.pieces.put(id, anns_piece(:returned))).contains(rule)
}

test "a date only holds an approved piece whose window includes it" {
  rule = "only holds an approved piece"
  expect broken_by("eve", db => db.dates.put(march(20), :pinned("approved"))) == ""
  expect broken_by("eve", db => db.dates.put(march(21), :pinned("approved"))).contains(rule)
  expect broken_by("eve", db => db.dates.put(march(4), :pinned(each("submitted", "gone"))))
    .contains(rule)
}

test "the store refuses a second date for a piece that's pinned or sent" {
  id = each("pinned", "sent", "approved")
  expect sample_state().dates.has_conflict(march(4), :pinned(id)) == (id != "approved")
}

// February 28 was showing the piece "approved", and hasn't been saved as sent yet.
fn behind() -> State {
  var sample = sample_state()
  sample.dates.insert(march(0), :open)
  sample
}

test "past dates are closed before the plan changes" {
  expect broken_by("ann", db => db.pieces.remove("approved"), before: behind())
    .contains("past dates")
  expect broken_by("eve", db => { db.zone_name = "America/Lima" }, before: behind())
    .contains("past dates")
  expect broken_by("eve", db => db.dates.put(march(0), :open)).contains("past dates")
  expect broken_by("ann", db => db.dates.put(march(0), :unconfirmed("approved")), before: behind())
    == ""
  expect broken_by("ann", db => db.dates.put(march(4), :sent("approved")))
    .contains("changes the calendar")
}

test "only an editor confirms an issue, with the piece that it had, and that's never undone" {
  var before = behind()
  if each(true, false) { before.dates.put(march(0), :unconfirmed("approved")) }
  expect broken_by("eve", db => db.dates.put(march(0), :sent("approved")), before: before) == ""
  expect broken_by("ann", db => db.dates.put(march(0), :sent("approved")), before: before)
    .contains("changes the calendar")

  before.dates.put(march(0), :unconfirmed("approved"))
  before.pieces.insert("spare", anns_piece(:approved))
  for (day, slot) in [(0, Slot.sent("spare")), (0, Slot.missed), (-3, Slot.unconfirmed("sent"))] {
    expect broken_by("eve", db => db.dates.put(march(day), slot), before: before)
      .contains("what went out")
  }
}

test "a date that has passed isn't removed" {
  expect broken_by("eve", db => db.dates.remove(march(4))) == ""
  expect broken_by("eve", db => db.dates.remove(march(0)), before: behind())
    .contains("isn't removed")
}

test "a date isn't closed before its time" {
  rule = "before its time"
  expect broken_by("eve", db => db.dates.put(march(4), :sent("approved"))).contains(rule)
  expect broken_by("eve", db => db.dates.put(march(11), :sent("pinned"))).contains(rule)

  var due_today = sample_state()
  due_today.dates.insert(march(1), :open)
  expect broken_by("eve", db => db.dates.put(march(1), :sent("approved")), before: due_today) == ""
  expect broken_by("eve", db => db.dates.put(march(1), :unconfirmed("approved")), before: due_today)
    .contains(rule)
  due_today.pieces.remove("approved")
  expect broken_by("eve", db => db.dates.put(march(each(1, 4)), :missed), before: due_today)
    .contains(rule)
}

test "no change puts a coming date in the past" {
  var in_lima = behind()
  in_lima.zone_name = "America/Lima"  // where it's still February 28
  expect broken_by("eve", db => { db.zone_name = "America/Denver" }, before: in_lima) == ""
  expect broken_by("eve", db => { db.zone_name = "UTC" }, before: in_lima).contains("in the past")
  in_lima.dates.remove(march(0))
  expect broken_by("eve", db => { db.zone_name = "UTC" }, before: in_lima) == ""
}

test "a date is closed with the piece that it was showing" {
  var before = behind()
  before.pieces.insert("spare", anns_piece(:approved))
  expect broken_by("eve", db => db.dates.put(march(0), :sent("approved")), before: before) == ""
  for (day, slot) in [(0, Slot.missed), (0, Slot.sent("spare")), (-1, Slot.missed)] {
    expect broken_by("eve", db => db.dates.put(march(day), slot), before: before)
      .contains("was showing")
  }

  for id in ["approved", "spare"] { before.pieces.remove(id) }
  expect broken_by("ann", db => db.dates.put(march(0), :missed), before: before) == ""
}

test "a pin lasts until its piece is sent or an editor unpins it" {
  expect broken_by("eve", db => db.dates.put(march(11), :open)) == ""
  expect broken_by("eve", db => db.dates.remove(march(11))).contains("a pin lasts")
  for slot in [Slot.pinned("approved"), Slot.sent("approved"), Slot.missed] {
    expect broken_by("eve", db => db.dates.put(march(11), slot)).contains("a pin lasts")
  }
}

test "a pin only leaves its date with its issue, for a free day in its window" {
  for (day, slot, rule) in [
    (12, Slot.pinned("pinned"), ""),
    (12, Slot.open, "a pin lasts"),
    (12, Slot.pinned("approved"), "a pin lasts"),
    (4, Slot.pinned("pinned"), "a pin lasts"),
    (21, Slot.pinned("pinned"), "whose window includes it"),
  ] {
    broken = broken_by("eve", db => {
      db.dates.remove(march(11))
      db.dates.put(march(day), slot)
    })

    expect if rule == "" { broken == "" } else { broken.contains(rule) }
  }
}

test "today's piece doesn't change until an editor returns it" {
  (rule, writer_id) = ("today's piece", each("ann", "eve"))
  todays = Piece { ..anns_piece(:approved), writer_id }
  var before = sample_state()
  before.dates.insert(march(1), :open)
  for id in ["approved", "spare"] { before.pieces.put(id, todays) }
  for changed in [
    Piece { ..todays, status: :submitted, revision: 2 },
    Piece { ..todays, status: :draft },
  ] {
    expect broken_by(writer_id, db => db.pieces.put("approved", changed), before: before)
      .contains(rule)
    expect broken_by(writer_id, db => db.pieces.put("spare", changed), before: before) == ""
  }

  expect broken_by(writer_id, db => db.pieces.remove("approved"), before: before).contains(rule)
  returned = Piece { ..todays, status: :returned }
  expect broken_by("eve", db => db.pieces.put("approved", returned), before: before) == ""

  before.zone_name = "America/Lima"  // where it's still February 28
  expect broken_by(writer_id, db => db.pieces.remove("approved"), before: before) == ""
}

// Eve says that February 25 was called off.
fn calling_off() -> Correction {
  Correction {
    user_id: "eve",
    at: march(1).start_of_day(),
    date: march(-3),
    piece_id: "sent",
    outcome: :called_off,
    reason: "Snow.",
  }
}

// Takes that day's issue off the calendar, and lists `made` as the reason.
fn call_off(edit db: State, day: Int, made: Correction = calling_off()) {
  db.dates.remove(march(day))
  db.corrections.put(db.corrections.size(), made)
}

test "a correction changes just the issue that it names" {
  expect broken_by("eve", db => call_off(edit db, -3)) == ""
  expect broken_by("eve", db => {
    call_off(edit db, -3)
    db.dates.remove(march(-10))
  }).contains("what went out")
}

test "corrections are only added, one at a time" {
  var before = sample_state()
  before.corrections.insert(0, calling_off())
  for broken in [
    broken_by("eve", db => db.corrections.remove(0), before: before),
    broken_by(
      "eve",
      db => db.corrections.put(0, Correction { ..calling_off(), reason: "Rain." }),
      before: before,
    ),
    broken_by("eve", db => db.corrections.put(2, calling_off()), before: before),
  ] {
    expect broken.contains("only added")
  }

  // An old correction excuses nothing.
  expect broken_by("eve", db => db.dates.remove(march(-3)), before: before)
    .contains("what went out")
}

test "a correction is an editor's, of a past issue, and says just what it changed" {
  (rule, made) = ("says just what it changed", calling_off())
  for (day, untrue) in [
    (-3, Correction { ..made, user_id: "ann" }),
    (-3, Correction { ..made, at: Moment.epoch() }),
    (-3, Correction { ..made, piece_id: none }),
    (-3, Correction { ..made, outcome: :went_out(march(-2), "sent") }),
    (-3, Correction { ..made, outcome: :went_empty(march(-10)) }),
    (-3, Correction { ..made, outcome: :still_to_go(march(4)) }),
    (4, made),
    (11, Correction { ..made, date: march(11), piece_id: "pinned" }),
  ] {
    expect broken_by("eve", db => call_off(edit db, day, made: untrue)).contains(rule)
  }

  by_ann = Correction { ..made, user_id: "ann" }
  expect broken_by("ann", db => call_off(edit db, -3, made: by_ann))
    .contains("changes the calendar")
}

test "a correction of no issue records one that went out, on a free day before today" {
  cases: List<(Int, Text?, Outcome, Slot, Bool)> = [
    (-1, none, :went_out(march(-1), "approved"), :sent("approved"), true),
    (-1, none, :went_empty(march(-1)), :missed, true),
    (-1, none, :went_empty(march(-1)), :sent("approved"), false),
    (-1, "sent", :went_empty(march(-1)), :missed, false),
    (1, none, :went_out(march(1), "approved"), :sent("approved"), false),
    (-10, none, :went_empty(march(-10)), :missed, false),
    (5, none, :still_to_go(march(5)), :open, false),
  ]

  for (day, had, outcome, slot, is_true) in cases {
    broken = broken_by("eve", db => {
      db.dates.put(march(day), slot)
      db.corrections.put(0, Correction { ..calling_off(), date: none, piece_id: had, outcome })
    })

    expect if is_true { broken == "" } else { broken.contains("says just what it changed") }
  }
}

test "a new date is within five years of today" {
  for (day, is_near) in [(-1826, false), (-1825, true), (1828, true), (1829, false)] {
    made = Correction {
      ..calling_off(),
      outcome: if day < 0 { :went_empty(march(day)) } else { :still_to_go(march(day)) },
    }

    broken = broken_by("eve", db => {
      call_off(edit db, -3, made: made)
      db.dates.put(march(day), if day < 0 { :missed } else { :open })
    })

    expect if is_near { broken == "" } else { broken.contains("within five years") }
  }
}
