// Editors put the record of a past issue right, and everyone can read what they changed.
import calls
import time { Date }
import server/backend { Now, Staff, Tx, User }
import ./access
import ./account
import ./cards { PieceCard }
import ./correction { Correction, Outcome, Reason }
import ./days { Opened }
import ./history
import ./preview { Trial }
import ./promises
import ./schedule { Schedule }
import ./state { State }

// A piece that a correction names. It has no title once it has been deleted.
pub data Mention { id: Text, title: Text? }

// `date` and `had` are what the record said before, and `has` is the piece in the outcome.
pub data CorrectionLine {
  key number: Int,
  who: Text,
  at: Moment,
  date: Date?,
  had: Mention?,
  outcome: Outcome,
  has: Mention?,
  reason: Text,
}

// The newest is first.
export query list(_: User, db: State) -> List<CorrectionLine> {
  spec saved = db.corrections.entries().reversed()
  claim succeeds and result.size == saved.size
  claim if succeeds {
    every i, line in result { line.number == saved[i].0 and tells(db, line, saved[i].1) }
  }

  db.corrections.all().to_list().reversed().map(((number, made)) => CorrectionLine {
    number,
    who: account.name_of(db, made.user_id),
    at: made.at,
    date: made.date,
    had: made.piece_id.map(id => mention(db, id)),
    outcome: made.outcome,
    has: made.outcome.piece_id().map(id => mention(db, id)),
    reason: made.reason,
  })
}

spec fn tells(db: State, line: CorrectionLine, made: Correction) -> Bool {
  (line.at, line.date, line.had?.id) == (made.at, made.date, made.piece_id)
    and line.outcome == made.outcome
    and line.reason == made.reason
    and line.who == account.name_of(db, made.user_id)
}

fn mention(db: State, id: Str) -> Mention { Mention { id, title: db.pieces.get(id)?.title } }

// The pieces with which the issue of `date`, or one that isn't on the calendar, could have gone out
// on `day`.
export query choices(_: Staff, db: State, now: Now, date: Date?, day: Date) -> List<PieceCard> {
  cards.of_all_pieces(db, Schedule(db, now))
    .filter(card => card.version.status is :approved and card.window.includes(day))
    .filter(card => card.stage is not :pinned | :published or card.date == date)
    .sorted_by(card => card.window.latest)
}

export query preview_save(
  _: Staff,
  db: State,
  now: Now,
  opened: Opened,
  outcome: Outcome,
) -> Trial {
  preview.try_out(db, now, opened.date, (edit after) => {
    _ = correct_issue(edit after, now, opened, outcome)
  })
}

export mutation save(
  _: Staff,
  edit db: State,
  edit tx: Tx,
  opened: Opened,
  outcome: Outcome,
  reason: Reason,
) {
  claim promises.leaves_pieces_alone(old db, db)

  had = correct_issue(edit db, tx.now, opened, outcome)
  add_to_list(edit db, edit tx, opened.date, had, outcome, reason)
}

// An issue that isn't on the calendar. It has no piece if it went empty.
//
// Its form opens before a day is chosen, so it has no revision to send, as an `Opened` does. It
// sends how many corrections were listed then, and is refused if a later one names its day.
pub data Unrecorded { day: Date, piece_id: Text?, corrections_seen: Int }

fn Unrecorded.outcome(self) -> Outcome {
  if @piece_id is some(id) { :went_out(@day, id) } else { :went_empty(@day) }
}

export query preview_record(_: Staff, db: State, now: Now, issue: Unrecorded) -> Trial {
  preview.try_out(db, now, issue.day, (edit after) => record_issue(edit after, now, issue))
}

export mutation record(_: Staff, edit db: State, edit tx: Tx, issue: Unrecorded, reason: Reason) {
  claim promises.leaves_pieces_alone(old db, db)

  record_issue(edit db, tx.now, issue)
  add_to_list(edit db, edit tx, none, none, issue.outcome(), reason)
}

// Lists a correction, and adds it to its pieces' histories.
fn add_to_list(
  edit db: State,
  edit tx: Tx,
  date: Date?,
  had: Text?,
  outcome: Outcome,
  reason: Reason,
) {
  db.corrections.insert(db.corrections.size(), Correction {
    user_id: tx.user_id,
    at: tx.now,
    date,
    piece_id: had,
    outcome,
    reason,
  })

  if date is some(day) and had is some(id) and outcome.piece_id() != id {
    history.record(edit db, edit tx, id, :did_not_go_out(day))
  }

  if outcome is :went_out(day, id) { history.record(edit db, edit tx, id, :went_out(day)) }
}

// Returns the piece that the issue had. The other past dates are closed first, so that piece can't
// drop into one of them.
fn correct_issue(edit db: State, now: Moment, opened: Opened, outcome: Outcome) -> Text? {
  today = schedule.catch_up(edit db, now)
  days.check_as_opened(db, opened)
  was = days.saved_slot(db, opened.date)
  if not was.is_closed() { fail calls.invalid("That issue hasn't gone out yet.") }
  if outcome is :went_out(_, _) | :went_empty(_)
      and outcome.day() == opened.date
      and outcome.piece_id() == was.piece_id() {
    fail calls.invalid("That's what the record already says.")
  }

  // The issue is taken off first, which frees its own day and its own piece.
  db.dates.remove(opened.date)
  db.count_revision(opened.date)
  put_on_calendar(edit db, today, opened.date, outcome)
  was.piece_id()
}

fn record_issue(edit db: State, now: Moment, issue: Unrecorded) {
  (today, day) = (schedule.catch_up(edit db, now), issue.day)
  unseen = db.corrections.all().from(issue.corrections_seen).values()
  if unseen.any(made => made.date == day or made.outcome.day() == day) {
    fail calls.invalid(
      "That day has been corrected since you opened this form. Close it, and look again."
    )
  }

  if day >= today {
    fail calls.invalid("Choose a day before today.", field: "day")
  }

  put_on_calendar(edit db, today, none, issue.outcome())
}

// Gives an issue that's off the calendar the day and the piece in `outcome`, if that could be true.
// `own_day` is the one that it had, if any.
fn put_on_calendar(edit db: State, today: Date, own_day: Date?, outcome: Outcome) {
  if outcome.day() is some(day) {
    days.check_free(db, day)
    if day != own_day { days.check_recent(day, today) }
    db.count_revision(day)
  }

  match outcome {
    :went_out(day, id) => {
      // Its own day may be in the future, after a move to a zone that's farther west.
      if day > today and day != own_day { fail not_yet() }
      check_could_have_run(db, id, day)
      db.dates.insert(day, :sent(id))
    }
    :went_empty(day) => {
      if day > today { fail not_yet() }
      if day == today {
        fail calls.invalid("Today can't be recorded as empty until it's over.")
      }

      db.dates.insert(day, :missed)
    }
    :still_to_go(day) => {
      days.check_coming(day, today)
      db.dates.insert(day, :open)
    }
    :called_off => {}
  }
}

fn not_yet() -> calls.CallError { calls.invalid("That day hasn't come yet.", field: "day") }

// A piece that's only planned for a coming date is free, and so is one that has expired.
fn check_could_have_run(db: State, id: Str, day: Date) {
  saved = access.any_piece(db, id)
  match db.slot_holding(id) {
    some(:pinned(_)) => fail calls.invalid("That piece is pinned to a date. Unpin it first.")
    some(_) => fail calls.invalid("That piece was published in another issue.")
    none => {}
  }

  if saved.status is not :approved { fail calls.invalid("That piece isn't approved.") }
  if not saved.window.includes(day) {
    fail calls.invalid("That day is outside the piece's window.")
  }
}
