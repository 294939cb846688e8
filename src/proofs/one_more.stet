// Proves what one more approved piece does to the calendar, and so that the forecast names the
// right drafts without filling the calendar again for each.
import time { Date }
import server/backend { Now, User }
import ../filling { Issue }
import ../forecast
import ../piece { Piece }
import ../promises { Pieces, is_empty, is_filled, is_free, reaches_gap }
import ../schedule { Schedule }
import ../state { State }
import ./closing

// A piece is listed as able to fill the first empty date just if approving it would, and it's
// either submitted or its writer isn't disabled. No approval brings that date closer. Nothing calls
// this, but `stet prove` proves it.
pub fn could_fill_is_right(user: User, edit db: State, now: Now, id: Text) -> Bool {
  claim if succeeds { result }

  saved = db.pieces.get(id) else return true
  before = forecast.get(user, db, now)
  is_listed = before.could_fill.any(card => card.id == id)
  if saved.status is :approved { return not is_listed }

  (_was, _now) = approve(edit db, now, id, saved)
  after = forecast.get(user, db, now)
  proof approval_moves_gap(
    (old db).pieces,
    _was.issues,
    before.first_empty,
    id,
    db.pieces,
    _now.issues,
    after.first_empty,
  )

  if after.first_empty == before.first_empty { return not is_listed }
  if is_listed != (saved.status is :submitted or not db.disabled.has(saved.writer_id)) {
    return false
  }

  gap = before.first_empty else return false
  next_gap = after.first_empty else return true
  next_gap > gap
}

// Does what an approval does to the dates and the pieces, even for a piece that hasn't been
// submitted. Returns the schedule before and after.
fn approve(edit db: State, now: Moment, id: Str, saved: Piece) -> (Schedule, Schedule) {
  claim db.pieces.row(id) == Piece { ..saved, status: :approved }
  claim db.pieces.differs_only_at((old db).pieces, id)
  claim identical(result, (Schedule(old db, now), Schedule(db, now)))
  claim promises.have_same_slots(result.0.issues, result.1.issues)

  before = Schedule(db, now)
  schedule.catch_up(edit db, now)
  _caught_up = schedule.plan(db)
  prove promises.have_same_slots(before.issues, _caught_up)

  db.pieces.put(id, Piece { ..saved, status: :approved })
  after = Schedule(db, now)
  prove after.today == before.today
  prove promises.have_same_slots(_caught_up, after.planned)
  (before, after)
}

proof fn approval_moves_gap(
  pieces: Pieces,
  was: [Issue],
  gap: Date?,
  id: Text,
  more: Pieces,
  now: [Issue],
  next_gap: Date?,
) {
  require pieces.row(id) is some(saved)
    and saved.status is not :approved
    and more.row(id) == Piece { ..saved, status: :approved }
  require every other: Text { other == id or more.row(other) == pieces.row(other) }
  require are_comparable(pieces, was, more, now)
  require promises.is_first_empty(was, gap), promises.is_first_empty(now, next_gap)
  claim if next_gap is some(next) { gap is some(date) and date <= next }
  claim (next_gap != gap) == (promises.is_unused(was, id) and reaches_gap(pieces, was, id, 0))

  if promises.is_unused(was, id) {
    gap_at = was.find_where(issue => is_empty(issue)) else was.size
    spare_moves_on(pieces, was, more, now, id, 0, gap_at)
  } else {
    prove every at in 0..was.size { not is_free(was, id, at) }
    prove is_filled(more, was)
    closing.rules_allow_one_plan(more, was, now, was.size)
  }
}

// The two calendars have the same dates and pins, and their pieces have the same windows.
spec fn are_comparable(pieces: Pieces, was: [Issue], more: Pieces, now: [Issue]) -> Bool {
  is_filled(pieces, was)
    and is_filled(more, now)
    and promises.is_in_order(was)
    and promises.have_same_slots(was, now)
    and (every id: Text { more.row(id)?.window == pieces.row(id)?.window })
}

// Whether a piece is still to be had when the issue at position `at` is filled.
spec fn is_left(pieces: Pieces, issues: [Issue], id: Str, at: Int) -> Bool {
  pieces.row(id)?.status == :approved and is_free(issues, id, at)
}

// Until the gap, the new calendar has just one more piece left than the old. If that spare takes a
// date, the piece that had the date becomes the spare.
proof fn spare_moves_on(
  pieces: Pieces,
  was: [Issue],
  more: Pieces,
  now: [Issue],
  spare: Text,
  at: Int,
  gap_at: Int,
) {
  require are_comparable(pieces, was, more, now), 0 <= at <= gap_at <= was.size
  require every i in at..gap_at { not is_empty(was[i]) }
  require gap_at == was.size or is_empty(was[gap_at])
  require not is_left(pieces, was, spare, at)
  require every id: Text {
    is_left(more, now, id, at) == (id == spare or is_left(pieces, was, id, at))
  }

  decreases gap_at - at
  claim every i in at..gap_at { not is_empty(now[i]) }
  claim reaches_gap(pieces, was, spare, at) == (gap_at < was.size and not is_empty(now[gap_at]))

  prove is_left(more, now, spare, at)

  if at == gap_at { return }
  if was[at].slot is :open and was[at].piece_id is some(had) {
    prove is_left(more, now, had, at)
    prove now[at].piece_id == had or now[at].piece_id == spare
    if now[at].piece_id == spare {
      longer_window_reaches_too(pieces, was, spare, had, at + 1)
      spare_moves_on(pieces, was, more, now, had, at + 1, gap_at)
      return
    }

    if promises.fits(pieces, spare, was[at].date) {
      longer_window_reaches_too(pieces, was, had, spare, at + 1)
    }
  }

  spare_moves_on(pieces, was, more, now, spare, at + 1, gap_at)
}

proof fn longer_window_reaches_too(
  pieces: Pieces,
  issues: [Issue],
  id: Text,
  longer_id: Text,
  at: Int,
) {
  require 0 <= at <= issues.size
  require every i in at..issues.size {
    if promises.fits(pieces, id, issues[i].date) {
      promises.fits(pieces, longer_id, issues[i].date)
    }
  }

  decreases issues.size - at
  claim if reaches_gap(pieces, issues, id, at) { reaches_gap(pieces, issues, longer_id, at) }

  if at < issues.size {
    longer_window_reaches_too(pieces, issues, id, longer_id, at + 1)
  }
}
