// Editors pin a piece to a date, and the other dates are filled around it.
import calls { Seen }
import time { Date }
import server/backend { Now, Staff, Tx, User }
import ./cards { PieceCard }
import ./days
import ./piece { Version }
import ./schedule { Schedule }
import ./state { State }
import ./todays_piece
import ./workflow

// A piece that could be pinned. `empties` is set if that would bring the first empty date closer.
pub data PinChoice { piece: PieceCard, empties: Date? }

export query choices(_: Staff, db: State, now: Now, date: Date) -> List<PinChoice> {
  current = Schedule(db, now)
  eligible = cards.of_all_pieces(db, current)
    .filter(card => card.stage is :scheduled | :reserve | :at_risk and card.window.includes(date))
  (emptied, gap) = (current.emptied_by_pin(date), current.first_empty())
  eligible
    .sorted_by(card => card.window.latest)
    .map(card => PinChoice { piece: card, empties: earlier_gap(emptied.get(card.id), gap) })
}

fn earlier_gap(emptied: Date?, present_gap: Date?) -> Date? {
  gap = try emptied
  if present_gap is some(present) and present <= gap { none } else { gap }
}

export mutation pin(
  user: User,
  edit db: State,
  edit tx: Tx,
  date: Date,
  seen: Seen<Version>,
  warned: Text? = none,
) {
  claim if succeeds {
    todays_piece.is_kept_or_warned(old db, db, (old tx).now, warned)
  }

  id = seen.value.id
  saved = workflow.begin(edit db, user, tx.now, id, :pin)
  seen.check_unchanged(saved.version(id))
  days.check_open(db, date)
  if not saved.window.includes(date) {
    fail calls.invalid("That date is outside the piece's window.")
  }

  todays = todays_piece.of(db, tx.now)
  db.dates.put(date, :pinned(id))
  todays_piece.check_warned(db, tx.now, todays, warned)
  db.count_revision(date)
}

// This names the piece, so that a screen that's out of date can't undo a newer pin.
export mutation unpin(
  _: Staff,
  edit db: State,
  edit tx: Tx,
  date: Date,
  id: Text,
  warned: Text? = none,
) {
  claim if succeeds {
    todays_piece.is_kept_or_warned(old db, db, (old tx).now, warned)
  }

  schedule.catch_up(edit db, tx.now)
  if days.coming_slot(db, date) != :pinned(id) {
    fail calls.invalid("That piece is no longer pinned to that date.")
  }

  todays = todays_piece.of(db, tx.now)
  db.dates.put(date, :open)
  todays_piece.check_warned(db, tx.now, todays, warned)
  db.count_revision(date)
}
