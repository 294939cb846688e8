// Editors pin a piece to a date, and the other dates are filled around it.
import calls { Seen }
import time { Date }
import server/backend { Now, Staff, Tx, User }
import ./cards { PieceCard }
import ./dates
import ./filling
import ./piece { Version }
import ./schedule { Schedule }
import ./state { State }
import ./workflow

// A piece that could be pinned. `empties` is set if that would bring the first empty date closer.
pub data PinChoice { piece: PieceCard, empties: Date? }

export query choices(_: Staff, db: State, now: Now, date: Date) -> List<PinChoice> {
  current = Schedule(db, now)
  eligible = cards.of_all_pieces(db, current)
    .filter(card => card.stage is :scheduled | :reserve | :at_risk and card.window.includes(date))
  eligible
    .sorted_by(card => card.window.latest)
    .map(card => PinChoice { piece: card, empties: earlier_gap(current, card.id, date) })
}

fn earlier_gap(current: Schedule, id: Str, date: Date) -> Date? {
  gap = try filling.first_empty(current.if_pinned(id, date))
  if current.first_empty() is some(present) and present <= gap { none } else { gap }
}

export mutation pin(user: User, edit db: State, edit tx: Tx, date: Date, seen: Seen<Version>) {
  id = seen.value.id
  saved = workflow.begin(edit db, user, tx.now, id, :pin)
  seen.check_unchanged(saved.version(id))
  dates.check_open(db, date)
  if not saved.window.includes(date) {
    fail calls.invalid("That date is outside the piece's window.")
  }

  db.dates.put(date, :pinned(id))
}

// This names the piece, so that a screen that's out of date can't undo a newer pin.
export mutation unpin(_: Staff, edit db: State, edit tx: Tx, date: Date, id: Text) {
  schedule.catch_up(edit db, tx.now)
  if dates.coming_slot(db, date) != :pinned(id) {
    fail calls.invalid("That piece is no longer pinned to that date.")
  }

  db.dates.put(date, :open)
}
