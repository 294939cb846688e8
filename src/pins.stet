// Editors pin a piece to a date, and the other dates are filled around it.
import calls { Seen }
import time { Date }
import server/backend { Staff, Tx, User }
import ./dates
import ./piece { Version }
import ./schedule
import ./state { State }
import ./workflow

export mutation pin(user: User, edit db: State, edit tx: Tx, date: Date, seen: Seen<Version>) {
  id = seen.value.id
  saved = workflow.begin(edit db, user, tx.now, id, :pin)
  seen.check_unchanged(saved.version(id))
  dates.check_open(db, date)
  if not saved.window.includes(date) {
    fail calls.invalid("That date is outside the piece's window.")
  }

  db.dates.put(date, :pinned(id))
}

// This names the piece, so that a screen that's out of date can't undo a newer pin.
export mutation unpin(_: Staff, edit db: State, edit tx: Tx, date: Date, id: Text) {
  schedule.catch_up(edit db, tx.now)
  if dates.coming_slot(db, date) != :pinned(id) {
    fail calls.invalid("That piece is no longer pinned to that date.")
  }

  db.dates.put(date, :open)
}
