// What writers do to their own pieces.
import calls { Edit, Seen }
import time { Date }
import server/backend { Tx, User }
import server/private_rows { Private }
import ./access
import ./history
import ./piece { Content, Piece, Version }
import ./schedule
import ./state { State }
import ./workflow

// What the form for editing a piece begins from.
export query content(user: User, db: State, id: Text) -> Content {
  _ = access.piece_for(db, user, id, :revise)
  access.content(db, user, id) else fail calls.not_found()
}

// Returns the new draft's id.
export mutation add(user: User, edit db: State, edit tx: Tx, entered: Content) -> Text {
  today = schedule.catch_up(edit db, tx.now)
  check_window(entered, today)
  id = tx.new_id()
  db.pieces.insert(id, Piece { writer_id: user.id, title: entered.title, window: entered.window })
  db.texts.insert(id, Private(user.id, entered.text))
  history.record(edit db, edit tx, id, :started)
  id
}

export mutation revise(
  user: User,
  edit db: State,
  edit tx: Tx,
  id: Text,
  change: Edit<Content>,
) -> Content {
  saved = workflow.begin(edit db, user, tx.now, id, :revise)
  current = access.content(db, user, id) else fail calls.not_found()
  entered = change.over(current)

  // Saving the form as it was mustn't cost the piece its approval.
  if entered == current { return entered }

  check_window(entered, db.today(tx.now))
  if saved.status is :submitted | :approved {
    if entered.text.is_blank() { fail calls.invalid(workflow.needs_text) }
    history.record(edit db, edit tx, id, :revised)
  }

  db.pieces.put(id, saved.revised(entered))
  db.texts.put(id, Private(user.id, entered.text))
  entered
}

export mutation submit(user: User, edit db: State, edit tx: Tx, seen: Seen<Version>) {
  id = seen.value.id
  saved = workflow.begin(edit db, user, tx.now, id, :submit)
  seen.check_unchanged(saved.version(id))
  db.pieces.put(id, Piece { ..saved, status: :submitted })
  history.record(edit db, edit tx, id, :submitted)
}

// Makes a submitted or approved piece a draft again.
export mutation take_back(user: User, edit db: State, edit tx: Tx, seen: Seen<Version>) {
  id = seen.value.id
  saved = workflow.begin(edit db, user, tx.now, id, :take_back)
  seen.check_unchanged(saved.version(id))
  db.pieces.put(id, Piece { ..saved, status: :draft })
  history.record(edit db, edit tx, id, :taken_back)
}

export mutation delete(user: User, edit db: State, edit tx: Tx, seen: Seen<Version>) {
  id = seen.value.id
  saved = workflow.begin(edit db, user, tx.now, id, :delete)
  seen.check_unchanged(saved.version(id))
  db.pieces.remove(id)
  db.texts.remove(id)
  db.reviewed.remove(id)
  history.forget(edit db, id)
}

fn check_window(entered: Content, today: Date) {
  if entered.window.has_passed(today) {
    fail calls.invalid("The latest date has already passed.", field: "window.latest")
  }
}
