// What editors decide about a piece.
import calls { Seen }
import server/backend { Tx, User }
import server/private_rows { Private }
import ./access
import ./history { Note }
import ./piece { Content, Piece, ReviewedCopy, Version }
import ./state { State }
import ./todays_piece
import ./workflow

const changed_since_opened =
  "The writer has changed this piece since you opened it. Read the changes first."

export mutation approve(
  user: User,
  edit db: State,
  edit tx: Tx,
  opened: Seen<Version>,
  warned: Text? = none,
) {
  // The revision that's approved is the one that the editor opened.
  claim if succeeds {
    db.pieces.row(opened.value.id) is some(approved)
      and approved.status is :approved
      and approved.revision == opened.value.revision
  }

  claim if succeeds {
    todays_piece.is_kept_or_warned(old db, db, (old tx).now, warned)
  }

  id = opened.value.id
  saved = workflow.begin(edit db, user, tx.now, id, :approve)
  check_as_opened(saved, opened)
  todays = todays_piece.of(db, tx.now)
  db.pieces.put(id, Piece { ..saved, status: :approved })
  todays_piece.check_warned(db, tx.now, todays, warned)
  keep_reviewed_copy(edit db, user, id, saved)
  history.record(edit db, edit tx, id, :approved)
}

// An approved piece can be returned too, which takes it off the calendar.
export mutation send_back(
  user: User,
  edit db: State,
  edit tx: Tx,
  opened: Seen<Version>,
  note: Note,
  warned: Text? = none,
) {
  claim if succeeds {
    todays_piece.is_kept_or_warned(old db, db, (old tx).now, warned)
  }

  id = opened.value.id
  saved = workflow.begin(edit db, user, tx.now, id, :send_back)
  check_as_opened(saved, opened)
  todays = todays_piece.of(db, tx.now)
  db.pieces.put(id, Piece { ..saved, status: :returned })
  todays_piece.check_warned(db, tx.now, todays, warned)
  keep_reviewed_copy(edit db, user, id, saved)
  history.record(edit db, edit tx, id, :returned(note))
}

fn check_as_opened(saved: Piece, opened: Seen<Version>) {
  if saved.revision != opened.value.revision { fail calls.invalid(changed_since_opened) }
  opened.check_unchanged(saved.version(opened.value.id))
}

fn keep_reviewed_copy(edit db: State, user: User, id: Str, saved: Piece) {
  Content { title, window, text } = access.content(db, user, id) else fail calls.not_found()
  db.reviewed.put(id, Private(saved.writer_id, ReviewedCopy { title, window, text }))
}
