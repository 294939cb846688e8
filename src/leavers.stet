// The pieces of a writer who has left, which means that their account is disabled.
import ./piece { Piece }
import ./state { State }

pub fn has_writer_left(db: State, saved: Piece) -> Bool { db.disabled.has(saved.writer_id) }

// Whether its writer has left, and only they could go on with it. An editor can still decide on a
// piece that's submitted or approved.
pub fn is_unfinishable(db: State, saved: Piece) -> Bool {
  saved.status is :draft | :returned and has_writer_left(db, saved)
}

pub fn unfinishable_ids(db: State) -> Set<Text> {
  claim every id: Text {
    result.has(id) == (db.pieces.row(id) is some(saved) and is_unfinishable(db, saved))
  }

  Set.of(db.pieces.all().keys().filter(id => {
    db.pieces.get(id) is some(saved) and is_unfinishable(db, saved)
  }))
}
