// What has happened to each piece, with the editors' notes. It's as private as the piece's text.
import time { Date }
import server/backend { Tx, User }
import server/private_rows { Private }
import ./access
import ./state { State }

pub type Note = Text
  where not it.is_blank() and it.char_count() <= 2_000,
    "Say what to change, in up to 2,000 characters."

pub type Step =
  | started
  | revised
  | submitted
  | taken_back
  | approved
  | returned(note: Note)
  | went_out(day: Date)  // A correction said so.
  | did_not_go_out(day: Date)

pub data Event { user_id: Text, at: Moment, step: Step }

pub fn record(edit db: State, edit tx: Tx, piece_id: Str, step: Step) {
  saved = db.pieces.get(piece_id) else panic("a piece is saved before its history")
  event = Event { user_id: tx.user_id, at: tx.now, step }
  db.events.insert((piece_id, tx.new_id()), Private(saved.writer_id, event))
}

// The piece's id, and then the event's.
pub type EventKey = (Text, Text)

// The events of a piece that `user` may read, with the oldest first.
pub fn readable(db: State, user: User, piece_id: Str) -> List<Event> {
  db.events.keys_in(:under(piece_id)).filter_map(key => read(db, user, key))
}

pub fn read(db: State, user: User, key: EventKey) -> Event? {
  stored = try db.events.get(key)
  access.unseal(user, stored)
}

pub fn forget(edit db: State, piece_id: Str) {
  claim identical(db, State { ..old db, events: db.events })
  claim every key: EventKey {
    if key.0 == piece_id {
      db.events.row(key) is none
    } else {
      identical(db.events.row(key), (old db).events.row(key))
    }
  }

  keys = db.events.keys_in(:under(piece_id))
  prove every key in keys { key.0 == piece_id }
  for key in keys { db.events.remove(key) }
}
