// Who may see and do what. Queries and mutations get their pieces from these functions, and don't
// test the user themselves. An export that takes `Staff` is for editors and admins alone.
import calls
import server/backend { User }
import server/private_rows { Private }
import ./piece { Content, Piece }
import ./roles { Role }
import ./state { State }
import ./workflow { Action }

pub fn is_editor(user: User) -> Bool { user.role >= Role.editor.rank() }

pub fn is_writer(user: User, saved: Piece) -> Bool { saved.writer_id == user.id }

// Returns why this isn't the person to do `action`, or none if they are.
pub fn refusal(user: User, saved: Piece, action: Action) -> Str? {
  who_may(action, is_writer: is_writer(user, saved), is_editor: is_editor(user))
}

table who_may(action: Action, is_writer: Bool, is_editor: Bool) -> Str? {
  :approve or :send_back or :pin | _     | true  => none
  :approve or :send_back or :pin | _     | false => "Only an editor can do that."
  _                              | true  | _     => none
  _                              | false | _     => "Only the piece's writer can do that."
}

// Everyone may see this part of every piece.
pub fn any_piece(db: State, id: Str) -> Piece {
  db.pieces.get(id) else fail calls.not_found("That piece isn't here. It may have been deleted.")
}

// Returns the piece if `user` is the person to do `action` to it.
pub fn piece_for(db: State, user: User, id: Str, action: Action) -> Piece {
  saved = any_piece(db, id)
  if refusal(user, saved, action) is some(reason) { fail calls.forbidden(reason) }
  saved
}

// Returns none unless `user` is the piece's writer or an editor.
pub fn content(db: State, user: User, id: Str) -> Content? {
  Piece { title, window, .. } = try db.pieces.get(id)
  stored = try db.texts.get(id)
  Content { title, window, text: try unseal(user, stored) }
}

// Whether `user` may read a piece's text, and it isn't blank.
pub fn has_text(db: State, user: User, id: Str) -> Bool {
  content(db, user, id) is some(written) and not written.text.is_blank()
}

// This is the only way to look inside a private row, whose owner is the piece's writer.
pub fn unseal<T>(user: User, stored: Private<T>) -> read T? {
  from stored

  claim (result is not none) == (stored.owner == user.id or user.role >= Role.editor.rank())

  if stored.owner != user.id and not is_editor(user) { return none }
  stored.read(private_rows.read_as(stored.owner))
}
