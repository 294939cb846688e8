// Proves that what a piece's page is told to offer is just what the workflow would then let that
// person do, however many dates have passed since the last save. Nothing calls this code.
import server/backend { Now, User }
import ../pieces
import ../promises
import ../state { State }
import ../workflow { Action }

pub fn is_offered_just_if_accepted(
  user: User,
  edit db: State,
  now: Now,
  id: Text,
  action: Action,
) -> ProofOnly<Bool> fails nothing {
  proved require promises.holds_no_piece_twice(db)  // `State.rules` keeps this true.
  claim result

  _is_offered = pieces.one(user, db, now, id).allowed.has(action) catch _ { false }
  _is_accepted = is_accepted(user, edit db, now, id, action)
  proof_only(_is_offered == _is_accepted)
}

fn is_accepted(user: User, edit db: State, now: Moment, id: Str, action: Action) -> Bool {
  _ = workflow.begin(edit db, user, now, id, action) catch _ { return false }
  true
}
