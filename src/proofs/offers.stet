// Proves that what a piece's page is told to offer is just what the workflow would then let that
// person do, however many dates have passed since the last save. Nothing calls this code.
import server/backend { Now, User }
import ../access
import ../pieces
import ../promises
import ../schedule { Schedule }
import ../state { State }
import ../workflow { Action }

pub fn is_offered_just_if_accepted(
  user: User,
  edit db: State,
  now: Now,
  id: Text,
  action: Action,
) -> ProofOnly<Bool> fails nothing {
  proved require promises.holds_no_piece_twice(db)  // `State.rules` keeps this true.
  claim result

  _shown = Schedule(db, now)
  _was = schedule.plan(db)
  _is_offered = pieces.one(user, db, now, id).allowed.has(action) catch _ { false }
  prove _is_offered
    == (db.pieces.row(id) is some(saved)
      and workflow.is_allowed(
        user,
        action,
        workflow.situation_in(_shown, id, saved, access.has_text(db, user, id)),
      ))

  _is_accepted = is_accepted(user, edit db, now, id, action)
  _saved = schedule.plan(db)
  prove promises.is_as_of(_shown.today, _was, _saved) and _was == _shown.planned
  proof catching_up_saves_what_was_shown(_shown, db, id)
  proof_only(_is_offered == _is_accepted)
}

fn is_accepted(user: User, edit db: State, now: Moment, id: Str, action: Action) -> Bool {
  _ = workflow.begin(edit db, user, now, id, action) catch _ { return false }
  true
}

// Once `db` has caught up, it says the same of a piece as the schedule did beforehand.
proof fn catching_up_saves_what_was_shown(shown: Schedule, db: State, id: Str) {
  require promises.holds_no_piece_twice(db)
  require promises.is_as_of(shown.today, shown.planned, schedule.plan(db))
  claim if db.slot_holding(id) is some(slot) {
    shown.slot_of(id) == slot and slot is not :open
  } else {
    shown.slot_of(id) is none | some(:open)
      and (shown.todays_piece() == id) == promises.shows(schedule.plan(db), shown.today, id)
  }

  saved = schedule.plan(db)
  prove every i, issue in saved { issue == shown.issues[i] }
  prove every issue in saved {
    if issue.piece_id == id { shown.slot_of(id) == issue.slot }
  }
}
