// Today's piece may have gone out without being marked as sent, and would go out again if it lost
// its date. So a decision that takes it off is refused until the editor has been warned of that.
import calls
import ../share/warning
import ./access
import ./schedule
import ./state { State }

// Whether today's issue has kept any piece that it had, or `warned` names just how it changed.
pub spec fn is_kept_or_warned(before: State, after: State, now: Moment, warned: Text?) -> Bool {
  every was in schedule.plan(before) {
    if was.date == before.today(now) and was.piece_id is some(id) {
      any issue in schedule.plan(after) {
        issue.date == was.date
          and (issue.piece_id == id or warned == warning_code(id, issue.piece_id))
      }
    }
  }
}

// Returns the piece on today's issue.
pub fn of(db: State, now: Moment) -> Text? {
  claim every issue in schedule.plan(db) { issue.date != db.today(now) or issue.piece_id == result }

  today = db.today(now)

  // On most days there's no issue, and no need to fill the calendar.
  if not db.dates.has(today) { return none }
  schedule.plan(db).first_where(issue => issue.date == today)?.piece_id
}

// Call this once a decision is made, with today's piece from before it. A refusal undoes it.
pub fn check_warned(db: State, now: Moment, was: Text?, warned: Text?) {
  id = was else return
  would_be = of(db, now)
  if would_be == id or warned == warning_code(id, would_be) { return }

  (title, next_title) = (quoted_title(db, id), quoted_title(db, would_be))
  fail calls.invalid(
    "Today's piece would change, from {title} to {next_title}. "
      + "If {title} has gone out, cancel and mark it as sent first."
  ).with_code(warning_code(id, would_be))
}

// It names both pieces, so that going on agrees to no other change.
pub fn warning_code(was: Str, would_be: Text?) -> Text {
  "{warning.code_prefix}{was}-for-{would_be else "nothing"}"
}

fn quoted_title(db: State, piece_id: Text?) -> Text {
  id = piece_id else return "nothing"
  "“{access.any_piece(db, id).title}”"
}
