// Today's piece is the one on today's issue. It may have gone out without being marked as sent, and
// would go out again if it lost its date. So a decision that takes it off is refused until the
// editor has been warned of that.
import calls
import ../share/warning { Swap }
import ./filling
import ./promises
import ./schedule
import ./state { State }

// Whether today's issue has kept any piece that it had, or `warned` names just how it changed.
pub spec fn is_kept_or_warned(before: State, after: State, now: Moment, warned: Text?) -> Bool {
  every was in schedule.plan(before) {
    if was.date == before.today(now) and was.piece_id is some(id) {
      any issue in schedule.plan(after) {
        issue.date == was.date
          and (issue.piece_id == id or warned == warning_code(id, issue.piece_id))
      }
    }
  }
}

// Returns today's piece. Code that has a Schedule asks that, and needn't fill the calendar again.
pub fn of(db: State, now: Moment) -> Text? {
  claim every issue in schedule.plan(db) { issue.date != db.today(now) or issue.piece_id == result }
  claim result is none or promises.shows(schedule.plan(db), db.today(now), result)

  today = db.today(now)

  // On most days there's no issue, and no need to fill the calendar.
  if not db.dates.has(today) { return none }
  filling.piece_on(schedule.plan(db), today)
}

// Returns none if today's piece stays as it was.
pub fn swap(db: State, was: Text?, would_be: Text?) -> Swap? {
  if was == would_be { return none }
  Swap { was: title_of(db, was), would_be: title_of(db, would_be) }
}

fn title_of(db: State, id: Text?) -> Text? { db.pieces.get(try id)?.title }

// Call this once a decision is made, with today's piece from before it. A refusal undoes it.
pub fn check_warned(db: State, now: Moment, was: Text?, warned: Text?) {
  id = was else return
  would_be = of(db, now)
  change = swap(db, id, would_be) else return
  code = warning_code(id, would_be)
  if warned == code { return }

  advice = "If {warning.quoted(change.was)} has gone out, cancel and mark it as sent first."
  fail calls.invalid("{change.sentence()} {advice}").with_code(code)
}

// It names both pieces, so that going on agrees to no other change.
pub fn warning_code(was: Str, would_be: Text?) -> Text {
  "{warning.code_prefix}{was}-for-{would_be else "nothing"}"
}
