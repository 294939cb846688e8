// Proves that saving what went out on past dates moves no piece, so it doesn't matter when that's
// done.
import time { Date }
import ../filling { Issue }
import ../promises { Pieces, is_filled, is_free, is_plan }
import ../state { State }

pub proof fn moves_no_piece(before: State, was: [Issue], today: Date, after: State, now: [Issue]) {
  require is_plan(before, was), is_plan(after, now)
  require promises.is_caught_up(before, was, today, after)
  claim promises.is_as_of(today, was, now)

  same_members_sorted(was.map(issue => issue.date), now.map(issue => issue.date), (a, b) => a < b)
  prove now.size == was.size
  prove every i in 0..was.size { now[i].date == was[i].date }
  prove every i in 0..was.size { now[i].slot == promises.slot_as_of(today, was[i]) }
  closed = was.map(issue => Issue { ..issue, slot: promises.slot_as_of(today, issue) })
  prove is_filled(before.pieces, closed)
  rules_allow_one_plan(before.pieces, closed, now, now.size)
}

// Two calendars with the same dates and pins agree on their first `count` issues.
pub proof fn rules_allow_one_plan(pieces: Pieces, one: [Issue], other: [Issue], count: Int) {
  require is_filled(pieces, one), is_filled(pieces, other), promises.have_same_slots(one, other)
  require 0 <= count <= one.size
  claim every i in 0..count { one[i].piece_id == other[i].piece_id }

  if count > 0 {
    last = count - 1
    rules_allow_one_plan(pieces, one, other, last)
    prove every id: Text { is_free(one, id, last) == is_free(other, id, last) }
    prove one[last].piece_id == other[last].piece_id
  }
}
