// What the calendar promises, in the words that claims use. This is written from SPEC.md and
// NOTES.md, and calls none of the code that it judges, so that one slip can't change both.
import time { Date }
import server/store
import ../share/stage { Stage }
import ./filling { Issue, Slot }
import ./piece { Piece }
import ./state { State }

pub type Pieces = store.Table<Text, Piece>

// ## Filling the dates

// Whether `issues` is the saved calendar, with its open dates filled by the rules.
pub spec fn is_plan(db: State, issues: [Issue]) -> Bool {
  issues.size == db.dates.entries().size
    and (every i, issue in issues { (issue.date, issue.slot) == db.dates.entries()[i] })
    and is_in_order(issues)
    and is_filled(db.pieces, issues)
}

pub spec fn is_in_order(issues: [Issue]) -> Bool {
  every j in 0..issues.size {
    every i in 0..j { issues[i].date < issues[j].date }
  }
}

pub spec fn have_same_slots(one: [Issue], other: [Issue]) -> Bool {
  one.size == other.size
    and (every i, issue in one { other[i].date == issue.date and other[i].slot == issue.slot })
}

pub spec fn is_filled(pieces: Pieces, issues: [Issue]) -> Bool {
  keeps_what_is_saved(issues) and uses_free_pieces(pieces, issues) and uses_soonest(pieces, issues)
}

// A piece that's pinned or sent stays put, and a missed date stays empty.
pub spec fn keeps_what_is_saved(issues: [Issue]) -> Bool {
  every issue in issues {
    match issue.slot {
      :pinned(id) | :sent(id) | :unconfirmed(id) => issue.piece_id == id
      :missed => issue.piece_id is none
      :open => true
    }
  }
}

// An open date only gets a free piece that's approved, and whose window includes it.
pub spec fn uses_free_pieces(pieces: Pieces, issues: [Issue]) -> Bool {
  every i, issue in issues {
    if issue.slot is :open and issue.piece_id is some(id) {
      may_fill(pieces, id, issue.date) and is_free(issues, id, i)
    }
  }
}

// If a free piece fits an open date, that date is filled, by that piece or one that goes before it.
pub spec fn uses_soonest(pieces: Pieces, issues: [Issue]) -> Bool {
  every i, issue in issues {
    every id: Text {
      if issue.slot is :open and may_fill(pieces, id, issue.date) and is_free(issues, id, i) {
        issue.piece_id is some(chosen) and (chosen == id or goes_before(pieces, chosen, id))
      }
    }
  }
}

pub spec fn may_fill(pieces: Pieces, id: Str, date: Date) -> Bool {
  pieces.row(id)?.status == :approved and fits(pieces, id, date)
}

pub spec fn fits(pieces: Pieces, id: Str, date: Date) -> Bool {
  pieces.row(id) is some(saved) and saved.window.earliest <= date and date <= saved.window.latest
}

// Whether a piece is neither pinned nor sent, and fills none of the issues before position `at`.
pub spec fn is_free(issues: [Issue], id: Str, at: Int) -> Bool {
  every i, issue in issues { issue.piece_id != id or (issue.slot is :open and i >= at) }
}

// The piece that expires sooner goes first. If they tie, it's the older, which has the lesser id.
pub spec fn goes_before(pieces: Pieces, id: Str, other_id: Str) -> Bool {
  pieces.row(id) is some(one)
    and pieces.row(other_id) is some(other)
    and (one.window.latest < other.window.latest
      or (one.window.latest == other.window.latest and id < other_id))
}

// Whether no piece is pinned or sent on two dates.
pub spec fn holds_no_piece_twice(db: State) -> Bool {
  every date: Date {
    every other: Date {
      if held_on(db, date) is some(id) and held_on(db, other) == id { date == other }
    }
  }
}

pub spec fn held_on(db: State, date: Date) -> Text? {
  if db.dates.row(date) is some(:pinned(id) | :sent(id) | :unconfirmed(id)) { id } else { none }
}

// ## As time passes

// Whether `issues` is the plan as it stands today. Time moves no piece, and only closes dates.
pub spec fn is_as_of(today: Date, planned: [Issue], issues: [Issue]) -> Bool {
  issues.size == planned.size
    and (every i, issue in planned {
      issues[i] == Issue { ..issue, slot: slot_as_of(today, issue) }
    })
}

// A date that has passed went out with the piece that it was showing, or else was missed. It's
// not confirmed until an editor says that it was sent.
pub spec fn slot_as_of(today: Date, issue: Issue) -> Slot {
  if issue.date >= today or issue.slot is :sent(_) { return issue.slot }
  if issue.piece_id is some(id) { :unconfirmed(id) } else { :missed }
}

// Whether `after` is `before` with the past dates of its plan saved, and nothing else changed.
pub spec fn is_caught_up(before: State, planned: [Issue], today: Date, after: State) -> Bool {
  identical(after, State { ..before, dates: after.dates })
    and (every date: Date {
      is_kept_or_closed(before, planned, today, date, after.dates.row(date))
    })
}

pub spec fn is_kept_or_closed(
  before: State,
  planned: [Issue],
  today: Date,
  date: Date,
  slot: Slot?,
) -> Bool {
  if date >= today { return slot == before.dates.row(date) }
  match (before.dates.row(date), slot) {
    (some(:open), some(:unconfirmed(id))) =>
      shows(planned, date, id) and may_fill(before.pieces, id, date)
    (some(:open), now) => now == Slot.missed and shows(planned, date, none)
    (some(:pinned(id)), now) => now == Slot.unconfirmed(id) and shows(planned, date, id)
    (was, now) => now == was
  }
}

pub spec fn shows(issues: [Issue], date: Date, piece_id: Text?) -> Bool {
  any issue in issues { issue.date == date and issue.piece_id == piece_id }
}

// ## Moves and corrections

// Whether every piece has the same words, status and window, and opens for the same people.
pub spec fn leaves_pieces_alone(before: State, after: State) -> Bool {
  identical(after.pieces, before.pieces)
    and identical(after.texts, before.texts)
    and identical(after.reviewed, before.reviewed)
}

// ## What people are shown

// Whether `gap` is the earliest coming date that has no piece, or none if they all have one.
pub spec fn is_first_empty(issues: [Issue], gap: Date?) -> Bool {
  (gap is none or (any issue in issues { is_empty(issue) and issue.date == gap }))
    and (every issue in issues {
      if is_empty(issue) { gap is some(date) and date <= issue.date }
    })
}

pub spec fn is_empty(issue: Issue) -> Bool { issue.slot is :open and issue.piece_id is none }

// Whether a piece fits the first empty issue from position `at` on, or else fits an open one before
// that, whose own piece would then reach it.
pub spec fn reaches_gap(pieces: Pieces, issues: [Issue], id: Text, at: Int) -> Bool {
  require 0 <= at <= issues.size
  decreases issues.size - at
  claim if result {
    any issue in issues { issue.slot is :open and fits(pieces, id, issue.date) }
  }

  claim if result {
    any issue in issues { is_empty(issue) }
  }

  issue = issues.get(at) else return false
  if is_empty(issue) { return fits(pieces, id, issue.date) }
  reaches_gap(pieces, issues, id, at + 1)
    or (issue.slot is :open
      and fits(pieces, id, issue.date)
      and issue.piece_id is some(freed)
      and reaches_gap(pieces, issues, freed, at + 1))
}

pub spec fn is_unused(issues: [Issue], id: Str) -> Bool {
  every issue in issues { issue.piece_id != id }
}

// Whether `stage` is true of this piece.
pub spec fn is_at_stage(issues: [Issue], today: Date, id: Str, saved: Piece, stage: Stage) -> Bool {
  is_waiting = is_unused(issues, id) and saved.window.latest >= today
  match stage {
    :published => any issue in issues {
      issue.piece_id == id and issue.slot is :sent(_) | :unconfirmed(_)
    }
    :pinned => any issue in issues { issue.piece_id == id and issue.slot is :pinned(_) }
    :scheduled => any issue in issues { issue.piece_id == id and issue.slot is :open }
    :expired => is_unused(issues, id) and saved.window.latest < today
    :draft => is_waiting and saved.status is :draft
    :returned => is_waiting and saved.status is :returned
    :submitted => is_waiting and saved.status is :submitted
    :at_risk => is_waiting and saved.status is :approved and not can_wait(issues, today, saved)
    :reserve => is_waiting and saved.status is :approved and can_wait(issues, today, saved)
  }
}

// Whether a piece's latest date is at least seven days after today, and after every issue.
pub spec fn can_wait(issues: [Issue], today: Date, saved: Piece) -> Bool {
  time.days_between(today, saved.window.latest) >= 7
    and (every issue in issues { time.days_between(issue.date, saved.window.latest) >= 7 })
}
