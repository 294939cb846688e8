// What would happen if everyone stopped writing.
import json { Json }
import time { Date }
import server/backend { Now, User }
import ../share/stage { Stage }
import ./cards { IssueCard, PieceCard, has_card }
import ./days
import ./filling { Issue }
import ./leavers
import ./promises { reaches_gap }
import ./schedule { Schedule }
import ./state { State }

// A date that an editor could add to save a piece. It needs a pin if another piece would take it.
pub data Rescue { date: Date, needs_pin: Bool }

// In each list of pieces, the one that expires soonest is first.
pub data Forecast {
  today: Date,
  coming: List<IssueCard>,
  first_empty: Date?,
  could_fill: List<PieceCard>,
  at_risk: List<PieceCard>,
  rescues: Map<Text, Rescue>,  // by the id of a piece that's at risk
  reserve: List<PieceCard>,
  unfinishable_ids: Set<Text>,  // the drafts and returned pieces of writers who have left
}

// A page that was opened before a deploy still expects this name.
pub Forecast is Json { unfinishable_ids as "abandoned" }

export query get(_: User, db: State, now: Now) -> Forecast {
  spec calendar = Schedule(db, now)
  claim if succeeds { result.today == db.today(now) }
  claim if succeeds { cards.are_of_issues(result.coming, calendar.coming()) }
  claim if succeeds { promises.is_first_empty(calendar.issues, result.first_empty) }
  claim if succeeds { lists_all_at(:at_risk, db, calendar, result.at_risk) }
  claim if succeeds { lists_all_at(:reserve, db, calendar, result.reserve) }

  // proofs/one_more.stet shows that a piece reaches the gap just if its approval would fill it.
  claim every id: Text {
    if succeeds {
      has_card(result.could_fill, id)
        == (db.pieces.row(id) is some(saved)
          and saved.status is not :approved
          and (saved.status is :submitted or db.disabled.row(saved.writer_id) is none)
          and promises.is_unused(calendar.issues, id)
          and reaches_gap(db.pieces, calendar.issues, id, 0))
    }
  }

  // Every approved piece that could still run has a date, or is on one of the two lists.
  claim every id: Text {
    if succeeds
        and db.pieces.row(id) is some(saved)
        and saved.status is :approved
        and saved.window.latest >= result.today {
      not promises.is_unused(calendar.issues, id)
        or has_card(result.at_risk, id)
        or has_card(result.reserve, id)
    }
  }

  // No approved piece expires unused without a week's warning, whatever the calendar has.
  claim every id: Text {
    if succeeds
        and db.pieces.row(id) is some(saved)
        and saved.status is :approved
        and 0 <= time.days_between(result.today, saved.window.latest) <= 6 {
      not promises.is_unused(calendar.issues, id) or has_card(result.at_risk, id)
    }
  }

  // It would only be refused if a pinned piece had gone, which `State.rules` doesn't allow.
  claim if fails {
    any issue in calendar.issues { issue.slot is :pinned(id) and db.pieces.row(id) is none }
  }

  current = Schedule(db, now)
  coming = cards.of_issues(db, current, current.coming())
  needed = dates_worth_taking(db, current.issues)
  by_expiry = cards.of_all_pieces(db, current).sorted_by(card => card.window.latest)
  fitting = by_expiry.filter(card => {
    card.stage.is_unfinished() and needed.any(date => card.window.includes(date))
  })

  at_risk = by_expiry.filter(card => card.stage is :at_risk)
  unfinishable_ids = leavers.unfinishable_ids(db)
  Forecast {
    today: current.today,
    coming,
    first_empty: current.first_empty(),
    could_fill: without(unfinishable_ids, fitting),
    at_risk,
    rescues: rescues_of(at_risk, db, current),
    reserve: by_expiry.filter(card => card.stage is :reserve),
    unfinishable_ids,
  }
}

fn without(ids: Set<Text>, shown: [PieceCard]) -> List<PieceCard> {
  claim every id: Text {
    has_card(result, id) == (has_card(shown, id) and not ids.has(id))
  }

  shown.filter(card => not ids.has(card.id))
}

fn rescues_of(at_risk: [PieceCard], db: State, current: Schedule) -> Map<Text, Rescue> {
  var rescues = Map<Text, Rescue>()
  last = at_risk.map(card => card.window.latest).max() else return rescues
  free_days = days.free_until(db, current.today, last)
  saving = current.saved_by_adding(free_days)
  for card in at_risk {
    if saving.get(card.id) is some(date) {
      rescues[card.id] = Rescue { date, needs_pin: false }
    } else if free_days.last_where(day => card.window.includes(day)) is some(date) {
      rescues[card.id] = Rescue { date, needs_pin: true }
    }
  }

  rescues
}

// Whether `listed` has each piece that's at this stage, and no other.
spec fn lists_all_at(stage: Stage, db: State, calendar: Schedule, listed: [PieceCard]) -> Bool {
  every id: Text {
    has_card(listed, id)
      == (db.pieces.row(id) is some(saved)
        and promises.is_at_stage(calendar.issues, calendar.today, id, saved, stage))
  }
}

// The dates on which one more piece would fill the first empty date. That's the empty date itself,
// and each earlier one whose piece could move on to another of these.
fn dates_worth_taking(db: State, issues: [Issue]) -> List<Date> {
  proved require promises.is_in_order(issues) and promises.is_filled(db.pieces, issues)
  claim every id: Text {
    fits_any(db, id, result) == reaches_gap(db.pieces, issues, id, 0)
  }

  gap_at = issues.find_where(issue => issue.slot is :open and issue.piece_id is none) else return []
  var earliest = issues[gap_at].date
  var found: List<Date> = [earliest]
  for at in reverse 0..gap_at {
    invariant every id: Text {
      fits_any(db, id, found) == reaches_gap(db.pieces, issues, id, at)
    }

    invariant found.has(earliest) and found.all(date => date >= earliest)
    invariant issues[at].date <= earliest

    issue = issues[at]
    if issue.slot is :open
        and issue.piece_id is some(id)
        and db.pieces.get(id) is some(saved)
        and saved.window.includes(earliest) {
      earliest = issue.date
      found.push(earliest)
    }
  }

  found
}

spec fn fits_any(db: State, id: Str, dates: [Date]) -> Bool {
  any date in dates { promises.fits(db.pieces, id, date) }
}
