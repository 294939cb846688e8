// The calendar as it stands. Which piece fills an open date is never saved, but is worked out
// afresh from the dates and the approved pieces.
import time { Date }
import server/store
import ../share/stage { Stage }
import ./filling { Candidate, Issue, Slot }
import ./piece { Piece }
import ./promises
import ./proofs/closing
import ./state { DateIndexes, State }

pub type Schedule {
  pub readonly today: Date,
  pub readonly issues: List<Issue>,
  by_piece: Map<Text, Issue>,
  unpublished: List<Candidate>,

  // The plan that `issues` was made from.
  pub readonly planned: ProofOnly<List<Issue>>,
}
  claim promises.is_as_of(@today, @planned, @issues)
  claim promises.is_in_order(@issues) and promises.keeps_what_is_saved(@issues)
  claim every id, issue in @by_piece { issue.piece_id == id and @issues.has(issue) }
  claim every issue in @issues {
    if issue.piece_id is some(id) { @by_piece.has(id) }
  }

pub fn Schedule.new(db: State, now: Moment) -> Schedule {
  claim result.today == db.today(now)
  claim result.planned == plan(db) and promises.is_plan(db, result.planned)

  // The coming dates still follow the rules, with the past ones closed.
  claim promises.is_filled(db.pieces, result.issues)

  today = db.today(now)
  planned = plan(db)
  issues = planned.map(issue => if issue.date < today {
    Issue { ..issue, slot: issue.closed_slot() }
  } else {
    issue
  })

  var by_piece = Map<Text, Issue>()
  for issue in issues {
    if issue.piece_id is some(id) { by_piece[id] = issue }
  }

  unpublished =
    candidates(db).filter(it => by_piece.get(it.id)?.slot is not some(:sent(_) | :unconfirmed(_)))
  Schedule { today, issues, by_piece, unpublished, planned: proof_only(planned) }
}

// The issues that are still to go out, in order.
pub fn Schedule.coming(self) -> List<Issue> {
  claim promises.is_in_order(result)
  claim every issue in result { @issues.has(issue) and issue.date >= @today }
  claim every issue in @issues { result.has(issue) == (issue.slot is :open | :pinned(_)) }

  @issues.filter(issue => not issue.slot.is_closed())
}

pub fn Schedule.first_empty(self) -> Date? {
  claim promises.is_first_empty(@issues, result)

  filling.first_empty(@coming())
}

// The coming issues as they would be with one more approved piece.
pub fn Schedule.if_approved(self, extra: Candidate) -> List<Issue> {
  filling.fill(@coming().map(issue => (issue.date, issue.slot)), @unpublished + [extra])
}

// For each piece whose pin to `date` would leave another date empty, that other date.
pub fn Schedule.emptied_by_pin(self, date: Date) -> Map<Text, Date> {
  others = @coming().filter(issue => issue.date != date).map(issue => (issue.date, issue.slot))
  filling.dates_at_stake(filling.fill(others, @unpublished), @unpublished)
}

// For each unused piece that would run if one of `extra_dates` were added, the latest such date.
pub fn Schedule.saved_by_adding(self, extra_dates: [Date]) -> Map<Text, Date> {
  filling.dates_that_save(@coming(), @unpublished, extra_dates)
}

pub fn Schedule.date_of(self, id: Str) -> Date? {
  claim (result is none) == promises.is_unused(@issues, id)
  claim if result is some(date) {
    any issue in @issues { issue.date == date and issue.piece_id == id }
  }

  @by_piece.get(id)?.date
}

pub fn Schedule.slot_of(self, id: Str) -> Slot? { @by_piece.get(id)?.slot }

pub fn Schedule.piece_on(self, date: Date) -> Text? { filling.piece_on(@issues, date) }

pub fn Schedule.todays_piece(self) -> Text? { @piece_on(@today) }

pub fn Schedule.stage_of(self, id: Str, saved: Piece) -> Stage {
  claim promises.is_at_stage(@issues, @today, id, saved, result)

  match (@by_piece.get(id)?.slot, saved.status) {
    (some(:sent(_) | :unconfirmed(_)), _) => :published
    (some(:pinned(_)), _) => :pinned
    (some(_), _) => :scheduled
    (none, _) if saved.window.has_passed(@today) => :expired
    (none, :draft) => :draft
    (none, :returned) => :returned
    (none, :submitted) => :submitted
    (none, :approved) => if @leaves_time(saved.window.latest) { :reserve } else { :at_risk }
  }
}

// This is fixed, however often the newsletter comes out.
const reserve_days = 7

// Whether a piece that lasts until `latest` can wait for a date that hasn't been entered yet.
fn Schedule.leaves_time(self, latest: Date) -> Bool {
  last_date = @issues.last()?.date else @today
  time.days_between(max(@today, last_date), latest) >= reserve_days
}

// Saves what went out on the dates that have passed, and returns today's date. Each mutation calls
// this before it changes a piece or a date, so the plan here is still the one that stood at the end
// of each of those days, even if the server was off then.
pub fn catch_up(edit db: State, now: Moment) -> ignorable Date {
  claim result == (old db).today(now)
  claim promises.is_caught_up(old db, plan(old db), result, db)
  claim every date: Date {
    date >= result or db.dates.row(date) is not some(:open | :pinned(_))
  }

  claim if promises.holds_no_piece_twice(old db) { promises.holds_no_piece_twice(db) }

  // No piece moves, on a past date or a coming one.
  claim promises.is_as_of(result, plan(old db), plan(db)) by {
    closing.moves_no_piece(old db, plan(old db), result, db, plan(db))
  }

  today = db.today(now)
  if db.has_unclosed_date_before(today) { close_dates_before(edit db.dates, plan(db), today) }
  today
}

type Dates = store.Table<Date, Slot, store.InMemory, DateIndexes>

fn close_dates_before(edit dates: Dates, planned: [Issue], today: Date) {
  proved require promises.is_in_order(planned) and promises.keeps_what_is_saved(planned)
  proved require every issue in planned { dates.row(issue.date) == issue.slot }
  claim every issue in planned { dates.row(issue.date) == promises.slot_as_of(today, issue) }
  claim every date: Date { (dates.row(date) is none) == ((old dates).row(date) is none) }

  for done, issue in planned {
    invariant every i, it in planned {
      dates.row(it.date) == if i < done { promises.slot_as_of(today, it) } else { it.slot }
    }

    if issue.date < today and not issue.slot.is_closed() {
      dates.put(issue.date, issue.closed_slot())
    }
  }
}

// This doesn't depend on the time, which is what lets `catch_up` run late.
pub fn plan(db: State) -> List<Issue> {
  claim promises.is_plan(db, result)
  claim every issue in result { db.dates.row(issue.date) == issue.slot }
  claim every date: Date {
    db.dates.row(date) is none or (any issue in result { issue.date == date })
  }

  // No piece fills two dates, unless it's saved on both, which `State.rules` doesn't allow.
  claim every i, issue in result {
    every j, other in result {
      if i != j and (issue.slot is :open or promises.holds_no_piece_twice(db)) {
        issue.piece_id is none or other.piece_id != issue.piece_id
      }
    }
  }

  filling.fill(db.dates.all().to_list(), candidates(db))
}

// The approved pieces.
fn candidates(db: State) -> List<Candidate> {
  claim every found in result {
    db.pieces.row(found.id) is some(saved)
      and saved.status is :approved
      and saved.window == found.window
  }

  claim every entry in db.pieces.entries() {
    if entry.1.status is :approved {
      any found in result { found.id == entry.0 }
    }
  }

  db.pieces.all()
    .to_list()
    .filter(((_, saved)) => saved.status is :approved)
    .map(((id, saved)) => Candidate { id, window: saved.window })
}
