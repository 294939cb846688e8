// The calendar as it stands. Which piece fills an open date is never saved, but is worked out
// afresh from the dates and the approved pieces.
import time { Date }
import ../share/stage { Stage }
import ./filling { Candidate, Issue, Slot }
import ./piece { Piece }
import ./state { State }

pub type Schedule {
  pub readonly today: Date,
  pub readonly issues: List<Issue>,
  by_piece: Map<Text, Issue>,
  unpublished: List<Candidate>,
}

pub fn Schedule.new(db: State, now: Moment) -> Schedule {
  today = db.today(now)
  issues = plan(db).map(issue => if issue.date < today {
    Issue { ..issue, slot: issue.closed_slot() }
  } else {
    issue
  })

  var by_piece = Map<Text, Issue>()
  for issue in issues {
    if issue.piece_id is some(id) { by_piece[id] = issue }
  }

  unpublished = candidates(db).filter(it => by_piece.get(it.id)?.slot is not some(:sent(_)))
  Schedule { today, issues, by_piece, unpublished }
}

// The issues that are still to go out, in order.
pub fn Schedule.coming(self) -> List<Issue> { @issues.filter(issue => not issue.slot.is_closed()) }

pub fn Schedule.first_empty(self) -> Date? { filling.first_empty(@coming()) }

// The coming issues as they would be with one more approved piece.
pub fn Schedule.if_approved(self, extra: Candidate) -> List<Issue> {
  var oldest_first = copy @unpublished
  oldest_first.insert(@unpublished.partition_point(it => it.id < extra.id), extra)
  filling.fill(@coming().map(issue => (issue.date, issue.slot)), oldest_first)
}

// The coming issues as they would be with one more pin.
pub fn Schedule.if_pinned(self, id: Str, date: Date) -> List<Issue> {
  slots = @coming()
    .map(issue => (issue.date, if issue.date == date { Slot.pinned(id) } else { issue.slot }))
  filling.fill(slots, @unpublished)
}

pub fn Schedule.date_of(self, id: Str) -> Date? { @by_piece.get(id)?.date }

pub fn Schedule.stage_of(self, id: Str, saved: Piece) -> Stage {
  match (@by_piece.get(id)?.slot, saved.status) {
    (some(:sent(_)), _) => :published
    (some(:pinned(_)), _) => :pinned
    (some(_), _) => :scheduled
    (none, _) if saved.window.has_passed(@today) => :expired
    (none, :draft) => :draft
    (none, :returned) => :returned
    (none, :submitted) => :submitted
    (none, :approved) => if @reaches(saved.window.latest) { :at_risk } else { :reserve }
  }
}

// Whether the calendar has been entered as far as `date`.
fn Schedule.reaches(self, date: Date) -> Bool { @issues.last() is some(last) and last.date >= date }

// Saves what went out on the dates that have passed, and returns today's date. Each mutation calls
// this before it changes a piece or a date, so the plan here is still the one that stood at the end
// of each of those days, even if the server was off then.
pub fn catch_up(edit db: State, now: Moment) -> ignorable Date {
  today = db.today(now)
  if db.has_unclosed_date_before(today) { close_dates_before(edit db, today) }
  today
}

fn close_dates_before(edit db: State, today: Date) {
  claim identical(db, State { ..old db, dates: db.dates })
  claim every date: Date { is_kept_or_closed(old db, date, db.dates.row(date), today) }

  for issue in plan(db) {
    invariant every date: Date { is_kept_or_closed(old db, date, db.dates.row(date), today) }

    if issue.date < today and not issue.slot.is_closed() {
      db.dates.put(issue.date, issue.closed_slot())
    }
  }
}

spec fn is_kept_or_closed(before: State, date: Date, slot: Slot?, today: Date) -> Bool {
  match (before.dates.row(date), slot) {
    (some(:open), some(:missed)) => date < today
    (some(:open), some(:sent(id))) => date < today and may_fill(before, id, date)
    (some(:pinned(pinned)), some(:sent(id))) => date < today and id == pinned
    (was, now) => was == now
  }
}

// This doesn't depend on the time, which is what lets `catch_up` run late.
pub fn plan(db: State) -> List<Issue> {
  claim result.size == db.dates.entries().size
  claim every i, issue in result { issue.date == db.dates.entries()[i].0 }
  claim every issue in result { db.dates.row(issue.date) == issue.slot }
  claim every issue in result {
    issue.slot is :open or issue.piece_id == issue.slot.piece_id()
  }

  claim every issue in result {
    if issue.slot is :open and issue.piece_id is some(id) { may_fill(db, id, issue.date) }
  }

  filling.fill(db.dates.all().to_list(), candidates(db))
}

spec fn may_fill(db: State, id: Str, date: Date) -> Bool {
  db.pieces.row(id) is some(saved)
    and saved.status is :approved
    and saved.window.earliest <= date
    and date <= saved.window.latest
}

// The approved pieces, with the oldest first.
fn candidates(db: State) -> List<Candidate> {
  claim every found in result {
    db.pieces.row(found.id) is some(saved)
      and saved.status is :approved
      and saved.window == found.window
  }

  claim every entry in db.pieces.entries() {
    if entry.1.status is :approved {
      any found in result { found.id == entry.0 }
    }
  }

  db.pieces.all()
    .to_list()
    .filter(((_, saved)) => saved.status is :approved)
    .map(((id, saved)) => Candidate { id, window: saved.window })
}
