// The calendar as it stands. Which piece fills an open date is never saved, but is worked out
// afresh from the dates and the approved pieces.
import time { Date }
import ../share/stage { Stage }
import ./filling { Candidate, Issue, Slot }
import ./piece { Piece }
import ./state { State }

pub type Schedule {
  pub readonly today: Date,
  pub readonly issues: List<Issue>,
  by_piece: Map<Text, Issue>,
  unpublished: List<Candidate>,
}

pub fn Schedule.new(db: State, now: Moment) -> Schedule {
  today = db.today(now)
  issues = plan(db).map(issue => if issue.date < today {
    Issue { ..issue, slot: issue.closed_slot() }
  } else {
    issue
  })

  var by_piece = Map<Text, Issue>()
  for issue in issues {
    if issue.piece_id is some(id) { by_piece[id] = issue }
  }

  unpublished = candidates(db).filter(it => by_piece.get(it.id)?.slot is not some(:sent(_)))
  Schedule { today, issues, by_piece, unpublished }
}

// The issues that are still to go out, in order.
pub fn Schedule.coming(self) -> List<Issue> { @issues.filter(issue => not issue.slot.is_closed()) }

pub fn Schedule.first_empty(self) -> Date? { filling.first_empty(@coming()) }

// The coming issues as they would be with one more approved piece.
pub fn Schedule.if_approved(self, extra: Candidate) -> List<Issue> {
  var oldest_first = copy @unpublished
  oldest_first.insert(@unpublished.partition_point(it => it.id < extra.id), extra)
  filling.fill(@coming().map(issue => (issue.date, issue.slot)), oldest_first)
}

// The coming issues as they would be with one more pin.
pub fn Schedule.if_pinned(self, id: Str, date: Date) -> List<Issue> {
  slots = @coming()
    .map(issue => (issue.date, if issue.date == date { Slot.pinned(id) } else { issue.slot }))
  filling.fill(slots, @unpublished)
}

pub fn Schedule.date_of(self, id: Str) -> Date? { @by_piece.get(id)?.date }

pub fn Schedule.stage_of(self, id: Str, saved: Piece) -> Stage {
  match (@by_piece.get(id)?.slot, saved.status) {
    (some(:sent(_)), _) => :published
    (some(:pinned(_)), _) => :pinned
    (some(_), _) => :scheduled
    (none, _) if saved.window.has_passed(@today) => :expired
    (none, :draft) => :draft
    (none, :returned) => :returned
    (none, :submitted) => :submitted
    (none, :approved) => if @reaches(saved.window.latest) { :at_risk } else { :reserve }
  }
}

// Whether the calendar has been entered as far as `date`.
fn Schedule.reaches(self, date: Date) -> Bool { @issues.last() is some(last) and last.date >= date }

// Saves what went out on the dates that have passed, and returns today's date. Each mutation calls
// this before it changes a piece or a date, so the plan here is still the one that stood at the end
// of each of those days, even if the server was off then.
pub fn catch_up(edit db: State, now: Moment) -> ignorable Date {
  today = db.today(now)
  for issue in plan(db) {
    if issue.date < today and not issue.slot.is_closed() {
      db.dates.put(issue.date, issue.closed_slot())
    }
  }

  today
}

// This doesn't depend on the time, which is what lets `catch_up` run late.
pub fn plan(db: State) -> List<Issue> { filling.fill(db.dates.all().to_list(), candidates(db)) }

fn candidates(db: State) -> List<Candidate> {
  db.pieces.all()
    .to_list()
    .filter(((_, saved)) => saved.status is :approved)
    .map(((id, saved)) => Candidate { id, window: saved.window })
}
