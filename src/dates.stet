// The publication dates, which editors enter.
import calls
import time { Date }
import server/backend { Now, Staff, Tx, User }
import ./cards { IssueCard }
import ./filling { Slot }
import ./preview { Trial }
import ./promises
import ./schedule { Schedule }
import ./state { State }

pub type Repeat = weekly | fortnightly | monthly | daily
pub type DateCount = Int where 1 <= it <= 52, "Add from 1 to 52 dates at a time."

// This catches a mistyped year, and bounds the work of filling the calendar.
const max_months_away = 60

// An issue as it was when an editor opened a form about it.
pub data Opened { date: Date, revision: Int }

// `past` has the newest first.
pub data Calendar { today: Date, coming: List<IssueCard>, past: List<IssueCard> }

export query list(_: User, db: State, now: Now) -> Calendar {
  claim if succeeds {
    cards.are_of_issues(result.coming, Schedule(db, now).coming())
  }

  claim if succeeds {
    cards.are_of_issues(
      result.past,
      Schedule(db, now).issues
        .filter(it => it.slot is :sent(_) | :unconfirmed(_) | :missed)
        .reversed(),
    )
  }

  current = Schedule(db, now)
  past = current.issues.filter(issue => issue.slot.is_closed()).reversed()
  Calendar {
    today: current.today,
    coming: cards.of_issues(db, current, current.coming()),
    past: cards.of_issues(db, current, past),
  }
}

// Returns how many dates were new. Those that are already on the calendar are left as they are.
export mutation add(
  _: Staff,
  edit db: State,
  edit tx: Tx,
  first: Date,
  repeat: Repeat,
  count: DateCount,
) -> Int {
  today = schedule.catch_up(edit db, tx.now)
  if first < today {
    fail calls.invalid("That date has already passed.", field: "first")
  }

  added = insert_new(edit db, series(first, repeat, count, today))
  if added == 0 {
    fail calls.invalid("That's already on the calendar.", field: "first")
  }

  added
}

fn series(first: Date, repeat: Repeat, count: Int, today: Date) -> List<Date> {
  claim if succeeds {
    result.all(date => date >= first and not is_too_far_ahead(date, today))
  }

  var all = List<Date>()
  for step in 0..count {
    date = nth_date(first, repeat, step) else fail too_far_ahead()
    if is_too_far_ahead(date, today) { fail too_far_ahead() }
    all.push(date)
  }

  all
}

// Each date is counted from the first, so a series on the 31st returns to it after February.
fn nth_date(first: Date, repeat: Repeat, step: Int) -> Date? {
  claim if step >= 0 and result is some(date) { date >= first }

  match repeat {
    :daily => first.plus_days(step)
    :weekly => first.plus_days(7 * step)
    :fortnightly => first.plus_days(14 * step)
    :monthly => first.plus_months(step)
  }
}

fn is_too_far_ahead(date: Date, today: Date) -> Bool {
  today.plus_months(max_months_away) is some(limit) and date > limit
}

// The days up to `last` that an editor could add, in order.
pub fn free_days(db: State, today: Date, last: Date) -> List<Date> {
  var days = List<Date>()
  for step in 0..=time.days_between(today, last) {
    day = today.plus_days(step) else panic("it's no later than `last`")
    if not db.dates.has(day) and not is_too_far_ahead(day, today) { days.push(day) }
  }

  days
}

fn too_far_ahead() -> calls.CallError { calls.invalid("The calendar only goes five years ahead.") }

fn insert_new(edit db: State, wanted: [Date]) -> Int {
  claim identical(db, State { ..old db, dates: db.dates })
  claim every date: Date {
    is_kept_or_opened((old db).dates.row(date), db.dates.row(date))
  }

  claim every date: Date {
    wanted.has(date) or db.dates.row(date) == (old db).dates.row(date)
  }

  var added = 0
  for date in wanted {
    if db.dates.has(date) { continue }
    db.dates.insert(date, :open)
    added += 1
  }

  added
}

spec fn is_kept_or_opened(was: Slot?, now: Slot?) -> Bool {
  now == was or (was is none and now == Slot.open)
}

export mutation remove(_: Staff, edit db: State, edit tx: Tx, date: Date) {
  schedule.catch_up(edit db, tx.now)
  check_open(db, date)
  db.dates.remove(date)
}

export mutation move(_: Staff, edit db: State, edit tx: Tx, opened: Opened, day: Date) {
  claim promises.leaves_pieces_alone(old db, db)

  // The issue goes to a free day, with its pin if it has one.
  claim if succeeds {
    (old db).dates.row(day) is none
      and db.dates.row(day) == (old db).dates.row(opened.date)
      and db.dates.row(opened.date) is none
  }

  move_issue(edit db, tx.now, opened, day)
}

export query preview_move(_: Staff, db: State, now: Now, opened: Opened, day: Date) -> Trial {
  preview.try_out(db, now, opened.date, (edit after) => move_issue(edit after, now, opened, day))
}

fn move_issue(edit db: State, now: Moment, opened: Opened, day: Date) {
  today = schedule.catch_up(edit db, now)
  check_as_opened(db, opened)
  slot = coming_slot(db, opened.date)
  check_free(db, day)
  check_coming(day, today)
  if slot is :pinned(id) and not may_fill(db, id, day) {
    fail calls.invalid("That day is outside the pinned piece's window.", field: "day")
  }

  db.dates.remove(opened.date)
  db.dates.insert(day, slot)
  db.count_revision(opened.date)
  db.count_revision(day)
}

pub fn check_as_opened(db: State, opened: Opened) {
  if db.revision_of(opened.date) != opened.revision {
    fail calls.invalid(
      "This issue has been changed since you opened this form. Close it, and look again."
    )
  }
}

pub fn check_free(db: State, day: Date) {
  if db.dates.has(day) {
    fail calls.invalid("That's already on the calendar.", field: "day")
  }
}

pub fn check_coming(day: Date, today: Date) {
  if day < today {
    fail calls.invalid("That date has already passed.", field: "day")
  }

  if is_too_far_ahead(day, today) { fail too_far_ahead() }
}

pub fn check_recent(day: Date, today: Date) {
  if today.plus_months(-max_months_away) is some(limit) and day < limit {
    fail calls.invalid("The calendar only goes five years back.", field: "day")
  }
}

pub fn may_fill(db: State, id: Str, day: Date) -> Bool {
  db.pieces.get(id) is some(saved) and saved.status is :approved and saved.window.includes(day)
}

// Closes today's issue before midnight would, so that a later approval can't change it.
export mutation mark_sent(_: Staff, edit db: State, edit tx: Tx, date: Date, id: Text) {
  today = schedule.catch_up(edit db, tx.now)
  _ = coming_slot(db, date)
  if date != today {
    fail calls.invalid("An issue can only be marked as sent on its own date.")
  }

  if not filling.has_issue(schedule.plan(db), date, id) {
    fail calls.invalid(
      "Today's piece has changed. If you sent the earlier one, pin it to today first."
    )
  }

  db.dates.put(date, :sent(id))
}

// Says that an issue which nobody marked did go out with the piece that midnight recorded.
export mutation confirm(_: Staff, edit db: State, edit tx: Tx, date: Date, id: Text) {
  schedule.catch_up(edit db, tx.now)
  if db.dates.get(date) != Slot.unconfirmed(id) {
    fail calls.invalid("That issue is no longer waiting to be confirmed.")
  }

  db.dates.put(date, :sent(id))
}

pub fn coming_slot(db: State, date: Date) -> Slot {
  slot = db.dates.get(date) else fail calls.invalid("That date isn't on the calendar.")
  if slot.is_closed() {
    fail calls.invalid("That issue has gone out, so only a correction can change it.")
  }

  slot
}

pub fn check_open(db: State, date: Date) {
  if coming_slot(db, date) is not :open {
    fail calls.invalid("A piece is pinned to that date. Unpin it first.")
  }
}
