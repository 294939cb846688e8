// The publication dates, which editors enter.
import calls
import time { Date }
import server/backend { Now, Staff, Tx, User }
import ./cards { IssueCard }
import ./days { Opened }
import ./filling { Slot }
import ./preview { Trial }
import ./promises
import ./schedule { Schedule }
import ./state { State }
import ./todays_piece

pub type Repeat = weekly | fortnightly | monthly | daily
pub type DateCount = Int where 1 <= it <= 52, "Add from 1 to 52 dates at a time."

// `past` has the newest first.
pub data Calendar { today: Date, coming: List<IssueCard>, past: List<IssueCard> }

export query list(_: User, db: State, now: Now) -> Calendar {
  claim if succeeds {
    cards.are_of_issues(result.coming, Schedule(db, now).coming())
  }

  claim if succeeds {
    cards.are_of_issues(
      result.past,
      Schedule(db, now).issues
        .filter(it => it.slot is :sent(_) | :unconfirmed(_) | :missed)
        .reversed(),
    )
  }

  current = Schedule(db, now)
  past = current.issues.filter(issue => issue.slot.is_closed()).reversed()
  Calendar {
    today: current.today,
    coming: cards.of_issues(db, current, current.coming()),
    past: cards.of_issues(db, current, past),
  }
}

// Returns how many dates were new. Those that are already on the calendar are left as they are.
export mutation add(
  _: Staff,
  edit db: State,
  edit tx: Tx,
  first: Date,
  repeat: Repeat,
  count: DateCount,
) -> Int {
  today = schedule.catch_up(edit db, tx.now)
  days.check_coming(first, today, field: "first")
  added = insert_new(edit db, series(first, repeat, count, today))
  if added == 0 { fail days.already_on_calendar("first") }
  added
}

fn series(first: Date, repeat: Repeat, count: Int, today: Date) -> List<Date> {
  claim if succeeds {
    result.all(date => date >= first and not days.is_too_far_ahead(date, today))
  }

  var all = List<Date>()
  for step in 0..count {
    date = nth_date(first, repeat, step) else fail days.too_far_ahead()
    if days.is_too_far_ahead(date, today) { fail days.too_far_ahead() }
    all.push(date)
  }

  all
}

// Each date is counted from the first, so a series on the 31st returns to it after February.
fn nth_date(first: Date, repeat: Repeat, step: Int) -> Date? {
  claim if step >= 0 and result is some(date) { date >= first }

  match repeat {
    :daily => first.plus_days(step)
    :weekly => first.plus_days(7 * step)
    :fortnightly => first.plus_days(14 * step)
    :monthly => first.plus_months(step)
  }
}

fn insert_new(edit db: State, wanted: [Date]) -> Int {
  claim identical(db, State { ..old db, dates: db.dates })
  claim every date: Date {
    is_kept_or_opened((old db).dates.row(date), db.dates.row(date))
  }

  claim every date: Date {
    wanted.has(date) or db.dates.row(date) == (old db).dates.row(date)
  }

  var added = 0
  for date in wanted {
    if db.dates.has(date) { continue }
    db.dates.insert(date, :open)
    added += 1
  }

  added
}

spec fn is_kept_or_opened(was: Slot?, now: Slot?) -> Bool {
  now == was or (was is none and now == Slot.open)
}

// This gives no warning about today's piece. Removing today's date says that there's no issue
// today.
export mutation remove(_: Staff, edit db: State, edit tx: Tx, date: Date) {
  schedule.catch_up(edit db, tx.now)
  days.check_open(db, date)
  db.dates.remove(date)
}

export mutation move(_: Staff, edit db: State, edit tx: Tx, opened: Opened, day: Date) {
  claim promises.leaves_pieces_alone(old db, db)

  // The issue goes to a free day, with its pin if it has one.
  claim if succeeds {
    (old db).dates.row(day) is none
      and db.dates.row(day) == (old db).dates.row(opened.date)
      and db.dates.row(opened.date) is none
  }

  move_issue(edit db, tx.now, opened, day)
}

export query preview_move(_: Staff, db: State, now: Now, opened: Opened, day: Date) -> Trial {
  preview.try_out(db, now, opened.date, (edit after) => move_issue(edit after, now, opened, day))
}

fn move_issue(edit db: State, now: Moment, opened: Opened, day: Date) {
  today = schedule.catch_up(edit db, now)
  days.check_as_opened(db, opened)
  slot = days.coming_slot(db, opened.date)
  days.check_free(db, day)
  days.check_coming(day, today)
  if slot is :pinned(id) and not may_fill(db, id, day) {
    fail calls.invalid("That day is outside the pinned piece's window.", field: "day")
  }

  db.dates.remove(opened.date)
  db.dates.insert(day, slot)
  db.count_revision(opened.date)
  db.count_revision(day)
}

fn may_fill(db: State, id: Str, day: Date) -> Bool {
  db.pieces.get(id) is some(saved) and saved.status is :approved and saved.window.includes(day)
}

// Closes today's issue before midnight would, so that a later approval can't change it.
export mutation mark_sent(_: Staff, edit db: State, edit tx: Tx, date: Date, id: Text) {
  today = schedule.catch_up(edit db, tx.now)
  _ = days.coming_slot(db, date)
  if date != today {
    fail calls.invalid("An issue can only be marked as sent on its own date.")
  }

  if todays_piece.of(db, tx.now) != id {
    fail calls.invalid(
      "Today's piece has changed. If you sent the earlier one, pin it to today first."
    )
  }

  db.dates.put(date, :sent(id))
}

// Says that an issue which nobody marked did go out with the piece that midnight recorded.
export mutation confirm(_: Staff, edit db: State, edit tx: Tx, date: Date, id: Text) {
  schedule.catch_up(edit db, tx.now)
  if db.dates.get(date) != Slot.unconfirmed(id) {
    fail calls.invalid("That issue is no longer waiting to be confirmed.")
  }

  db.dates.put(date, :sent(id))
}
