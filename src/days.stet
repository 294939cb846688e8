// Which days an issue may have, and whether the issue on a day can still be changed.
import calls { CallError }
import time { Date }
import ./filling { Slot }
import ./state { State }

// ## A day for an issue

// This catches a mistyped year, and bounds the work of filling the calendar.
const max_months_away = 60

pub fn is_too_far_ahead(day: Date, today: Date) -> Bool {
  today.plus_months(max_months_away) is some(limit) and day > limit
}

pub fn too_far_ahead() -> CallError { calls.invalid("The calendar only goes five years ahead.") }

// `field` is the one that the form shows the refusal beside.
pub fn already_on_calendar(field: Str) -> CallError {
  calls.invalid("That's already on the calendar.", field: field)
}

pub fn check_free(db: State, day: Date) {
  if db.dates.has(day) { fail already_on_calendar("day") }
}

pub fn check_coming(day: Date, today: Date, field: Str = "day") {
  if day < today {
    fail calls.invalid("That date has already passed.", field: field)
  }

  if is_too_far_ahead(day, today) { fail too_far_ahead() }
}

pub fn check_recent(day: Date, today: Date) {
  if today.plus_months(-max_months_away) is some(limit) and day < limit {
    fail calls.invalid("The calendar only goes five years back.", field: "day")
  }
}

// The days up to `last` that an editor could add, in order.
pub fn free_until(db: State, today: Date, last: Date) -> List<Date> {
  var free = List<Date>()
  for step in 0..=time.days_between(today, last) {
    day = today.plus_days(step) else panic("it's no later than `last`")
    if not db.dates.has(day) and not is_too_far_ahead(day, today) { free.push(day) }
  }

  free
}

// ## The issue that's on a day

// An issue as it was when an editor opened a form about it.
pub data Opened { date: Date, revision: Int }

pub fn check_as_opened(db: State, opened: Opened) {
  if db.revision_of(opened.date) != opened.revision {
    fail calls.invalid(
      "This issue has been changed since you opened this form. Close it, and look again."
    )
  }
}

pub fn saved_slot(db: State, date: Date) -> Slot {
  db.dates.get(date) else fail calls.invalid("That date isn't on the calendar.")
}

pub fn coming_slot(db: State, date: Date) -> Slot {
  slot = saved_slot(db, date)
  if slot.is_closed() {
    fail calls.invalid("That issue has gone out, so only a correction can change it.")
  }

  slot
}

pub fn check_open(db: State, date: Date) {
  if coming_slot(db, date) is not :open {
    fail calls.invalid("A piece is pinned to that date. Unpin it first.")
  }
}
