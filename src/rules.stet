// The rules that every change has to follow, which `State.rules` names and enforces. Each is given
// the State as it was before the change and as it is after.
import time { Date }
import server/private_rows { Private }
import server/saved_state { Tx }
import ./correction { Correction }
import ./filling { Slot }
import ./piece { Piece }
import ./roles { Role }
import ./schedule
import ./state { State }

fn is_by_editor(tx: Tx) -> Bool { tx.role >= Role.editor.rank() }

pub fn only_editors_name_others(before: State, after: State, tx: Tx) -> Bool {
  is_by_editor(tx) or after.names.all_changes(before.names, (id, _, _) => id == tx.user_id)
}

pub fn disabled_follows_the_accounts(before: State, after: State, tx: Tx) -> Bool {
  after.disabled.all_changes(before.disabled, (id, _, row) => {
    (row is not none) == (tx.members.get(id)?.disabled == true)
  })
}

// ## Pieces

// `edits_are_revisions` makes the revision stand for the title, the window and the text.
pub fn only_writers_edit(before: State, after: State, tx: Tx) -> Bool {
  after.pieces.all_changes(
    before.pieces,
    (_, old_piece, new_piece) => match (old_piece, new_piece) {
      (some(was), some(now)) => now.writer_id == was.writer_id
        and (now.revision == was.revision or was.writer_id == tx.user_id)
      (some(only), none) | (none, some(only)) => only.writer_id == tx.user_id
      (none, none) => true
    },
  )
}

pub fn edits_are_revisions(before: State, after: State) -> Bool {
  after.pieces.all_changes(before.pieces, (_, old_piece, new_piece) => {
    (some(was), some(now)) = (old_piece, new_piece) else return true
    now.revision > was.revision
      or (now.revision == was.revision and now.title == was.title and now.window == was.window)
  })
    and after.texts.all_changes(before.texts, (id, _, _) => {
      after.pieces.get(id)?.revision != before.pieces.get(id)?.revision
    })
}

pub fn approvals_are_of_what_was_submitted(before: State, after: State, tx: Tx) -> Bool {
  after.pieces.all_changes(before.pieces, (_, old_piece, new_piece) => {
    now = new_piece else return true
    if now.status is not :approved or old_piece == new_piece { return true }
    is_by_editor(tx)
      and old_piece is some(was)
      and was.status is :submitted
      and was.revision == now.revision
  })
}

pub fn statuses_are_set_by_the_right_person(before: State, after: State, tx: Tx) -> Bool {
  after.pieces.all_changes(before.pieces, (_, old_piece, new_piece) => {
    now = new_piece else return true
    if old_piece?.status == now.status { return true }
    if now.status is :approved | :returned { is_by_editor(tx) } else { now.writer_id == tx.user_id }
  })
}

// A private row opens for its owner, so this decides who may read a text or a note.
pub fn private_rows_are_the_writers(before: State, after: State) -> Bool {
  after.texts.all_changes(before.texts, (id, _, row) => is_the_writers(after, id, row))
    and after.reviewed.all_changes(before.reviewed, (id, _, row) => is_the_writers(after, id, row))
    and after.events.all_changes(before.events, (key, _, row) => is_the_writers(after, key.0, row))
}

fn is_the_writers<T>(db: State, piece_id: Str, row: Private<T>?) -> Bool {
  row is none or row?.owner == db.pieces.get(piece_id)?.writer_id
}

pub fn history_is_kept(before: State, after: State) -> Bool {
  after.events.all_changes(
    before.events,
    (key, old_event, _) => old_event is none or not after.pieces.has(key.0),
  )
}

pub fn deleted_pieces_leave_no_text(before: State, after: State) -> Bool {
  after.pieces.all_changes(before.pieces, (id, _, new_piece) => {
    new_piece is not none or not (after.texts.has(id) or after.reviewed.has(id))
  })
}

// ## Dates

// Anyone's change may close a date that has passed, but not confirm it.
pub fn only_editors_change_dates(before: State, after: State, tx: Tx) -> Bool {
  if is_by_editor(tx) { return true }
  after.zone_name == before.zone_name
    and after.dates.all_changes(before.dates, (date, old_slot, new_slot) => {
      date < before.today(tx.now)
        and old_slot is not none
        and new_slot is some(:unconfirmed(_) | :missed)
    })
}

pub fn closed_dates_are_fixed(before: State, after: State) -> Bool {
  after.dates.all_changes(before.dates, (date, old_slot, new_slot) => match old_slot {
    _ if is_corrected(before, after, date) => true
    some(:unconfirmed(id)) => new_slot == Slot.sent(id)
    some(:sent(_) | :missed) => false
    some(:open | :pinned(_)) | none => true
  })
}

// A pin goes with its issue if that's moved to a free day.
pub fn pins_stay_put(before: State, after: State, tx: Tx) -> Bool {
  after.dates.all_changes(before.dates, (date, old_slot, new_slot) => {
    some(:pinned(id)) = old_slot else return true

    // Its day is over, so it was sent, though that hadn't been saved yet.
    if is_corrected(before, after, date) { return true }
    new_slot == Slot.sent(id)
      or new_slot == Slot.unconfirmed(id)
      or (new_slot == Slot.open and is_by_editor(tx))
      or (new_slot is none and is_by_editor(tx) and is_pinned_to_new_date(before, after, id))
  })
}

fn is_pinned_to_new_date(before: State, after: State, id: Str) -> Bool {
  after.dates.find(it => it.piece, id) is some((date, :pinned(_))) and not before.dates.has(date)
}

// A piece is held by the date that it's saved on, once it's pinned or has gone out.
pub fn held_pieces_are_fixed(before: State, after: State) -> Bool {
  after.pieces.all_changes(
    before.pieces,
    (id, old_piece, _) => old_piece is none or after.slot_holding(id) is none,
  )
}

pub fn held_pieces_fit(before: State, after: State) -> Bool {
  after.dates.all_changes(before.dates, (date, old_slot, new_slot) => {
    id = new_slot?.piece_id() else return true
    if old_slot?.piece_id() == id { return true }
    after.pieces.get(id) is some(held) and held.status is :approved and held.window.includes(date)
  })
}

// ## Corrections

// The correction that a change adds, if it adds one.
fn new_correction(before: State, after: State) -> Correction? {
  number = before.corrections.size()
  if before.corrections.has(number) { none } else { after.corrections.get(number) }
}

// The rules that make an exception for this date rely on `correction_is_truthful`.
fn is_corrected(before: State, after: State, date: Date) -> Bool {
  new_correction(before, after)?.date == date
}

pub fn corrections_are_only_added(before: State, after: State) -> Bool {
  after.corrections.all_changes(before.corrections, (number, was, _) => {
    was is none and number == before.corrections.size()
  })
}

pub fn correction_is_truthful(before: State, after: State, tx: Tx) -> Bool {
  made = new_correction(before, after) else return true
  if not is_by_editor(tx) or made.user_id != tx.user_id or made.at != tx.now { return false }

  date = made.date else return records_a_free_day(before, after, tx, made)
  is_past = date < before.today(tx.now) or before.dates.get(date)?.is_closed() == true
  if not is_past or not filling.has_issue(schedule.plan(before), date, made.piece_id) {
    return false
  }

  (day, slot) = match made.outcome {
    :went_out(day, id) => (day, Slot.sent(id))
    :went_empty(day) => (day, Slot.missed)
    :still_to_go(day) => (day, Slot.open)
    :called_off => return not after.dates.has(date)
  }

  after.dates.get(day) == slot
    and (day == date or not (before.dates.has(day) or after.dates.has(date)))
}

fn records_a_free_day(before: State, after: State, tx: Tx, made: Correction) -> Bool {
  (day, slot) = match made.outcome {
    :went_out(day, id) => (day, Slot.sent(id))
    :went_empty(day) => (day, Slot.missed)
    :still_to_go(_) | :called_off => return false
  }

  made.piece_id is none
    and day < before.today(tx.now)
    and not before.dates.has(day)
    and after.dates.get(day) == slot
}

// ## Time

// An editor can send an issue on its own day, and nothing else closes it until that day is over.
// One that's closed already may be in the future, after a move to a zone that's farther west.
pub fn dates_are_not_closed_early(before: State, after: State, tx: Tx) -> Bool {
  after.dates.all_changes(before.dates, (date, old_slot, new_slot) => match new_slot {
    some(:sent(_)) => date <= before.today(tx.now) or old_slot?.is_closed() == true
    some(:unconfirmed(_) | :missed) => date < before.today(tx.now)
    some(:open | :pinned(_)) | none => true
  })
}

// A mistyped year never reaches the calendar. A date that's already there may be any age.
pub fn new_dates_are_near(before: State, after: State, tx: Tx) -> Bool {
  today = before.today(tx.now)
  after.dates.all_changes(before.dates, (date, old_slot, _) => {
    old_slot is not none
      or (today.plus_months(-60) else date) <= date <= (today.plus_months(60) else date)
  })
}

// An editor's return is all that can happen to today's piece, even if that editor wrote it.
pub fn todays_piece_is_only_returned(before: State, after: State, tx: Tx) -> Bool {
  today = before.today(tx.now)
  if not before.dates.has(today) { return true }
  after.pieces.all_changes(before.pieces, (id, old_piece, new_piece) => {
    was = old_piece else return true
    was.status is not :approved
      or new_piece == Piece { ..was, status: :returned }
      or not filling.has_issue(schedule.plan(before), today, id)
  })
}

// A change that moved today past a coming date would have the next change close it.
pub fn no_date_is_skipped(before: State, after: State, tx: Tx) -> Bool {
  today = after.today(tx.now)
  today <= before.today(tx.now) or not after.has_unclosed_date_before(today)
}

pub fn dates_are_closed_as_shown(before: State, after: State) -> Bool {
  // Most changes close no date, and needn't fill the calendar.
  if after.dates.all_changes(before.dates, (_, _, slot) => slot?.is_closed() != true) {
    return true
  }

  shown = schedule.plan(before)
  after.dates.all_changes(before.dates, (date, _, new_slot) => {
    slot = new_slot else return true
    not slot.is_closed()
      or filling.has_issue(shown, date, slot.piece_id())
      or new_correction(before, after)?.outcome.day() == date
  })
}

// This stops a mutation that forgets `schedule.catch_up` from rewriting the past.
pub fn past_dates_are_closed(before: State, after: State, tx: Tx) -> Bool {
  is_plan_unchanged = after.zone_name == before.zone_name
    and after.pieces.all_changes(before.pieces, (_, _, _) => false)
    and after.dates.all_changes(before.dates, (_, _, _) => false)

  is_plan_unchanged or not after.has_unclosed_date_before(before.today(tx.now))
}

pub fn past_dates_are_not_removed(before: State, after: State, tx: Tx) -> Bool {
  after.dates.all_changes(
    before.dates,
    (date, _, slot) => slot is not none
      or date >= before.today(tx.now)
      or is_corrected(before, after, date),
  )
}
