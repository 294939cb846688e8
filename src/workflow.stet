// What can be done to a piece as it stands. access.stet says who may do it.
import calls
import time { Date }
import server/backend { User }
import ./access
import ./filling { Slot }
import ./piece { Piece, Status }
import ./promises
import ./schedule { Schedule }
import ./state { State }

pub type Action = revise | delete | submit | take_back | approve | send_back | pin

// Whether a writer would take their approved piece off the calendar by doing this.
fn Action.withdraws(self) -> Bool { self is :revise | :take_back | :delete }

// Every change to a piece begins here. This returns the piece if `user` can do `action` to it now.
pub fn begin(edit db: State, user: User, now: Moment, id: Str, action: Action) -> Piece {
  claim if succeeds and action is :revise | :delete | :submit | :take_back {
    not promises.shows(schedule.plan(old db), (old db).today(now), id)
  }

  today = schedule.catch_up(edit db, now)
  saved = access.piece_for(db, user, id, action)

  // The calendar is only filled if the hold could apply, and the text only read if it matters.
  is_held = action.withdraws()
    and saved.status is :approved
    and db.dates.has(today)
    and filling.has_issue(schedule.plan(db), today, id)
  has_text = action is :submit and access.has_text(db, user, id)
  if obstacle(saved, action, today, db.slot_holding(id), is_held, has_text) is some(reason) {
    fail calls.invalid(reason)
  }

  saved
}

// Whether `begin` would accept `action`, so that the page offers just that. A query can't catch up,
// so this asks the schedule, which has the dates that have passed since the last save.
pub fn is_allowed(
  user: User,
  id: Str,
  saved: Piece,
  action: Action,
  current: Schedule,
  has_text: Bool,
) -> Bool {
  (slot, is_held) = (current.slot_of(id), current.is_held_today(id))
  access.refusal(user, saved, action) is none
    and obstacle(saved, action, current.today, slot, is_held, has_text) is none
}

pub const needs_text = "A piece needs some text before it goes to the editor."

// Returns why `action` can't be done now, or none if it can. `slot` is the piece's, as of today.
fn obstacle(
  saved: Piece,
  action: Action,
  today: Date,
  slot: Slot?,
  is_held: Bool,
  has_text: Bool,
) -> Str? {
  match slot {
    none | some(:open) => {}
    some(:pinned(_)) => return "This piece is pinned to a date. An editor has to unpin it first."
    some(_) => return "This piece has been published, so it can't be changed."
  }

  // The editor may have sent it already, without marking the issue.
  if is_held and action.withdraws() {
    return "This piece goes out today, so it can't be changed. An editor has to return it first."
  }

  if status_obstacle(action, saved.status) is some(reason) { return reason }
  if action is :submit | :approve and saved.window.has_passed(today) {
    return "This piece's latest date has passed, so its writer has to choose a new one."
  }

  if action is :submit and not has_text { return needs_text }
  none
}

// The first row that matches wins.
table status_obstacle(action: Action, status: Status) -> Str? {
  :revise or :delete | _                       => none
  :pin               | :approved               => none
  :pin               | _                       => "Only an approved piece can be pinned."
  :submit            | :draft or :returned     => none
  :submit            | _                       => "This piece has already been submitted."
  :approve           | :approved               => "This piece has already been approved."
  _                  | :submitted or :approved => none
  _                  | :returned               => "This piece has been returned to its writer."
  _                  | :draft                  => "This piece is with its writer, as a draft."
}
