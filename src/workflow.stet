// What can be done to a piece as it stands. access.stet says who may do it.
import calls
import time { Date }
import server/backend { User }
import ./access
import ./filling { Slot }
import ./piece { Piece, Status }
import ./promises
import ./schedule { Schedule }
import ./state { State }
import ./todays_piece

pub type Action = revise | delete | submit | take_back | approve | send_back | pin

// Whether a writer would take their approved piece off the calendar by doing this.
fn Action.withdraws(self) -> Bool { self is :revise | :take_back | :delete }

// Where a piece is on the calendar. It's `movable` if it has no date, or is only planned for one
// after today.
pub type Place = movable | goes_out_today | pinned | published

fn place_of(id: Str, slot: Slot?, todays_id: Text?) -> Place {
  match slot {
    none | some(:open) => if todays_id == id { :goes_out_today } else { :movable }
    some(:pinned(_)) => :pinned
    some(_) => :published
  }
}

// All that decides what can be done to a piece.
pub data Situation { saved: Piece, place: Place, has_text: Bool, today: Date }

// A query can't catch up, so this asks the schedule, which has the dates that have passed since the
// last save.
pub fn situation_in(current: Schedule, id: Str, saved: Piece, has_text: Bool) -> Situation {
  place = place_of(id, current.slot_of(id), current.todays_piece())
  Situation { saved, place, has_text, today: current.today }
}

// Whether `begin` would accept `action`, so that the page offers just that.
pub fn is_allowed(user: User, action: Action, situation: Situation) -> Bool {
  access.refusal(user, situation.saved, action) is none and obstacle(action, situation) is none
}

// Every change to a piece begins here. This returns the piece if `user` can do `action` to it now.
pub fn begin(edit db: State, user: User, now: Moment, id: Str, action: Action) -> Piece {
  claim if succeeds and action is :revise | :delete | :submit | :take_back {
    not promises.shows(schedule.plan(old db), (old db).today(now), id)
  }

  // Nothing is done to a piece that's pinned or has gone out.
  claim every date: Date { fails or promises.held_on(db, date) != id }

  today = schedule.catch_up(edit db, now)
  saved = access.piece_for(db, user, id, action)
  prove db.today(now) == today
  prove every issue in schedule.plan(old db) {
    if issue.date == today and issue.piece_id == id {
      promises.shows(schedule.plan(db), today, id)
        and (saved.status is :approved or promises.held_on(db, today) == id)
    }
  }

  // The calendar is only filled, and the text only read, if that matters to this action.
  is_withdrawal = action.withdraws() and saved.status is :approved
  todays_id = if is_withdrawal { todays_piece.of(db, now) } else { none }
  has_text = action is :submit and access.has_text(db, user, id)
  place = place_of(id, db.slot_holding(id), todays_id)
  if obstacle(action, Situation { saved, place, has_text, today }) is some(reason) {
    fail calls.invalid(reason)
  }

  saved
}

pub const needs_text = "A piece needs some text before it goes to the editor."

// Returns why `action` can't be done now, or none if it can.
fn obstacle(action: Action, situation: Situation) -> Str? {
  Situation { saved, place, has_text, today } = situation
  if place_obstacle(action, place) is some(reason) { return reason }
  if status_obstacle(action, saved.status) is some(reason) { return reason }
  if action is :submit | :approve and saved.window.has_passed(today) {
    return "This piece's latest date has passed, so its writer has to choose a new one."
  }

  if action is :submit and not has_text { return needs_text }
  none
}

fn place_obstacle(action: Action, place: Place) -> Str? {
  match place {
    :pinned => "This piece is pinned to a date. An editor has to unpin it first."
    :published => "This piece has been published, so it can't be changed."

    // The editor may have sent it already, without marking the issue.
    :goes_out_today if action.withdraws() =>
      "This piece goes out today, so it can't be changed. An editor has to return it first."
    :goes_out_today | :movable => none
  }
}

// The first row that matches wins.
table status_obstacle(action: Action, status: Status) -> Str? {
  :revise or :delete | _                       => none
  :pin               | :approved               => none
  :pin               | _                       => "Only an approved piece can be pinned."
  :submit            | :draft or :returned     => none
  :submit            | _                       => "This piece has already been submitted."
  :approve           | :approved               => "This piece has already been approved."
  _                  | :submitted or :approved => none
  _                  | :returned               => "This piece has been returned to its writer."
  _                  | :draft                  => "This piece is with its writer, as a draft."
}
