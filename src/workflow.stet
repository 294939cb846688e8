// What can be done to a piece as it stands, whoever is asking. access.stet says who may do it.
import calls
import time { Date }
import ./piece { Piece, Status }

pub type Action = revise | delete | submit | take_back | approve | send_back

// Returns why `action` can't be done now, or none if it can.
pub fn obstacle(saved: Piece, action: Action, today: Date) -> Str? {
  if status_obstacle(action, saved.status) is some(reason) { return reason }
  if action is :submit | :approve and saved.window.has_passed(today) {
    return "This piece's latest date has passed, so its writer has to choose a new one."
  }

  none
}

pub fn check(saved: Piece, action: Action, today: Date) {
  if obstacle(saved, action, today) is some(reason) { fail calls.invalid(reason) }
}

// The first row that matches wins.
table status_obstacle(action: Action, status: Status) -> Str? {
  :revise or :delete | _                       => none
  :submit            | :draft or :returned     => none
  :submit            | _                       => "This piece has already been submitted."
  :approve           | :approved               => "This piece has already been approved."
  _                  | :submitted or :approved => none
  _                  | :returned               => "This piece has been returned to its writer."
  _                  | :draft                  => "This piece is with its writer, as a draft."
}
