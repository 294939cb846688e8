// A correction, as it's saved. Everyone may see all of it.
import time { Date }

pub type Reason = Text
  where not it.is_blank() and it.char_count() <= 200, "Give a reason of up to 200 characters."

// What really became of an issue.
pub type Outcome =
  | went_out(day: Date, piece_id: Text)
  | went_empty(day: Date)
  | still_to_go(day: Date)
  | called_off

pub fn Outcome.day(self) -> Date? {
  match self {
    :went_out(day, _) | :went_empty(day) | :still_to_go(day) => day
    :called_off => none
  }
}

pub fn Outcome.piece_id(self) -> Text? {
  if self is :went_out(_, id) { id } else { none }
}

// `date` and `piece_id` are what the record said before, so there's no date if the issue wasn't on
// the calendar. No title is kept, since it would outlast a piece that's deleted.
pub data Correction {
  user_id: Text,
  at: Moment,
  date: Date?,
  piece_id: Text?,
  outcome: Outcome,
  reason: Reason,
}
