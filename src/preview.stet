// What an editor is told before they move or correct an issue. The change is made to a copy of the
// State, by the code that would save it.
import calls { CallError }
import time { Date }
import ../share/warning { Swap }
import ./cards { PieceCard }
import ./filling { Issue }
import ./schedule { Schedule }
import ./state { State }
import ./todays_piece

// `displaced` has each piece that would lose its place, as it would then be. The issue's own piece
// is first, and then any that would have no date.
pub data Preview { first_empty: Date?, displaced: List<PieceCard>, todays_swap: Swap? }

// A refusal is an answer too, since a page keeps showing a query's last result if it starts to
// fail.
pub type Trial = allowed(Preview) | refused(reason: Text)

// `date` is that of the issue that's changed.
pub fn try_out(
  db: State,
  now: Moment,
  date: Date,
  change: fn(edit State) fails CallError,
) -> Trial {
  var after = copy db

  // allow(lost-edit): This is a dry run.
  change(edit after) catch refusal { return :refused(refusal.message) }
  :allowed(compare(db, after, now, date))
}

fn compare(before: State, after: State, now: Moment, date: Date) -> Preview {
  (was, then) = (Schedule(before, now), Schedule(after, now))
  own_id = was.piece_on(date)
  displaced = was.issues
    .filter_map(issue => if_displaced(after, then, issue))
    .sorted_by(card => (card.id != own_id, card.date is not none))

  Preview {
    first_empty: then.first_empty(),
    displaced,
    todays_swap: todays_piece.swap(after, was.todays_piece(), then.todays_piece()),
  }
}

fn if_displaced(after: State, then: Schedule, issue: Issue) -> PieceCard? {
  card = cards.of_piece(after, then, try issue.piece_id)
  is_in_place = card.date == issue.date and (card.stage is :published) == issue.slot.is_closed()
  if is_in_place { none } else { card }
}
