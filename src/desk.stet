// What's waiting for one person.
import server/backend { Now, User }
import ./access
import ./cards { IssueCard, PieceCard }
import ./schedule { Schedule }
import ./state { State }

// Only an editor has `to_confirm`, whose oldest issue is first, or `to_review`. In both lists of
// pieces, the one that expires soonest is first.
pub data Desk { to_confirm: List<IssueCard>, to_review: List<PieceCard>?, mine: List<PieceCard> }

export query get(user: User, db: State, now: Now) -> Desk { desk_of(db, user, now) }

// How much is waiting for this person to confirm it or review it, or has been returned to them.
export query waiting_count(user: User, db: State, now: Now) -> Int {
  Desk { to_confirm, to_review, mine } = desk_of(db, user, now)
  to_confirm.size + (to_review?.size else 0) + mine.count(card => card.stage is :returned)
}

fn desk_of(db: State, user: User, now: Moment) -> Desk {
  current = Schedule(db, now)
  by_expiry = cards.of_all_pieces(db, current).sorted_by(card => card.window.latest)
  Desk {
    to_confirm: if access.is_editor(user) {
      cards.of_issues(db, current, current.issues.filter(issue => issue.slot is :unconfirmed(_)))
    } else {
      []
    },
    to_review: if access.is_editor(user) {
      by_expiry.filter(card => card.stage is :submitted)
    } else {
      none
    },
    mine: by_expiry.filter(card => access.is_writer(user, access.any_piece(db, card.id))),
  }
}
