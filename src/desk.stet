// What's waiting for one person.
import server/backend { Now, User }
import ./access
import ./cards { PieceCard }
import ./schedule { Schedule }
import ./state { State }

// Only an editor has `to_review`. In both lists, the piece that expires soonest is first.
pub data Desk { to_review: List<PieceCard>?, mine: List<PieceCard> }

export query get(user: User, db: State, now: Now) -> Desk { desk_of(db, user, now) }

// How many pieces are waiting for this person to review them, or have been returned to them.
export query waiting_count(user: User, db: State, now: Now) -> Int {
  Desk { to_review, mine } = desk_of(db, user, now)
  (to_review?.size else 0) + mine.count(card => card.stage is :returned)
}

fn desk_of(db: State, user: User, now: Moment) -> Desk {
  by_expiry = cards.of_all_pieces(db, Schedule(db, now)).sorted_by(card => card.window.latest)
  Desk {
    to_review: if access.is_editor(user) {
      by_expiry.filter(card => card.stage is :submitted)
    } else {
      none
    },
    mine: by_expiry.filter(card => access.is_writer(user, access.any_piece(db, card.id))),
  }
}
