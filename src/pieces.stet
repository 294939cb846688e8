// What people read about pieces.
import server/backend { Now, User }
import ./access
import ./account
import ./cards { PieceCard }
import ./history { Step }
import ./schedule { Schedule }
import ./state { State }
import ./workflow { Action }

pub data HistoryLine { who: Text, at: Moment, step: Step }

// Someone who may not read the piece gets no text and no history.
pub data PieceDetail {
  card: PieceCard,
  text: Text?,
  history: List<HistoryLine>,
  allowed: List<Action>,
}

export query one(user: User, db: State, now: Now, id: Text) -> PieceDetail {
  current = Schedule(db, now)
  PieceDetail {
    card: cards.of_piece(db, current, id),
    text: access.content(db, user, id)?.text,
    history: newest_history(db, user, id),
    allowed: workflow.allowed(db, user, id, current.today),
  }
}

fn newest_history(db: State, user: User, id: Str) -> List<HistoryLine> {
  db.events.all().under(id).reversed().values().filter_map(stored => {
    event = try access.unseal(user, stored)
    some(HistoryLine { who: account.name_of(db, event.user_id), at: event.at, step: event.step })
  })
}
