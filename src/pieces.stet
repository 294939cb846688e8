// What people read about pieces.
import time
import server/backend { Now, User }
import ../share/date_window { DateWindow }
import ./access
import ./account
import ./history { Step }
import ./piece { Version }
import ./state { State }
import ./workflow { Action }

pub data HistoryLine { who: Text, at: Moment, step: Step }

// Someone who may not read the piece gets no text and no history.
pub data PieceDetail {
  title: Text,
  window: DateWindow,
  version: Version,
  text: Text?,
  history: List<HistoryLine>,
  allowed: List<Action>,
}

export query one(user: User, db: State, now: Now, id: Text) -> PieceDetail {
  saved = access.any_piece(db, id)
  PieceDetail {
    title: saved.title,
    window: saved.window,
    version: saved.version(id),
    text: access.content(db, user, id)?.text,
    history: newest_history(db, user, id),
    allowed: Action.all.filter(action => {
      access.refusal(user, saved, action) is none
        and workflow.obstacle(saved, action, time.date(now)) is none
    }),
  }
}

fn newest_history(db: State, user: User, id: Str) -> List<HistoryLine> {
  db.events.all().under(id).reversed().values().filter_map(stored => {
    event = try access.unseal(user, stored)
    some(HistoryLine { who: account.name_of(db, event.user_id), at: event.at, step: event.step })
  })
}
