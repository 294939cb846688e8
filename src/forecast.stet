// What would happen if everyone stopped writing.
import time { Date }
import server/backend { Now, User }
import ./cards { IssueCard, PieceCard }
import ./filling { Candidate }
import ./schedule { Schedule }
import ./state { State }

// In each list of pieces, the one that expires soonest is first.
pub data Forecast {
  today: Date,
  coming: List<IssueCard>,
  first_empty: Date?,
  could_fill: List<PieceCard>,
  at_risk: List<PieceCard>,
  reserve: List<PieceCard>,
}

export query get(_: User, db: State, now: Now) -> Forecast {
  current = Schedule(db, now)
  first_empty = current.first_empty()
  by_expiry = cards.of_all_pieces(db, current).sorted_by(card => card.window.latest)
  Forecast {
    today: current.today,
    coming: current.coming().map(issue => cards.of_issue(db, current, issue)),
    first_empty,
    could_fill: by_expiry.filter(
      card => first_empty is some(gap) and could_fill(current, card, gap)
    ),
    at_risk: by_expiry.filter(card => card.stage is :at_risk),
    reserve: by_expiry.filter(card => card.stage is :reserve),
  }
}

fn could_fill(current: Schedule, card: PieceCard, gap: Date) -> Bool {
  if not card.stage.is_unfinished() or card.window.earliest > gap { return false }
  if card.window.includes(gap) { return true }

  // It expires before the gap, but by taking an earlier date it may free a piece that lasts.
  issues = current.if_approved(Candidate { id: card.id, window: card.window })
  issues.any(issue => issue.date == gap and issue.piece_id is not none)
}
