// What would happen if everyone stopped writing.
import time { Date }
import server/backend { Now, User }
import ./cards { IssueCard, PieceCard }
import ./schedule { Schedule }
import ./state { State }

// In each list of pieces, the one that expires soonest is first.
pub data Forecast {
  today: Date,
  coming: List<IssueCard>,
  first_empty: Date?,
  could_fill: List<PieceCard>,
  at_risk: List<PieceCard>,
  reserve: List<PieceCard>,
}

export query get(_: User, db: State, now: Now) -> Forecast {
  current = Schedule(db, now)
  coming = current.coming().map(issue => cards.of_issue(db, current, issue))
  needed = dates_worth_taking(coming)
  by_expiry = cards.of_all_pieces(db, current).sorted_by(card => card.window.latest)
  Forecast {
    today: current.today,
    coming,
    first_empty: current.first_empty(),
    could_fill: by_expiry.filter(card => {
      card.stage.is_unfinished() and needed.any(date => card.window.includes(date))
    }),
    at_risk: by_expiry.filter(card => card.stage is :at_risk),
    reserve: by_expiry.filter(card => card.stage is :reserve),
  }
}

// The dates on which one more piece would fill the first empty date. That's the empty date itself,
// and each earlier one whose piece could move on to another of these.
fn dates_worth_taking(coming: [IssueCard]) -> List<Date> {
  gap_at = coming.find_where(issue => issue.piece is none) else return []
  var earliest = coming[gap_at].date
  var found: List<Date> = [earliest]
  for issue in reverse coming[..gap_at] {
    if issue.piece is some(piece)
        and piece.stage is not :pinned
        and piece.window.includes(earliest) {
      earliest = issue.date
      found.push(earliest)
    }
  }

  found
}
