// What everyone is shown of a piece and of a publication date.
import time { Date }
import ../share/date_window { DateWindow }
import ../share/stage { Stage }
import ./access
import ./account
import ./filling { Issue }
import ./piece { Version }
import ./schedule { Schedule }
import ./state { State }

// `date` is the one that the piece fills.
pub data PieceCard {
  key id: Text,
  title: Text,
  writer: Text,
  window: DateWindow,
  stage: Stage,
  date: Date?,
  version: Version,
}

pub data IssueCard { key date: Date, piece: PieceCard? }

pub fn of_piece(db: State, current: Schedule, id: Str) -> PieceCard {
  saved = access.any_piece(db, id)
  PieceCard {
    id,
    title: saved.title,
    writer: account.name_of(db, saved.writer_id),
    window: saved.window,
    stage: current.stage_of(id, saved),
    date: current.date_of(id),
    version: saved.version(id),
  }
}

pub fn of_all_pieces(db: State, current: Schedule) -> List<PieceCard> {
  db.pieces.all().keys().map(id => of_piece(db, current, id))
}

pub fn of_issue(db: State, current: Schedule, issue: Issue) -> IssueCard {
  IssueCard { date: issue.date, piece: issue.piece_id.map(id => of_piece(db, current, id)) }
}
