// What everyone is shown of a piece and of a publication date.
import time { Date }
import ../share/date_window { DateWindow }
import ../share/stage { Stage }
import ./access
import ./account
import ./filling { Issue }
import ./piece { Version }
import ./promises
import ./schedule { Schedule }
import ./state { State }

// `date` is the one that the piece fills.
pub data PieceCard {
  key id: Text,
  title: Text,
  writer: Text,
  window: DateWindow,
  stage: Stage,
  date: Date?,
  version: Version,
}

pub data IssueCard { key date: Date, piece: PieceCard?, is_unconfirmed: Bool, revision: Int }

// Whether a card has its piece's own title, window, version and stage.
pub spec fn is_accurate(db: State, current: Schedule, card: PieceCard) -> Bool {
  db.pieces.row(card.id) is some(saved)
    and card.title == saved.title
    and card.window == saved.window
    and card.version == Version { id: card.id, revision: saved.revision, status: saved.status }
    and promises.is_at_stage(current.issues, current.today, card.id, saved, card.stage)
}

pub fn of_piece(db: State, current: Schedule, id: Str) -> PieceCard {
  claim succeeds == (db.pieces.row(id) is not none)
  claim if succeeds { result.id == id and is_accurate(db, current, result) }
  claim if succeeds { result.date == current.date_of(id) }

  saved = access.any_piece(db, id)
  PieceCard {
    id,
    title: saved.title,
    writer: account.name_of(db, saved.writer_id),
    window: saved.window,
    stage: current.stage_of(id, saved),
    date: current.date_of(id),
    version: saved.version(id),
  }
}

pub spec fn has_card(shown: [PieceCard], id: Str) -> Bool {
  any card in shown { card.id == id }
}

pub fn of_all_pieces(db: State, current: Schedule) -> List<PieceCard> {
  claim never fails
  claim if succeeds {
    every card in result { is_accurate(db, current, card) }
  }

  claim if succeeds {
    every id: Text { db.pieces.row(id) is none or has_card(result, id) }
  }

  db.pieces.all().keys().map(id => of_piece(db, current, id))
}

pub fn of_issues(db: State, current: Schedule, issues: [Issue]) -> List<IssueCard> {
  claim if succeeds { are_of_issues(result, issues) }
  claim if fails {
    any issue in issues { issue.piece_id is some(id) and db.pieces.row(id) is none }
  }

  issues.map(issue => IssueCard {
    date: issue.date,
    piece: issue.piece_id.map(id => of_piece(db, current, id)),
    is_unconfirmed: issue.slot is :unconfirmed(_),
    revision: db.revision_of(issue.date),
  })
}

pub spec fn are_of_issues(shown: [IssueCard], issues: [Issue]) -> Bool {
  shown.size == issues.size
    and (every i, card in shown {
      card.date == issues[i].date
        and card.piece?.id == issues[i].piece_id
        and card.is_unconfirmed == (issues[i].slot is :unconfirmed(_))
    })
}
