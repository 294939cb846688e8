// What people read about pieces.
import json { Json }
import time { Date }
import server/backend { Now, User }
import ./access
import ./account
import ./cards { PieceCard }
import ./filling { Candidate }
import ./history { Step }
import ./leavers
import ./piece { Content, ReviewedCopy }
import ./schedule { Schedule }
import ./state { State }
import ./workflow { Action }

pub data HistoryLine { who: Text, at: Moment, step: Step }

// The date that an unfinished piece would get, and the first empty date if it would then be filled.
pub data Outlook { date: Date?, fills_gap: Date? }

// Someone who may not read the piece gets no text and no history. `last_reviewed` is only set if
// the piece has changed since.
pub data PieceDetail {
  card: PieceCard,
  text: Text?,
  last_reviewed: Content?,
  history: List<HistoryLine>,
  is_mine: Bool,
  goes_out_today: Bool,
  has_writer_left: Bool,
  is_unfinishable: Bool,  // Its writer has left, and it's a draft or has been returned.
  allowed: List<Action>,
  if_approved: Outlook?,
}

// A page that was opened before a deploy still expects these names.
pub PieceDetail is Json {
  goes_out_today as "is_held_today"
  is_unfinishable as "is_abandoned"
}

// The newest is first.
export query list(_: User, db: State, now: Now) -> List<PieceCard> {
  cards.of_all_pieces(db, Schedule(db, now)).reversed()
}

export query one(user: User, db: State, now: Now, id: Text) -> PieceDetail {
  // Nobody is invited to work on a piece that says it's published.
  claim if succeeds and result.card.stage is :published { result.allowed.is_empty() }

  PieceDetail {
    ..public_detail(db, user, now, id, access.has_text(db, user, id)),
    text: access.content(db, user, id)?.text,
    last_reviewed: outdated_review(db, user, id),
    history: newest_history(db, user, id),
  }
}

// This reads no private row, which proofs/privacy.stet relies on.
fn public_detail(db: State, user: User, now: Moment, id: Str, has_text: Bool) -> PieceDetail {
  current = Schedule(db, now)
  (saved, card) = (access.any_piece(db, id), cards.of_piece(db, current, id))
  situation = workflow.situation_in(current, id, saved, has_text)
  is_unfinishable = leavers.is_unfinishable(db, saved)
  PieceDetail {
    card,
    text: none,
    last_reviewed: none,
    history: [],
    is_mine: access.is_writer(user, saved),
    goes_out_today: situation.place is :goes_out_today,
    has_writer_left: leavers.has_writer_left(db, saved),
    is_unfinishable,
    allowed: Action.all.filter(action => workflow.is_allowed(user, action, situation)),
    if_approved: if card.stage.is_unfinished() and not is_unfinishable {
      outlook(current, card)
    } else {
      none
    },
  }
}

fn outdated_review(db: State, user: User, id: Str) -> Content? {
  stored = try db.reviewed.get(id)
  ReviewedCopy { title, window, text } = try access.unseal(user, stored)
  reviewed = Content { title, window, text }
  if access.content(db, user, id) == reviewed { none } else { reviewed }
}

fn outlook(current: Schedule, card: PieceCard) -> Outlook {
  issues = current.if_approved(Candidate { id: card.id, window: card.window })
  gap = current.first_empty()
  Outlook {
    date: issues.first_where(issue => issue.piece_id == card.id)?.date,
    fills_gap: if filling.first_empty(issues) != gap { gap } else { none },
  }
}

fn newest_history(db: State, user: User, id: Str) -> List<HistoryLine> {
  history.readable(db, user, id).reversed().map(event => HistoryLine {
    who: account.name_of(db, event.user_id),
    at: event.at,
    step: event.step,
  })
}
