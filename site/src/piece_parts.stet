// How a piece is shown wherever it's mentioned.
import icons { Icon }
import locale
import time { Date }
import ../../share/stage { Stage }
import ../../src/cards { PieceCard }
import ./wording

pub view StageBadge(stage: Stage) {
  <span class="badge {stage.tone}">
    if stage is :pinned { <Icon name={icons.pin}/> }
    {stage.label}
  </span>
}

// A title that links to its piece, over the writer and the window.
pub view PieceHeading(piece: PieceCard) {
  <div class="piece-heading">
    <a class="headline" href="/pieces/{piece.id}">{piece.title}</a>
    <small class="muted">"{piece.writer} · {wording.span(piece.window)}"</small>
  </div>
}

pub view PieceRow(piece: PieceCard, remark: Str = "") {
  <li>
    <div>
      <PieceHeading piece={piece}/>
      if not remark.is_empty() { <p class="remark">{remark}</p> }
    </div>
    <StageBadge stage={piece.stage}/>
  </li>
}

// A date, drawn as a leaf of a desk calendar.
pub view DateLeaf(date: Date) {
  <time class="leaf" datetime="{date}">
    <small>{locale.date(date, :short_weekday)}</small>
    <b>"{date.day}"</b>
  </time>
}
