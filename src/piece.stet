// A piece, as it's saved. A form shows the message that follows each `where`.
import ../share/date_window { DateWindow }

pub type Title = Text
  where not it.is_blank() and it.char_count() <= 120, "Enter a title of up to 120 characters."

pub type PieceText = Text where it.char_count() <= 50_000, "Keep the text to 50,000 characters."

pub type Status = draft | submitted | returned | approved

// The part of a piece that everyone may see. `revision` goes up whenever its Content changes.
pub data Piece {
  writer_id: Text,
  title: Title,
  window: DateWindow,
  status: Status = :draft,
  revision: Int = 1,
}

// All that a writer enters.
pub data Content { title: Title, window: DateWindow, text: PieceText = "" }

// A piece as it was when an editor last approved or returned it. It isn't a Content, so that the
// form can change without changing what's saved.
pub data ReviewedCopy { title: Title, window: DateWindow, text: PieceText }

// What someone saw of a piece when they decided what to do with it.
pub data Version { id: Text, revision: Int, status: Status }

pub fn Piece.version(self, id: Str) -> Version {
  Version { id, revision: @revision, status: @status }
}

// An approval is of what the editor read, so a changed piece goes back to them.
pub fn Piece.revised(self, entered: Content) -> Piece {
  Piece {
    writer_id: @writer_id,
    title: entered.title,
    window: entered.window,
    status: if @status is :approved { :submitted } else { @status },
    revision: @revision + 1,
  }
}
