// The list from which an editor picks what a past issue went out with.
import calls
import time { Date }
import ../../src/cards { PieceCard }
import ../../src/corrections

pub type Pick = piece(id: Text) | nothing

pub fn Pick.piece_id(self) -> Text? {
  if self is :piece(id) { id } else { none }
}

// What stands for it in the list's markup.
fn Pick.option(self) -> Text {
  match self {
    :piece(id) => id
    :nothing => "nothing"
  }
}

// `date` is the issue's, if it's on the calendar, and `day` is when it's said to have gone out.
// There's no `pick` until one is made.
pub view PiecePicker(date: Date?, day: Date, today: Date, edit pick: Pick?) {
  live latest = Server.corrections.choices(date, day)
  live choices = calls.keep_previous(@latest)

  pieces = @choices.value else return
  offered = entries(pieces, may_be_empty: day < today)

  // A new day can rule out what was picked, and nothing may silently take its place.
  shown = offered.first_where(it => it.pick == @pick)?.pick.option()

  <label>
    "With"
    <select
      value={shown else ""}
      on.change={@pick = offered.first_where(it => it.pick.option() == value)?.pick}
    >
      if shown is none { <option value="" disabled>"Choose a piece"</option> }
      for entry in offered key entry.pick.option() {
        <option value={entry.pick.option()}>{entry.label}</option>
      }
    </select>
  </label>
}

data Entry { pick: Pick, label: Text }

fn entries(pieces: [PieceCard], may_be_empty: Bool) -> List<Entry> {
  var all = pieces.map(it => Entry { pick: :piece(it.id), label: "{it.title}, by {it.writer}" })
  if may_be_empty {
    all.push(Entry { pick: :nothing, label: "Nothing: it went empty" })
  }

  all
}
