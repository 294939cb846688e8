// What a move or a correction would do, as its form shows before it's saved.
import calls { CallError }
import ../../src/cards { PieceCard }
import ../../src/preview { Preview, Trial }
import ./wording

// One change can shift every later piece by a date, so a long list is folded.
const fates_in_view = 4

// This ends the form, so that it can't be saved while the answer is still on its way.
pub view Consequences(answer: Trial?, failure: CallError?, save_label: Str, on.cancel) {
  <div class="consequences stack" aria-live="polite">
    match answer {
      some(:allowed(shown)) => <Effects shown={shown}/>
      some(:refused(reason)) => <p class="danger">{reason}</p>
      none => if failure is some(error) { <p class="danger">{error.message}</p> }
    }
  </div>
  <footer>
    <button type="button" on.click={on.cancel()}>"Cancel"</button>
    <button class="primary" disabled={answer is none}>{save_label}</button>
  </footer>
}

view Effects(shown: Preview) {
  live split = min(fates_in_view, shown.displaced.size)

  if shown.todays_swap is some(swap) { <p class="callout warning">{swap.sentence()}</p> }
  match shown.first_empty {
    some(gap) => <p class="danger">"The first empty date would be {wording.day(gap)}."</p>
    none => <p>"No coming date would be empty."</p>
  }
  <Fates pieces={shown.displaced[..@split]}/>
  if shown.displaced.size > @split {
    <details>
      <summary>"And {shown.displaced.size - @split} more"</summary>
      <Fates pieces={shown.displaced[@split..]}/>
    </details>
  }
}

view Fates(pieces: [PieceCard]) {
  if pieces.is_empty() { return }
  <ul>
    for piece in pieces { <li>"“{piece.title}” would {fate(piece)}."</li> }
  </ul>
}

fn fate(piece: PieceCard) -> Text {
  match (piece.date, piece.stage) {
    (some(date), :published) => "count as published on {wording.day(date)}"
    (some(date), :pinned) => "be pinned to {wording.day(date)}"
    (some(date), _) => "run on {wording.day(date)}"
    (none, :reserve) => "be in reserve"
    (none, :at_risk) => "be likely to expire"
    (none, _) => "have expired"
  }
}
