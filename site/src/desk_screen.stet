// A person's own pieces, and for an editor, what's waiting for a decision.
import ../../src/cards { IssueCard, PieceCard }
import ../../src/desk
import ../../src/forecast { Forecast }
import ./correction_form { CorrectionDialog }
import ./date_controls { PastControls }
import ./layout { Shell }
import ./piece_parts { PieceHeading, PieceRow }
import ./wording

view DeskScreen() at "/desk" in Shell {
  live trays = await Server.desk.get()
  live outlook = await Server.forecast.get()
  var correcting: IssueCard? = none

  <title>"Your desk"</title>
  <main class="flow">
    <hgroup>
      <h1>"Your desk"</h1>
      <p>"In each tray of pieces, the one that expires soonest is on top."</p>
    </hgroup>
    if not @trays.to_confirm.is_empty() {
      <ToConfirm issues={@trays.to_confirm} on.correct={@correcting = value}/>
    }
    if @trays.to_review is some(waiting) {
      <Tray
        id="to-review"
        heading="To review"
        if_none="No piece is waiting for you."
        pieces={waiting}
        outlook={@outlook}
      />
    }
    <div class="columns">
      <Tray
        id="to-write"
        heading="Yours to finish"
        if_none="You have no drafts."
        pieces={@trays.mine.filter(it => it.stage is :draft | :returned)}
        outlook={@outlook}
      />
      <Tray
        id="handed-in"
        heading="Handed in"
        if_none="Nothing of yours is on its way to an issue."
        pieces={@trays.mine.filter(
          it => it.stage is :submitted | :scheduled | :pinned | :reserve | :at_risk
        )}
        outlook={@outlook}
      />
    </div>
    expired = @trays.mine.filter(it => it.stage is :expired)
    if not expired.is_empty() {
      <Tray id="expired" heading="In need of new dates" pieces={expired} outlook={@outlook}/>
    }
    if @correcting is some(issue) {
      <CorrectionDialog
        key={issue.date}
        issue={issue}
        today={@outlook.today}
        on.close={@correcting = none}
      />
    }
  </main>
}

view ToConfirm(issues: [IssueCard], on.correct: IssueCard) {
  <section id="to-confirm">
    <h2>"To confirm"</h2>
    <ul class="list">
      for issue in issues {
        piece = issue.piece else continue
        <li>
          <div class="question">
            <PieceHeading piece={piece}/>
            <p>"Did it go out on {wording.weekday_and_day(issue.date)}?"</p>
          </div>
          <PastControls issue={issue} on.correct={on.correct(issue)}/>
        </li>
      }
    </ul>
  </section>
}

view Tray(heading: Str, pieces: [PieceCard], outlook: Forecast, if_none: Str = "", ...section) {
  <section ...>
    <h2>{heading}</h2>
    if pieces.is_empty() { <p class="empty">{if_none}</p> }
    <ul class="list">
      for piece in pieces {
        <PieceRow piece={piece} remark={remark(piece, outlook)}/>
      }
    </ul>
  </section>
}

fn remark(piece: PieceCard, outlook: Forecast) -> Text {
  if piece.date is some(date) { return "Runs on {wording.day(date)}." }
  if outlook.first_empty is some(gap) and outlook.could_fill.any(it => it.id == piece.id) {
    return "Could fill the first empty date, {wording.day(gap)}."
  }

  ""
}
