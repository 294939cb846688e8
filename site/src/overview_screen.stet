// The front page: how long the approved pieces would last, and what could be done about it.
import icons { Icon }
import ../../src/account
import ../../src/cards { PieceCard }
import ../../src/forecast { Forecast }
import ./date_controls { MarkSentButton }
import ./layout { Shell }
import ./piece_parts { PieceRow }
import ./runway { Headline, Runway }
import ./wording

view Overview() at "/" in Shell {
  live outlook = await Server.forecast.get()
  live is_editor = await Server.account.is_editor()

  <main class="flow">
    if @outlook.coming.first() is some(next) {
      if @is_editor and next.date == @outlook.today and next.piece is some(piece) {
        <div class="callout">
          <p>"Today's issue has “{piece.title}”."</p>
          <MarkSentButton date={next.date} piece={piece}/>
        </div>
      }
      <Headline outlook={@outlook}/>
      <Runway issues={@outlook.coming}/>
      <div class="columns">
        <CouldFill outlook={@outlook}/>
        <Spare outlook={@outlook}/>
      </div>
    } else {
      <NoDates is_editor={@is_editor}/>
      if not (@outlook.at_risk.is_empty() and @outlook.reserve.is_empty()) {
        <Spare outlook={@outlook}/>
      }
    }
  </main>
}

view NoDates(is_editor: Bool) {
  <div class="empty">
    <Icon name={icons.calendar_plus}/>
    <h1>"No publication dates are coming up"</h1>
    <p>
      "Once there are some, approved pieces fill them, and this page names the first that would go empty."
    </p>
    if is_editor {
      <a class="button primary" href="/calendar">"Go to the calendar"</a>
    } else {
      <a class="button primary" href="/write">"Start a piece meanwhile"</a>
    }
  </div>
}

view CouldFill(outlook: Forecast) {
  <section id="could-fill">
    if outlook.first_empty is some(gap) {
      day = wording.day(gap)
      <hgroup>
        <h2>"Could fill {day}"</h2>
        <p>"Any one of these would do, once it's finished and approved."</p>
      </hgroup>
      if outlook.could_fill.is_empty() {
        <p class="empty">"Nobody is working on a piece that fits."</p>
      }
      <ul class="list">
        for piece in outlook.could_fill {
          <PieceRow
            piece={piece}
            remark={
              if piece.window.includes(gap) {
                ""
              } else {
                "It would take an earlier date, and free another piece."
              }
            }
          />
        }
      </ul>
      <div>
        <a class="button primary" href="/write?for_date={gap}">
          <Icon name={icons.pen_line}/>"Write for {day}"
        </a>
      </div>
    } else {
      <h2>"Nothing to fill"</h2>
      <p class="empty">"Every date has a piece. With more dates, you'd see further ahead."</p>
    }
  </section>
}

view Spare(outlook: Forecast) {
  <section>
    <hgroup>
      <h2>"Likely to expire unused"</h2>
      <p>"These are approved, but no date is free for them in time."</p>
    </hgroup>
    if outlook.at_risk.is_empty() { <p class="empty">"Nothing is going to waste."</p> }
    <ul id="at-risk" class="list">
      for piece in outlook.at_risk {
        <PieceRow piece={piece} remark={at_risk_remark(piece, outlook)}/>
      }
    </ul>
    if not outlook.reserve.is_empty() {
      <hgroup>
        <h2>"In reserve"</h2>
        <p>
          "These have no date yet, but last at least a week beyond both today and the calendar."
        </p>
      </hgroup>
      <ul id="reserve" class="list">
        for piece in outlook.reserve { <PieceRow piece={piece}/> }
      </ul>
    }
  </section>
}

fn at_risk_remark(piece: PieceCard, outlook: Forecast) -> Text {
  why = why_unused(piece, outlook)
  rescue = outlook.rescues.get(piece.id) else return why
  condition = if rescue.needs_pin { " if it's pinned there" } else { "" }
  "{why} Another date, such as {wording.day(rescue.date)}, could save it{condition}."
}

fn why_unused(piece: PieceCard, outlook: Forecast) -> Text {
  if outlook.coming.any(issue => piece.window.includes(issue.date)) {
    "Other pieces have every date in its window."
  } else {
    "No coming date falls in its window."
  }
}
