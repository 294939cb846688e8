// Each piece's window, drawn across the coming dates. It shows why a piece got its date, or didn't.
import icons { Icon }
import time { Date }
import ../../src/cards { IssueCard, PieceCard }
import ../../src/forecast
import ../../src/pieces
import ./layout { Shell }
import ./wording

view TimelineScreen() at "/timeline" in Shell {
  live outlook = await Server.forecast.get()
  live newest_first = await Server.pieces.list()
  live dates = @outlook.coming.map(issue => issue.date)
  live in_play = @newest_first.reversed()
    .filter(
      piece => piece.stage is not :published | :expired
        and not @outlook.unfinishable_ids.has(piece.id)
    )
    .sorted_by(piece => piece.window.latest)

  <title>"Timeline"</title>
  <main class="flow">
    <hgroup>
      <h1>"Timeline"</h1>
      <p>
        "A bar crosses the dates that a piece could fill, and its dot marks the one that it does. Empty dates are red."
      </p>
    </hgroup>
    if @dates.is_empty() or @in_play.is_empty() {
      <p class="empty">"There's nothing to draw until there are both dates and pieces."</p>
    } else {
      <div class="scroller" tabindex="0" role="group" aria-label="Timeline">
        <div class="chart" style.min-width="calc(var(--names) + {(@dates.size + 1) * 4}rem)">
          <Axis issues={@outlook.coming} dates={@dates}/>
          <Lanes
            heading="Approved"
            shown={@in_play.filter(it => not it.stage.is_unfinished())}
            dates={@dates}
          />
          <Lanes
            heading="Unfinished"
            shown={@in_play.filter(it => it.stage.is_unfinished())}
            dates={@dates}
          />
        </div>
      </div>
    }
  </main>
}

// How far across the chart a day is, in percent. Publication dates are evenly spaced, so their
// labels never collide, and any other day is halfway between its neighbors.
fn across(day: Date, dates: [Date]) -> F64 {
  earlier = dates.partition_point(date => date < day)
  offset = if dates.get(earlier) == day { 1.0 } else { 0.5 }
  100.0 * (F64(earlier) + offset) / F64(dates.size + 1)
}

view Axis(issues: [IssueCard], dates: [Date]) {
  <div class="axis">
    for issue in issues {
      <div class="tick" class.gap={issue.piece is none} style.left="{across(issue.date, dates)}%">
        <span>{wording.day(issue.date)}</span>
      </div>
    }
  </div>
}

view Lanes(heading: Str, shown: [PieceCard], dates: [Date]) {
  if shown.is_empty() { return }
  <h2 class="name">{heading}</h2>
  for piece in shown { <Lane piece={piece} dates={dates}/> }
}

view Lane(piece: PieceCard, dates: [Date]) {
  live runs_on = dates.all(date => date < piece.window.latest)

  <div class="lane">
    <div class="name">
      <a class="headline" href="/pieces/{piece.id}">{piece.title}</a>
      <small class="muted">"{piece.writer} · {piece.stage.label}"</small>
    </div>
    <div class="track">
      <div
        class="bar"
        class.at-risk={piece.stage is :at_risk}
        class.unfinished={piece.stage.is_unfinished()}
        class.runs-on={@runs_on}
        role="img"
        aria-label={wording.span(piece.window)}
        data-tip={wording.span(piece.window)}
        style.left="{across(piece.window.earliest, dates)}%"
        style.right="{if @runs_on { 0.0 } else { 100.0 - across(piece.window.latest, dates) }}%"
      ></div>
      if piece.date is some(date) {
        <div
          class="dot"
          role="img"
          aria-label="Fills {wording.day(date)}"
          style.left="{across(date, dates)}%"
        >
          <Icon name={if piece.stage is :pinned { icons.pin } else { icons.check }}/>
        </div>
      }
    </div>
  </div>
}
