// The top of the front page: how much time is left, and the issues that lead up to the first empty
// one.
import icons { Icon }
import time
import ../../src/cards { IssueCard }
import ../../src/forecast { Forecast }
import ./wording

const max_tiles = 8

pub view Headline(outlook: Forecast) {
  <hgroup class="lead">
    <p class="kicker">"If everyone stopped writing today"</p>
    <h1>{time_left(outlook)}</h1>
    <p class="deck">
      if outlook.first_empty is some(gap) {
        "The first empty date would be " <strong>{wording.weekday_and_day(gap)}</strong> "."
      } else if outlook.coming.last() is some(last) {
        "No date would go empty through {wording.weekday_and_day(last.date)}, where the calendar ends."
      }
    </p>
  </hgroup>
}

fn time_left(outlook: Forecast) -> Text {
  gap = outlook.first_empty else {
    weeks = time.days_between(outlook.today, outlook.coming.last()?.date else outlook.today) / 7
    if weeks == 0 { return "Every date is filled" }
    return "At least {weeks.with_noun("week", "weeks")} of stories left"
  }

  if outlook.coming.first()?.date == gap { return "No story for the next issue" }
  days = time.days_between(outlook.today, gap)
  length = if days < 7 {
    days.with_noun("day", "days")
  } else {
    (days / 7).with_noun("week", "weeks")
  }

  "{length} of stories left"
}

// The first empty date is always drawn, so filled ones before it are skipped if there's no room.
pub view Runway(issues: [IssueCard]) {
  live gap_at = issues.find_where(issue => issue.piece is none)

  <ol class="runway" aria-label="The next issues">
    if @gap_at is some(position) and position >= max_tiles {
      shown = max_tiles - 2
      for issue in issues[..shown] { <Tile issue={issue}/> }
      <li class="tile skipped"><a href="/calendar">"{position - shown} more filled"</a></li>
      <Tile issue={issues[position]} is_first_empty={true}/>
    } else {
      for i, issue in issues[..min(issues.size, max_tiles)] {
        <Tile issue={issue} is_first_empty={@gap_at == i}/>
      }
    }
  </ol>
}

view Tile(issue: IssueCard, is_first_empty: Bool = false) {
  <li class="tile" class.filled={issue.piece is not none} class.first-empty={is_first_empty}>
    <div class="dateline">
      <time datetime="{issue.date}">{wording.day(issue.date)}</time>
      if issue.piece?.stage == :pinned {
        <span role="img" aria-label="Pinned"><Icon name={icons.pin}/></span>
      }
    </div>
    if issue.piece is some(piece) {
      <a class="story" href="/pieces/{piece.id}">{piece.title}</a>
      <small class="muted">{piece.writer}</small>
    } else {
      <a class="story" href="/write?for_date={issue.date}">"Empty"</a>
    }
  </li>
}
