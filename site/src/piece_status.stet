// Where a piece stands, and how it got there.
import widgets/relative_time { RelativeTime }
import ../../src/history { Step }
import ../../src/pieces { HistoryLine, Outlook, PieceDetail }
import ./piece_parts { StageBadge }
import ./wording

pub view Standing(detail: PieceDetail) {
  <div><StageBadge stage={detail.card.stage}/></div>
  for i, paragraph in standing(detail) key i { <p class="standing">{paragraph}</p> }
  if detail.if_approved is some(outlook) { <p class="muted prospect">{prospect(outlook)}</p> }
}

fn standing(detail: PieceDetail) -> List<Text> {
  match detail.card.stage {
    :published => [of_stage(detail)]
    _ if detail.is_unfinishable => ["Its writer has left, so nobody can finish it."]
    _ if detail.has_writer_left => [of_stage(detail), "Its writer has left."]
    else => [of_stage(detail)]
  }
}

fn of_stage(detail: PieceDetail) -> Text {
  card = detail.card
  date = card.date.map(it => wording.weekday_and_day(it)) else ""
  latest = wording.day(card.window.latest)
  match card.stage {
    :draft => "It hasn't been submitted yet."
    :returned => "It's back with its writer."
    :submitted => "It's waiting for an editor."
    :scheduled if detail.goes_out_today =>
      "It goes out today, so it can't be changed. An editor has to return it first."
    :scheduled => "It's planned for {date}. That can change until it's pinned."
    :pinned => "It's pinned to {date}, and can't be changed until an editor unpins it."
    :reserve => "It's approved, and can fill a date that's added up to {latest}."
    :at_risk => "It's approved, but no date is free for it by {latest}."
    :published => "It went out on {date}."
    :expired => "Its latest date, {latest}, has passed. Its writer can choose a new one."
  }
}

fn prospect(outlook: Outlook) -> Text {
  date = outlook.date else return "If it were approved now, no date would be free for it."
  start: Text = "If it were approved now, it would run on {wording.day(date)}"
  match outlook.fills_gap {
    none => "{start}."
    some(gap) if gap == date => "{start}, the first empty date."
    some(gap) => "{start}, and free another piece for the first empty date, {wording.day(gap)}."
  }
}

// What the editor asked for, for as long as the piece is back with its writer.
pub view ReturnNote(detail: PieceDetail) {
  if detail.history.first() is some(line) and line.step is :returned(note) {
    <div class="return-note">
      <strong>"{line.who} returned this"</strong><p class="note">{note}</p>
    </div>
  }
}

pub view History(lines: [HistoryLine]) {
  if lines.is_empty() { return }
  <ol class="history" aria-label="History">
    for i, line in lines key i {
      <li>
        <p class="event">"{line.who} {past_tense(line.step)}"</p>
        if line.step is :returned(note) { <p class="note muted">"“{note}”"</p> }
        <small class="muted"><RelativeTime at={line.at} is_past={true}/></small>
      </li>
    }
  </ol>
}

table past_tense(step: Step) -> Text {
  :started             => "started it"
  :revised             => "changed it"
  :submitted           => "submitted it"
  :taken_back          => "took it back"
  :approved            => "approved it"
  :returned(_)         => "returned it"
  :went_out(day)       => "corrected the record: it went out on {wording.day(day)}"
  :did_not_go_out(day) => "corrected the record: it didn't go out on {wording.day(day)}"
}
