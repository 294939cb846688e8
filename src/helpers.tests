// What the scenes share. Each scene starts on Monday, March 1, 2027, just after 09:00 UTC.
import calls { CallError, Edit, Seen }
import time { Date }
import server/scenarios { TestClient, wait }
import ../share/date_window { DateWindow }
import ../share/stage { Stage }
import ../share/warning
import ./cards { IssueCard }
import ./correction { Outcome }
import ./corrections { Unrecorded }
import ./dates
import ./days { Opened }
import ./desk
import ./people { invited }
import ./piece { Content, Status, Version }
import ./pieces
import ./pins
import ./review
import ./writing

// A day of March 2027. The count runs on, so 32 is April 1, and 0 is February 28.
pub fn march(day: Int) -> Date {
  Date.of(2027, 3, 1)?.plus_days(day - 1) else panic("no such date")
}

// Lets whole days pass, so that it's the same time of day on `date`, in UTC.
pub fn wait_until(date: Date) {
  day_count = time.days_between(time.date(Clock.now()), date)
  expect day_count > 0
  wait(24h * day_count)
}

pub fn window(earliest: Int, latest: Int) -> DateWindow {
  DateWindow { earliest: march(earliest), latest: march(latest) }
}

pub fn editor(name: Str = "eve") -> TestClient { invited(name, :editor).0 }
pub fn writer(name: Str = "ann") -> TestClient { invited(name).0 }

pub fn story(title: Str, earliest: Int, latest: Int) -> Content {
  Content { title, window: window(earliest, latest), text: "All about {title}." }
}

// Adds a draft, and returns its id.
pub fn draft(author: TestClient, title: Str, earliest: Int, latest: Int) -> ignorable Text {
  author.send(Server.writing.add(story(title, earliest, latest)))
}

pub fn submitted(author: TestClient, title: Str, earliest: Int, latest: Int) -> ignorable Text {
  id = draft(author, title, earliest, latest)
  author.send(Server.writing.submit(seen(author, id)))
  id
}

pub fn approved(
  author: TestClient,
  approver: TestClient,
  title: Str,
  earliest: Int,
  latest: Int,
) -> ignorable Text {
  id = submitted(author, title, earliest, latest)
  approver.send(Server.review.approve(seen(approver, id)))
  id
}

// Makes a decision, unless that gets a warning about today's piece. Returns the warning's code.
pub fn warning_from(decide: fn() fails CallError) -> Text? {
  decide() catch refusal {
    if refusal.code?.starts_with(warning.code_prefix) != true { fail refusal }
    return refusal.code
  }

  none
}

pub type Asked = warned | not_warned

// Makes a decision whether or not it gets that warning. One that gets as far as the warning has
// nothing else to be refused for.
pub fn go_ahead(decide: fn(Text?) fails CallError) -> ignorable Asked {
  warned = warning_from(() => decide(none)) else return :not_warned
  decide(warned) catch refusal { panic("refused after the warning: {refusal.message}") }
  :warned
}

// What someone would see of a piece if they opened it now.
pub fn seen(reader: TestClient, id: Str) -> Seen<Version> {
  Seen.of(reader.send(Server.pieces.one(id)).card.version)
}

pub fn status_of(reader: TestClient, id: Str) -> Status { seen(reader, id).value.status }

// Saves a piece's form, as if it had just been opened.
pub fn revise(author: TestClient, id: Str, entered: Content) {
  current = author.send(Server.writing.content(id))
  _ = author.send(Server.writing.revise(id, Edit.of(current, entered)))
}

// Changes only the text.
pub fn rewrite(author: TestClient, id: Str, text: Str) {
  revise(author, id, Content { ..author.send(Server.writing.content(id)), text })
}

pub fn stage_of(reader: TestClient, id: Str) -> Stage {
  reader.send(Server.pieces.one(id)).card.stage
}

// Adds the newsletter's only piece, takes it to this stage, and returns its id.
pub fn piece_at(stage: Stage, ann: TestClient, eve: TestClient) -> Text {
  latest = if stage is :reserve { 30 } else { 1 }
  id = if stage is :draft {
    draft(ann, "Frogs", 1, latest)
  } else {
    submitted(ann, "Frogs", 1, latest)
  }

  if stage is not :draft | :submitted { eve.send(Server.review.approve(seen(eve, id))) }
  if stage is :scheduled | :pinned | :published {
    _ = eve.send(Server.dates.add(march(1), :daily, 1))
  }

  match stage {
    :returned => eve.send(Server.review.send_back(seen(eve, id), "Shorter."))
    :pinned => eve.send(Server.pins.pin(march(1), seen(eve, id)))
    :published => eve.send(Server.dates.mark_sent(march(1), id))
    :expired => wait_until(march(2))
    :draft | :submitted | :scheduled | :reserve | :at_risk => {}
  }

  expect stage_of(eve, id) == stage
  id
}

// Adds March 4, 11, 18 and so on.
pub fn add_thursdays(by: TestClient, count: Int) {
  _ = by.send(Server.dates.add(march(4), :weekly, count))
}

// March 4, 11 and 18 show B, C and A. Ann wrote them all, and Eve is an editor.
pub data Sample { ann: TestClient, eve: TestClient, a: Text, b: Text, c: Text }

pub fn sample() -> Sample {
  (ann, eve) = (writer(), editor())
  add_thursdays(eve, 3)
  a = approved(ann, eve, "A", 1, 30)
  b = approved(ann, eve, "B", 1, 12)
  c = approved(ann, eve, "C", 1, 20)
  Sample { ann, eve, a, b, c }
}

// The days of March whose issues are on this person's desk to be confirmed.
pub fn to_confirm(reader: TestClient) -> List<Int> {
  reader.send(Server.desk.get()).to_confirm.map(issue => Int(issue.date.day))
}

// What a form would begin from, if it were opened now on that day's issue.
pub fn opened(reader: TestClient, day: Int) -> Opened {
  shown = reader.send(Server.dates.list())
  revision = (shown.past + shown.coming).first_where(it => it.date == march(day))?.revision
  Opened { date: march(day), revision: revision else 0 }
}

pub fn correct(by: TestClient, day: Int, outcome: Outcome, reason: Str = "It slipped.") {
  by.send(Server.corrections.save(opened(by, day), outcome, reason))
}

// What a form that was opened now would send, to record an issue on that day.
pub fn unrecorded(reader: TestClient, day: Int, piece_id: Text?) -> Unrecorded {
  Unrecorded {
    day: march(day),
    piece_id,
    corrections_seen: reader.send(Server.corrections.list()).size,
  }
}

pub fn record(by: TestClient, day: Int, piece_id: Text?, reason: Str = "It was left out.") {
  by.send(Server.corrections.record(unrecorded(by, day, piece_id), reason))
}

// Each issue's title and day of the month, with a dash for an empty one. Any that have gone out
// come before a bar, as in "B4 | C11 -18".
pub fn calendar(reader: TestClient) -> Text {
  shown = reader.send(Server.dates.list())
  if shown.past.is_empty() { return dated(shown.coming) }
  "{dated(shown.past.reversed())} | {dated(shown.coming)}".trim()
}

fn dated(issues: [IssueCard]) -> Text {
  issues.map(issue => Text("{issue.piece?.title else "-"}{issue.date.day}")).join(" ")
}
