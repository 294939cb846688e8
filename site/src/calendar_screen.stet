// The publication dates, month by month, and the piece that fills each.
import icons { Icon }
import locale
import time { Date }
import widgets/tabs
import ../../src/account
import ../../src/cards { IssueCard }
import ../../src/corrections
import ../../src/dates
import ../../src/time_zone
import ./correction_form { CorrectionDialog, RecordDialog }
import ./correction_list { CorrectionList }
import ./date_controls { AddDatesDialog, DateControls, PastControls }
import ./layout { Shell }
import ./move_form { MoveDialog }
import ./piece_parts { DateLeaf, PieceHeading, StageBadge }
import ./wording
import ./zone_picker { ZoneNote }

table Period | label: Str | if_none: Str {
  coming     | "Coming"   | "No publication dates are coming up."
  past       | "Past"     | "No issue has gone out yet."
}

view CalendarScreen(edit period: Period = :coming) at "/calendar" in Shell {
  live calendar = await Server.dates.list()
  live corrected = await Server.corrections.list()
  live is_editor = await Server.account.is_editor()
  live zone_name = await Server.time_zone.current()
  live issues = if @period is :coming { @calendar.coming } else { @calendar.past }
  var is_adding = false
  var moving: IssueCard? = none
  var correcting: IssueCard? = none
  var recording: Int? = none  // how many corrections were listed when the form was opened

  <title>"Calendar"</title>
  <main class="flow">
    <header>
      <hgroup>
        <h1>"Calendar"</h1>
        <p>
          "Each date gets the approved piece that expires soonest, unless an editor pins another."
        </p>
      </hgroup>
      if @is_editor {
        <button class="primary" on.click={@is_adding = true}>
          <Icon name={icons.plus}/>"Add dates"
        </button>
      }
    </header>
    <tabs.Tabs
      id="period"
      aria-label="Dates"
      items={Period.all}
      selected={@period}
      on.select={@period = value}
    >
      view label(choice) { {choice.label} }
    </tabs.Tabs>
    <tabs.Panel id="period">
      if @period is :past and @is_editor {
        <p>
          <button on.click={@recording = @corrected.size}>
            <Icon name={icons.calendar_plus}/>"Record an issue"
          </button>
        </p>
      }
      if @issues.is_empty() { <p class="empty">{@period.if_none}</p> }
      for month in months_of(@issues) key month {
        <h2>{locale.date(month, :month_and_year)}</h2>
        <ul class="issues">
          for issue in @issues if issue.date.with_day(1) == month {
            <IssueRow
              issue={issue}
              today={@calendar.today}
              period={@period}
              is_editor={@is_editor}
              on.move={@moving = issue}
              on.correct={@correcting = issue}
            />
          }
        </ul>
      }
      if @period is :past { <CorrectionList lines={@corrected}/> }
    </tabs.Panel>
    <ZoneNote name={@zone_name} is_editor={@is_editor}/>
    if @is_adding {
      <AddDatesDialog first={next_date(@calendar)} on.close={@is_adding = false}/>
    }
    if @moving is some(issue) {
      <MoveDialog key={issue.date} issue={issue} on.close={@moving = none}/>
    }
    if @correcting is some(issue) {
      <CorrectionDialog
        key={issue.date}
        issue={issue}
        today={@calendar.today}
        on.close={@correcting = none}
      />
    }
    if @recording is some(seen) {
      <RecordDialog corrections_seen={seen} today={@calendar.today} on.close={@recording = none}/>
    }
  </main>
}

// The first day of each month that has an issue.
fn months_of(issues: [IssueCard]) -> List<Date> {
  var months = List<Date>()
  for issue in issues {
    if months.last() != issue.date.with_day(1) { months.push(issue.date.with_day(1)) }
  }

  months
}

// A week after the calendar ends is the likeliest date to add.
fn next_date(calendar: dates.Calendar) -> Date {
  calendar.coming.last()?.date.plus_days(7) else calendar.today
}

view IssueRow(issue: IssueCard, today: Date, period: Period, is_editor: Bool, on.move, on.correct) {
  <li class.gap={issue.piece is none and period is :coming}>
    <DateLeaf date={issue.date}/>
    if issue.piece is some(piece) {
      <PieceHeading piece={piece}/>
      if piece.stage is :pinned { <StageBadge stage={:pinned}/> }
    } else if period is :past {
      <div class="nothing"><span class="headline muted">"Went empty"</span></div>
    } else {
      <div class="nothing">
        <span class="headline">"Empty"</span>
        <small>
          <a href="/write?for_date={issue.date}">"Write for {wording.day(issue.date)}"</a>
        </small>
      </div>
    }
    if issue.date == today { <span class="badge primary">"Today"</span> }
    if issue.is_unconfirmed { <span class="badge warning">"Not confirmed"</span> }
    if is_editor and period is :coming {
      <DateControls issue={issue} today={today} on.move={on.move()}/>
    }
    if is_editor and period is :past { <PastControls issue={issue} on.correct={on.correct()}/> }
  </li>
}
