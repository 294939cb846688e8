// What editors do to the calendar.
import calls
import icons { Icon }
import time { Date }
import widgets/dialog
import widgets/toasts
import ../../src/cards { IssueCard, PieceCard }
import ../../src/dates { Repeat }
import ../../src/pins { PinChoice }
import ./layout { Field }
import ./piece_parts { PieceHeading, StageBadge }
import ./todays_warning { send_or_ask }
import ./wording

pub view DateControls(issue: IssueCard, today: Date, on.move) {
  live day = wording.day(issue.date)
  var is_pinning = false

  action remove() {
    skip if running

    detail = "The other dates will be filled again without it."
    if await dialog.confirm("Remove {@day}?", detail, accept: "Remove it", is_destructive: true) {
      await Server.dates.remove(issue.date)
    }
  }

  // These are passed in, since the row can change while a warning is open.
  action unpin(date: Date, id: Text) {
    skip if running

    _ = await send_or_ask("Unpin anyway", warned => await Server.pins.unpin(date, id, warned))
  }

  <div class="row end">
    if issue.date == today and issue.piece is some(piece) {
      <MarkSentButton date={today} piece={piece}/>
    }
    <button class="ghost small" aria-label="Move {@day}" on.click={on.move()}>
      <Icon name={icons.calendar_arrow_down}/><span class="wide-only">"Move"</span>
    </button>
    if issue.piece is some(piece) and piece.stage is :pinned {
      <button class="ghost small" aria-label="Unpin {@day}" on.click={unpin(issue.date, piece.id)}>
        <Icon name={icons.pin_off}/><span class="wide-only">"Unpin"</span>
      </button>
    } else {
      <button class="ghost small" aria-label="Pin a piece to {@day}" on.click={@is_pinning = true}>
        <Icon name={icons.pin}/><span class="wide-only">"Pin"</span>
      </button>
      <button
        class="ghost small icon"
        aria-label="Remove {@day}"
        data-tip="Remove this date"
        on.click={remove()}
      >
        <Icon name={icons.x}/>
      </button>
    }
  </div>
  if @is_pinning {
    <PinDialog date={issue.date} on.close={@is_pinning = false}/>
  }
}

pub view MarkSentButton(date: Date, piece: PieceCard) {
  // The id is passed in, since today's piece can change while the question is open.
  action mark_sent(id: Text) {
    skip if running

    detail = "Afterward, only a correction can change today's issue."
    if await dialog.confirm("Has “{piece.title}” gone out?", detail, accept: "Yes, it's sent") {
      await Server.dates.mark_sent(date, id)
    }
  }

  <button class="small" on.click={mark_sent(piece.id)}>
    <Icon name={icons.send}/>"Mark as sent"
  </button>
}

pub view PastControls(issue: IssueCard, on.correct) {
  live day = wording.day(issue.date)

  <div class="row end" style.flex="none">
    if issue.is_unconfirmed and issue.piece is some(piece) {
      <button
        class="small"
        aria-label="Confirm {@day}"
        on.click={await Server.dates.confirm(issue.date, piece.id)}
      >
        <Icon name={icons.check}/>"Confirm"
      </button>
    }
    <button class="ghost small" aria-label="Correct {@day}" on.click={on.correct()}>
      <Icon name={icons.pencil}/>"Correct"
    </button>
  </div>
}

view PinDialog(date: Date, on.close) {
  live choices = Server.pins.choices(date)

  <dialog.Dialog aria-label="Pin a piece" style.width="38rem" on.close={on.close()}>
    <div class="stack">
      <hgroup>
        <h2>"Pin a piece to {wording.weekday_and_day(date)}"</h2>
        <p>"It stays there, and the other dates are filled around it."</p>
      </hgroup>
      if @choices is some(offered) {
        if offered.is_empty() {
          <p class="empty">"No approved piece is free for this date."</p>
        }
        <ul class="list">
          for choice in offered key choice.piece.id {
            <PinRow date={date} choice={choice} on.pinned={on.close()}/>
          }
        </ul>
      }
      <div class="row"><button class="end" on.click={on.close()}>"Cancel"</button></div>
    </div>
  </dialog.Dialog>
}

view PinRow(date: Date, choice: PinChoice, on.pinned) {
  live decision = calls.deciding_on(choice.piece.version)

  <li>
    <div>
      <PieceHeading piece={choice.piece}/>
      if choice.empties is some(gap) {
        <p class="danger">"This would leave {wording.day(gap)} empty."</p>
      }
    </div>
    if choice.piece.date is some(planned) {
      <span class="muted planned">"Now on {wording.day(planned)}"</span>
    } else {
      <StageBadge stage={choice.piece.stage}/>
    }
    <button
      class="small"
      aria-label="Pin {choice.piece.title}"
      on.click={
        if await send_or_ask(
          "Pin anyway",
          warned => await Server.pins.pin(date, @decision.seen, warned),
        ) {
          await on.pinned()
        }
      }
    >
      "Pin"
    </button>
  </li>
}

pub view AddDatesDialog(first: Date, on.close) {
  <dialog.Dialog aria-label="Add publication dates" on.close={on.close()}>
    <form
      on.submit={
        // allow(unchecked-edit): The first date is only a suggestion, and no date is replaced.
        added = await Server.dates.add(form)
        toasts.show("Added {added.with_noun("date", "dates")}.", kind: :success)
        on.close()
      }
    >
      <h2>"Add publication dates"</h2>
      <Field label="First date" name="first" type="date" value="{first}" required/>
      <Field label="How many" name="count" type="number" value="1" required/>
      <label>
        "How often"
        <select name="repeat" value="weekly">
          for repeat in Repeat.all { <option value={repeat.name}>{how_often(repeat)}</option> }
        </select>
      </label>
      <footer>
        <button type="button" on.click={on.close()}>"Cancel"</button>
        <button class="primary">"Add"</button>
      </footer>
    </form>
  </dialog.Dialog>
}

table how_often(repeat: Repeat) -> Str {
  :weekly      => "Every week"
  :fortnightly => "Every two weeks"
  :monthly     => "Every month"
  :daily       => "Every day"
}
