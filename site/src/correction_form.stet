// The forms in which an editor says what really became of a past issue.
import calls { CallError }
import drafts
import editing { Draft }
import time { Date }
import widgets/dialog
import widgets/toasts
import ../../src/cards { IssueCard }
import ../../src/correction { Outcome, Reason }
import ../../src/corrections { Unrecorded }
import ../../src/days { Opened }
import ../../src/preview { Trial }
import ./consequences { Consequences }
import ./piece_picker { Pick, PiecePicker }
import ./wording

table Saying  | label: Str {
  went_out    | "It went out"
  still_to_go | "It's still to go out"
  called_off  | "It was called off"
}

// `issue` is as it was when the form was opened. Draw this outside the issue's row, which goes if
// someone else corrects it first.
pub view CorrectionDialog(issue: IssueCard, today: Date, on.close) {
  var saying: Saying? = none
  var day: Date? = issue.date
  var pick: Pick? = if issue.piece is some(piece) { :piece(piece.id) } else { :nothing }
  live opened = Opened { date: issue.date, revision: issue.revision }
  live outcome = outcome_of(@saying, @day, @pick)
  live answer = Server.corrections.preview_save(@opened, @outcome else :called_off)

  fn say(choice: Saying) {
    @saying = choice
    @day = if choice is :still_to_go { max(today, issue.date) } else { issue.date }
  }

  <PastIssueForm
    words={correcting(issue)}
    request={@outcome.map(said => Request.correct(@opened, said))}
    answer={@answer}
    failure={@answer.failure}
    on.close={on.close()}
  >
    <fieldset>
      <legend>"What happened?"</legend>
      for choice in Saying.all {
        <label>
          <input
            type="radio"
            checked={@saying == choice}
            on.change={say(choice)}
            name="saying"
            value={choice.name}
          />
          {choice.label}
        </label>
      }
    </fieldset>
    if @saying is some(:went_out | :still_to_go) { <DayField day={edit @day}/> }
    if @saying is some(:went_out) and @day is some(chosen) {
      <PiecePicker date={issue.date} day={chosen} today={today} pick={edit @pick}/>
    }
  </PastIssueForm>
}

fn outcome_of(saying: Saying?, day: Date?, pick: Pick?) -> Outcome? {
  match try saying {
    :went_out => match try pick {
      :piece(id) => :went_out(try day, id)
      :nothing => :went_empty(try day)
    }
    :still_to_go => :still_to_go(try day)
    :called_off => :called_off
  }
}

fn correcting(issue: IssueCard) -> Words {
  Words {
    label: "Correct an issue",
    heading: "Correct the issue of {wording.weekday_and_day(issue.date)}",
    detail: match issue.piece {
      some(piece) => "The record says that it went out with “{piece.title}”."
      none => "The record says that it went empty."
    },
    save: "Save the correction",
    saved: "Corrected.",
    draft_name: "reason {issue.date}",
  }
}

// For an issue that isn't on the calendar. `corrections_seen` is how many were listed when the form
// was opened.
pub view RecordDialog(corrections_seen: Int, today: Date, on.close) {
  var day: Date? = none
  var pick: Pick? = none  // An empty issue has to be chosen too.
  live issue = Unrecorded { day: @day else today, piece_id: @pick?.piece_id(), corrections_seen }
  live answer = Server.corrections.preview_record(@issue)

  <PastIssueForm
    words={recording}
    request={if @day is none or @pick is none { none } else { :record(@issue) }}
    answer={@answer}
    failure={@answer.failure}
    on.close={on.close()}
  >
    <DayField day={edit @day}/>
    if @day is some(chosen) {
      <PiecePicker date={none} day={chosen} today={today} pick={edit @pick}/>
    }
  </PastIssueForm>
}

const recording = Words {
  label: "Record a past issue",
  heading: "Record a past issue",
  detail: "For one that was called off by mistake, or never entered.",
  save: "Record it",
  saved: "Recorded.",
  draft_name: "reason for recording",
}

// ## What both forms have

// An unsent reason is kept on the device under `draft_name`.
data Words { label: Text, heading: Text, detail: Text, save: Text, saved: Text, draft_name: Text }

// The form makes the call itself, since only a call that's given `form` can tell after a reload
// whether its reason was saved.
type Request = correct(opened: Opened, outcome: Outcome) | record(Unrecorded)

// `children` are the fields above the reason, and there's no `request` until they're filled in.
// Closing this keeps the reason, so that a form that's out of date can be opened afresh.
view PastIssueForm(
  words: Words,
  request: Request?,
  answer: Trial?,
  failure: CallError?,
  children: view(),
  on.close,
) {
  var reason = Draft<Reason>.blank()

  <dialog.Dialog aria-label={words.label} on.close={on.close()}>
    <form
      data-validate-on-blur=""
      edits={edit @reason}
      key={words.draft_name}
      on.submit={
        match request {
          some(:correct(opened, outcome)) => await Server.corrections.save(opened, outcome, form)
          some(:record(issue)) => await Server.corrections.record(issue, form)
          none => return
        }

        form.reset()
        toasts.show(words.saved, kind: :success)
        on.close()
      }
    >
      <hgroup><h2>{words.heading}</h2><p>{words.detail}</p></hgroup>
      <drafts.Autosave name={words.draft_name}/>
      children()
      <div>
        <label>
          "Reason" <textarea value={edit @reason} aria-describedby="who-sees" required></textarea>
        </label>
        <small id="who-sees" class="muted">"Everyone will see this. Up to 200 characters."</small>
      </div>
      <Consequences
        answer={if request is none { none } else { answer }}
        failure={failure}
        save_label={words.save}
        on.cancel={on.close()}
      />
    </form>
  </dialog.Dialog>
}

view DayField(edit day: Date?) {
  <div><label>"On" <input name="day" type="date" value={edit @day} required/></label></div>
}
