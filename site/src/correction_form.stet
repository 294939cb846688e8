// The forms in which an editor says what really became of a past issue.
import calls
import drafts
import editing { Draft }
import time { Date }
import widgets/dialog
import widgets/toasts
import ../../src/cards { IssueCard }
import ../../src/correction { Outcome, Reason }
import ../../src/corrections { Unrecorded }
import ../../src/days { Opened }
import ./consequences { Consequences }
import ./wording

table Saying  | label: Str {
  went_out    | "It went out"
  still_to_go | "It's still to go out"
  called_off  | "It was called off"
}

// `issue` is as it was when the form was opened. Draw this outside the issue's row, which goes if
// someone else corrects it first. Closing this keeps the reason, so that they can open it afresh.
pub view CorrectionDialog(issue: IssueCard, today: Date, on.close) {
  var saying: Saying? = none
  var day: Date? = issue.date
  var piece_id: Text = issue.piece?.id else ""  // This is blank for an empty issue.
  var reason = Draft<Reason>.blank()
  live opened = Opened { date: issue.date, revision: issue.revision }
  live outcome = outcome_of(@saying, @day, @piece_id)
  live answer = Server.corrections.preview_save(@opened, @outcome else :called_off)

  fn say(choice: Saying) {
    @saying = choice
    @day = if choice is :still_to_go { max(today, issue.date) } else { issue.date }
  }

  <dialog.Dialog aria-label="Correct an issue" on.close={on.close()}>
    <form
      data-validate-on-blur=""
      edits={edit @reason}
      key={issue.date}
      on.submit={
        said = @outcome else return
        // allow(unchecked-edit): No refresh changes the revision in `opened`.
        await Server.corrections.save(@opened, said, form)
        form.reset()
        toasts.show("Corrected.", kind: :success)
        on.close()
      }
    >
      <hgroup>
        <h2>"Correct the issue of {wording.weekday_and_day(issue.date)}"</h2>
        <p>
          match issue.piece {
            some(piece) => "The record says that it went out with “{piece.title}”."
            none => "The record says that it went empty."
          }
        </p>
      </hgroup>
      <drafts.Autosave name="reason {issue.date}"/>
      <fieldset>
        <legend>"What happened?"</legend>
        for choice in Saying.all {
          <label>
            <input
              type="radio"
              checked={@saying == choice}
              on.change={say(choice)}
              name="saying"
              value={choice.name}
            />
            {choice.label}
          </label>
        }
      </fieldset>
      if @saying is some(:went_out | :still_to_go) {
        <div><label>"On" <input name="day" type="date" value={edit @day} required/></label></div>
      }
      if @saying is some(:went_out) and @day is some(chosen) {
        <PiecePicker date={issue.date} day={chosen} today={today} piece_id={edit @piece_id}/>
      }
      <ReasonField reason={edit @reason}/>
      <Consequences
        answer={if @outcome is not none { @answer } else { none }}
        failure={@answer.failure}
        save_label="Save the correction"
        on.cancel={on.close()}
      />
    </form>
  </dialog.Dialog>
}

fn outcome_of(saying: Saying?, day: Date?, piece_id: Str) -> Outcome? {
  match try saying {
    :went_out if piece_id.is_empty() => :went_empty(try day)
    :went_out => :went_out(try day, piece_id)
    :still_to_go => :still_to_go(try day)
    :called_off => :called_off
  }
}

// This is no piece's id, and isn't blank, so that an empty issue has to be chosen too.
const not_chosen = "?"

// For an issue that isn't on the calendar. `corrections_seen` is how many were listed when the form
// was opened.
pub view RecordDialog(corrections_seen: Int, today: Date, on.close) {
  var day: Date? = none
  var piece_id: Text = not_chosen
  var reason = Draft<Reason>.blank()
  live is_complete = @day is not none and @piece_id != not_chosen
  live issue = Unrecorded {
    day: @day else today,
    piece_id: if @piece_id.is_empty() { none } else { @piece_id },
    corrections_seen,
  }

  live answer = Server.corrections.preview_record(@issue)

  <dialog.Dialog aria-label="Record a past issue" on.close={on.close()}>
    <form
      data-validate-on-blur=""
      edits={edit @reason}
      key="unrecorded"
      on.submit={
        // allow(unchecked-edit): No refresh changes `corrections_seen`.
        await Server.corrections.record(@issue, form)
        form.reset()
        toasts.show("Recorded.", kind: :success)
        on.close()
      }
    >
      <hgroup>
        <h2>"Record a past issue"</h2>
        <p>"For one that was called off by mistake, or never entered."</p>
      </hgroup>
      <drafts.Autosave name="reason for recording"/>
      <div><label>"On" <input name="day" type="date" value={edit @day} required/></label></div>
      if @day is some(chosen) {
        <PiecePicker date={none} day={chosen} today={today} piece_id={edit @piece_id}/>
      }
      <ReasonField reason={edit @reason}/>
      <Consequences
        answer={if @is_complete { @answer } else { none }}
        failure={@answer.failure}
        save_label="Record it"
        on.cancel={on.close()}
      />
    </form>
  </dialog.Dialog>
}

view ReasonField(edit reason: Draft<Reason>) {
  <div>
    <label>
      "Reason" <textarea value={edit @reason} aria-describedby="who-sees" required></textarea>
    </label>
    <small id="who-sees" class="muted">"Everyone will see this. Up to 200 characters."</small>
  </div>
}

view PiecePicker(date: Date?, day: Date, today: Date, edit piece_id: Text) {
  live latest = Server.corrections.choices(date, day)
  live choices = calls.keep_previous(@latest)

  offered = @choices.value else return
  is_offered = offered.any(it => it.id == @piece_id) or (@piece_id.is_empty() and day < today)

  <label>
    "With"
    <select value={edit @piece_id}>
      // A new day can rule out what was chosen, and nothing may silently take its place.
      if not is_offered {
        <option value={@piece_id} disabled>"Choose a piece"</option>
      }
      for piece in offered {
        <option value={piece.id}>"{piece.title}, by {piece.writer}"</option>
      }
      if day < today { <option value="">"Nothing: it went empty"</option> }
    </select>
  </label>
}
