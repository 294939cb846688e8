// The form in which an editor moves a coming date.
import time { Date }
import widgets/dialog
import ../../src/cards { IssueCard }
import ../../src/dates
import ../../src/days { Opened }
import ./consequences { Consequences }
import ./wording

// `issue` is as it was when the form was opened. Draw this outside the issue's row, which goes if
// someone else moves it first.
pub view MoveDialog(issue: IssueCard, on.close) {
  var day: Date? = issue.date.plus_days(1)
  live opened = Opened { date: issue.date, revision: issue.revision }
  live answer = Server.dates.preview_move(@opened, @day else issue.date)

  <dialog.Dialog aria-label="Move an issue" on.close={on.close()}>
    <form
      on.submit={
        // allow(unchecked-edit): No refresh changes the revision in `opened`.
        await Server.dates.move(@opened, form)
        on.close()
      }
    >
      <h2>"Move the issue of {wording.weekday_and_day(issue.date)}"</h2>
      <div><label>"New day" <input name="day" type="date" value={edit @day} required/></label></div>
      <Consequences
        answer={if @day is not none { @answer } else { none }}
        failure={@answer.failure}
        save_label="Move it"
        on.cancel={on.close()}
      />
    </form>
  </dialog.Dialog>
}
