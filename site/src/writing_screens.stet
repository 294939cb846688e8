// The forms for starting a piece and for editing one.
import drafts
import editing { Draft }
import form_state
import router
import time { Date }
import widgets/dialog
import ../../share/date_window { DateWindow }
import ../../src/forecast { Forecast }
import ../../src/piece { Content }
import ../../src/pieces
import ../../src/writing
import ./layout { Field, Shell }
import ./piece_status { ReturnNote }
import ./wording

// `for_date` is an empty date that the writer has chosen to write for.
view NewPiece(for_date: Date? = none) at "/write" in Shell {
  live outlook = await Server.forecast.get()
  var draft = Draft<Content>.blank().preset((edit new) => {
    new.window.earliest.set(for_date else @outlook.today)
    if for_date is some(date) { new.window.latest.set(date) }
  })

  <title>"New piece"</title>
  <main class="flow">
    <h1>"New piece"</h1>
    <form
      id="piece"
      edits={edit @draft}
      key={1}
      on.submit={
        id = await Server.writing.add(form)
        form.reset()
        router.push("/pieces/{id}")
      }
    >
      <drafts.Autosave name="piece"/>
      <ContentFields content={edit @draft} outlook={@outlook}>
        <button class="primary">"Save draft"</button>
        <button
          type="button"
          on.click={
            if not await may_discard() { return }
            form.reset()
            router.push("/")
          }
        >
          "Cancel"
        </button>
      </ContentFields>
    </form>
  </main>
}

view EditPiece(id: Text) at "/pieces/{id}/edit" in Shell {
  live outlook = await Server.forecast.get()
  live detail = await Server.pieces.one(id)
  live saved = await Server.writing.content(id)
  var draft = Draft.of(@saved)

  <title>"Edit {@saved.title}"</title>
  <main class="flow">
    <h1>"Edit your piece"</h1>
    <ReturnNote detail={@detail}/>
    if @detail.goes_out_today {
      <p class="alert warning">
        "This piece goes out today, so it can't be changed. An editor has to return it first."
      </p>
    } else if not @detail.allowed.has(:revise) {
      <p class="alert warning">
        "This piece is {@detail.card.stage.name}, so changes can't be saved."
      </p>
    } else if @detail.card.version.status is :approved {
      <p class="alert warning">
        "This piece is approved. If you change it, it comes off the calendar until an editor approves it again."
      </p>
    }
    <form
      id="piece"
      edits={edit @draft}
      key={id}
      on.submit={
        await Server.writing.revise(id, form)
        router.push("/pieces/{id}")
      }
    >
      <drafts.Autosave name="piece"/>
      <ContentFields content={edit @draft} outlook={@outlook}>
        <button class="primary">"Save changes"</button>
        <button
          type="button"
          on.click={
            if not await may_discard() { return }
            form.reset()
            router.push("/pieces/{id}")
          }
        >
          "Cancel"
        </button>
      </ContentFields>
    </form>
  </main>
}

// Resetting the form also erases its copy on the device.
fn may_discard() -> Bool {
  if not form_state.is_dirty("piece") { return true }
  await dialog.confirm(
    "Discard what you've typed?",
    "It hasn't been saved.",
    accept: "Discard it",
    decline: "Keep writing",
    is_destructive: true,
  )
}

view ContentFields(edit content: Draft<Content>, outlook: Forecast, children: view()) {
  <div class="with-margin">
    <div class="stack">
      <Field label="Title" class="title-field" value={edit @content.title} required/>
      <div>
        <label>"Text" <textarea class="text-field" value={edit @content.text}></textarea></label>
      </div>
      <small class="muted">{wording.word_count(@content.text.text())}</small>
    </div>
    <aside class="card stack">
      <h2>"When would it make sense?"</h2>
      <Field label="Earliest date" type="date" value={edit @content.window.earliest} required/>
      <Field label="Latest date" type="date" value={edit @content.window.latest} required/>
      <p class="muted coverage">
        if @content.window.value() is some(window) {
          {coverage(window, outlook)}
        } else {
          "The wider the window, the likelier the piece is to be used."
        }
      </p>
      <div class="row">children()</div>
    </aside>
  </div>
}

fn coverage(window: DateWindow, outlook: Forecast) -> Text {
  count = outlook.coming.count(issue => window.includes(issue.date))
  if count == 0 { return "No coming publication date falls in this window." }
  dates = count.with_noun("publication date", "publication dates")
  if outlook.first_empty is some(gap) and window.includes(gap) {
    return "This covers {dates}, including the first empty one, {wording.day(gap)}."
  }

  "This covers {dates}."
}
