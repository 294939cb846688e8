// What an editor sees and does on a piece's screen.
import calls { Seen }
import drafts
import editing { Draft }
import icons { Icon }
import extra/diff_view
import extra/prose_diff { Paragraph, Span }
import widgets/dialog
import widgets/toasts
import ../../src/history { Note }
import ../../src/piece { Content, Version }
import ../../src/pieces { PieceDetail }
import ../../src/review
import ./todays_warning { send_or_ask }
import ./wording

// `opened` has the revision that the editor has read, which may be older than the one that's drawn.
pub view Decision(opened: Version, may_approve: Bool, has_writer_left: Bool) {
  var is_returning = false

  action approve() {
    skip if running

    // allow(unchecked-edit): No refresh changes the revision in `opened`.
    seen = Seen.of(opened)
    if await send_or_ask("Approve anyway", warned => await Server.review.approve(seen, warned)) {
      toasts.show("Approved.", kind: :success)
    }
  }

  <div class="row">
    if may_approve {
      <button class="primary" on.click={approve()}><Icon name={icons.check}/>"Approve"</button>
    }
    <button on.click={@is_returning = true}><Icon name={icons.undo_2}/>"Return to writer"</button>
  </div>
  if @is_returning {
    <ReturnDialog
      opened={opened}
      has_writer_left={has_writer_left}
      on.close={@is_returning = false}
    />
  }
}

// Closing this keeps the note, since the editor may only want another look at the piece.
view ReturnDialog(opened: Version, has_writer_left: Bool, on.close) {
  var note = Draft<Note>.blank()

  fn send_back(written: Note) -> Bool {
    // allow(unchecked-edit): No refresh changes the revision in `opened`.
    seen = Seen.of(opened)
    await send_or_ask(
      "Return it anyway",
      warned => await Server.review.send_back(seen, written, warned),
    )
  }

  <dialog.Dialog aria-label="Return this piece" on.close={on.close()}>
    <form
      edits={edit @note}
      key={opened.id}
      on.submit={
        if not await send_back(form) { return }
        form.reset()
        on.close()
      }
    >
      <h2>"Return this piece"</h2>
      if has_writer_left {
        <p class="callout warning">
          "Its writer has left. If you return it, it couldn't be approved again unless they come back."
        </p>
      }
      <drafts.Autosave name="note"/>
      <div>
        <label>
          "What should change?" <textarea value={edit @note} required autofocus></textarea>
        </label>
      </div>
      <footer>
        <button type="button" on.click={on.close()}>"Cancel"</button>
        <button class="primary">"Return it"</button>
      </footer>
    </form>
  </dialog.Dialog>
}

// Takes the place of the text until the editor says that they've read what changed.
pub view ChangedSinceOpened(opened: PieceDetail, current: PieceDetail, on.read: PieceDetail) {
  // The comparison holds still while it's read, and any later change gets a notice of its own.
  var shown = current
  var is_again = false

  fn finish_reading() {
    on.read(@shown)
    @shown = current
    @is_again = true
  }

  <div class="callout warning" role="alert">
    <p>
      "{current.card.writer} has changed this piece "
      if @is_again { "again." } else { "since you opened it." }
    </p>
    // The rest of a double click would land on the next notice.
    <button on.click={if event.click_count <= 1 { finish_reading() }}>
      "I've read the changes"
    </button>
  </div>
  <Changes before={content_of(opened)} current={@shown}/>
}

pub view Changes(before: Content, current: PieceDetail) {
  <diff_view.Prose
    class="changes"
    before={paragraphs(before)}
    after={paragraphs(content_of(current))}
    whole_text={true}
  />
}

fn content_of(detail: PieceDetail) -> Content {
  Content { title: detail.card.title, window: detail.card.window, text: detail.text else "" }
}

// `prose_diff.from_text` would drop a last newline and each carriage return, and hide such a
// change.
fn paragraphs(content: Content) -> List<Paragraph> {
  var all: List<Paragraph> = [
    Paragraph { kind: :heading(2), spans: [Span { text: content.title }] },
  ]
  for line in "For {wording.span(content.window)}\n{content.text}".split('\n') {
    all.push(Paragraph { spans: [Span { text: line }] })
  }

  all
}
