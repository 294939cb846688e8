// One piece: its text, where it stands, and what this person can do with it.
import calls
import icons { Icon }
import router
import widgets/dialog
import widgets/tabs
import widgets/toasts
import ../../src/cards { PieceCard }
import ../../src/piece { Version }
import ../../src/pieces { PieceDetail }
import ../../src/workflow { Action }
import ../../src/writing
import ./layout { Shell }
import ./piece_status { History, ReturnNote, Standing }
import ./reviewing { ChangedSinceOpened, Changes, Decision }
import ./wording

// By id. An editor may look at other screens between reading a piece and deciding on it.
var last_read = Map<Text, PieceDetail>()

view PieceScreen(id: Text) at "/pieces/{id}" in Shell {
  live detail = await Server.pieces.one(id)

  // The screen follows the writer's changes, so this keeps the piece as the editor opened it.
  var opened = @last_read.get(id) else @detail
  live opened_version = Version { ..@detail.card.version, revision: @opened.card.version.revision }
  live may_decide = @detail.allowed.has(:send_back)

  task remember {
    run while not @detail.is_mine  // Its writer knows what they've changed.
    restart on @opened

    @last_read[id] = @opened
  }

  <title>{@detail.card.title}</title>
  <main class="flow">
    <div class="with-margin">
      <article class="stack">
        <Heading detail={@detail}/>
        <ReturnNote detail={@detail}/>
        if @may_decide and @opened_version != @detail.card.version {
          <ChangedSinceOpened opened={@opened} current={@detail} on.read={@opened = value}/>
        } else {
          <Reading detail={@detail}/>
        }
      </article>
      <aside class="stack">
        <div class="card stack">
          <Standing detail={@detail}/>
          if @may_decide {
            <Decision
              opened={@opened_version}
              may_approve={@detail.allowed.has(:approve)}
              has_writer_left={@detail.has_writer_left}
            />
          }
          if @detail.allowed.has(:revise) {
            <WriterActions card={@detail.card} allowed={@detail.allowed}/>
          }
        </div>
        <History lines={@detail.history}/>
      </aside>
    </div>
  </main>
}

view Heading(detail: PieceDetail) {
  <hgroup>
    <h1>{detail.card.title}</h1>
    <p class="byline">
      "By {detail.card.writer} · For {wording.span(detail.card.window)}"
      if detail.text is some(text) { " · {wording.word_count(text)}" }
    </p>
  </hgroup>
}

table Showing | label: Str {
  text        | "Text"
  changes     | "Changes since last review"
}

view Reading(detail: PieceDetail) {
  var showing = Showing.text

  if detail.last_reviewed is some(before) {
    <tabs.Tabs
      id="reading"
      aria-label="Show"
      items={Showing.all}
      selected={@showing}
      on.select={@showing = value}
    >
      view label(choice) { {choice.label} }
    </tabs.Tabs>
    <tabs.Panel id="reading">
      match @showing {
        :text => <Manuscript text={detail.text}/>
        :changes => <Changes before={before} current={detail}/>
      }
    </tabs.Panel>
  } else {
    <Manuscript text={detail.text}/>
  }
}

view Manuscript(text: Text?) {
  match text {
    none => <p class="empty">
      <Icon name={icons.lock}/>"Only its writer and the editors can read this piece."
    </p>
    some(written) if written.is_blank() => <p class="empty">"Nothing has been written yet."</p>
    some(written) => <div class="manuscript">{written}</div>
  }
}

view WriterActions(card: PieceCard, allowed: [Action]) {
  live decision = calls.deciding_on(card.version)

  action submit() {
    skip if running

    await Server.writing.submit(@decision.seen)
    toasts.show("Sent to the editor.", kind: :success)
  }

  action take_back() {
    skip if running

    detail = "It becomes a draft again, and fills no date until it's submitted and approved."
    if await dialog.confirm("Take back “{card.title}”?", detail, accept: "Take it back") {
      await Server.writing.take_back(@decision.seen)
    }
  }

  action delete() {
    skip if running

    question = "Delete “{card.title}”?"
    if await dialog.confirm(
      question,
      "This can't be undone.",
      accept: "Delete it",
      is_destructive: true,
    ) {
      await Server.writing.delete(@decision.seen)
      router.replace("/desk")
    }
  }

  if allowed.has(:submit) {
    <button class="primary" on.click={submit()}>
      <Icon name={icons.send}/>"Submit for approval"
    </button>
  }
  <div class="row">
    <a class="button" href="/pieces/{card.id}/edit"><Icon name={icons.pencil}/>"Edit"</a>
    if allowed.has(:take_back) {
      <button class="ghost" on.click={take_back()}>"Take back"</button>
    }
    <button class="ghost end" on.click={delete()}>"Delete"</button>
  </div>
}
