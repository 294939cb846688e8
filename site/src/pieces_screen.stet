// Every piece, in a table to search, sort and filter.
import fields
import time { Date }
import extra/data_table { FilterOption, Query }
import ../../share/stage { Stage }
import ../../src/account
import ../../src/cards { PieceCard }
import ../../src/excerpt { Excerpt }
import ../../src/pieces
import ./layout { Shell }
import ./piece_parts { StageBadge }
import ./text_hits { text_hits }
import ./wording

pub data Line {
  id: Text,
  title: Text,
  writer: Text,
  stage: Stage,
  earliest: Date,
  latest: Date,
  date: Date?,
  words_in_text: Text,  // The table searches these in place of the text, which stays on the server.
}

pub Line is fields.Fields

fn Line.new(card: PieceCard, words_in_text: Str) -> Line {
  PieceCard { id, title, writer, stage, window, date, .. } = card
  (earliest, latest) = (window.earliest, window.latest)
  Line { id, title, writer, stage, earliest, latest, date, words_in_text }
}

view PiecesScreen() at "/pieces" in Shell {
  var query = Query {}
  live newest_first = await Server.pieces.list()
  live is_editor = await Server.account.is_editor()
  live hits = text_hits(@query.search)
  live columns = [
    data_table.column("title", "Title", also_shows: ["words_in_text"]),
    data_table.column("writer", "Writer", filter: true),
    data_table.column("stage", "Stage", filter: true, options: Stage.all.map(it => FilterOption {
      value: it.name,
      label: it.label,
    })),
    data_table.column("earliest", "Earliest", searchable: false),
    data_table.column("latest", "Latest", searchable: false),
    data_table.column("date", "Issue", searchable: false),
  ]
  live lines = @newest_first.map(card => Line(card, @hits.words_in(card.id)))
  live table = data_table.table(
    @lines,
    line => line.id,
    @columns,
    @query,
    is_loading: @hits.is_waiting,
    on.query: @query = value,
  )

  <title>"Pieces"</title>
  <main class="flow">
    <h1>"Pieces"</h1>
    <data_table.Toolbar table={@table}/>
    <div id="tally" role="status" class="muted">
      if @hits.is_waiting {
        "Searching…"
      } else if @hits.has_words {
        "{(@table.total else 0).with_noun("piece", "pieces")} found."
        if @hits.has_failed {
          " The texts couldn't be searched, so there may be more."
        } else if not @is_editor {
          " Other writers' texts are private, and aren't searched."
        }
      }
    </div>

    // It's too soon to say that there are no results.
    if @hits.is_waiting and @table.total == 0 { return }
    <data_table.Table table={@table} label="Pieces" empty="Nobody has started a piece yet.">
      view cell(line, field) {
        match field {
          "title" => {
            <a class="row-link headline" href="/pieces/{line.id}">{line.title}</a>
            if @hits.excerpt_of(line.id) is some(shown) { <Quote excerpt={shown}/> }
          }
          "stage" => <StageBadge stage={line.stage}/>
          "earliest" => "{wording.day(line.earliest)}"
          "latest" => "{wording.day(line.latest)}"
          "date" => "{line.date.map(date => wording.day(date)) else "–"}"
          else => "{@table.cell_text(line, field)}"
        }
      }
    </data_table.Table>
    <data_table.Footer table={@table}/>
  </main>
}

view Quote(excerpt: Excerpt) {
  <p class="excerpt">
    if excerpt.is_cut_before { "…" }
    for i, part in excerpt.parts key i {
      if part.is_match { <mark>{part.text}</mark> } else { {part.text} }
    }
    if excerpt.is_cut_after { "…" }
  </p>
}
