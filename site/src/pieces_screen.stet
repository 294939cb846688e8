// Every piece, in a table to search, sort and filter.
import fields
import time { Date }
import extra/data_table { DataTable, FilterOption }
import ../../share/stage { Stage }
import ../../src/cards { PieceCard }
import ../../src/pieces
import ./layout { Shell }
import ./piece_parts { StageBadge }
import ./wording

pub data Line {
  id: Text,
  title: Text,
  writer: Text,
  stage: Stage,
  earliest: Date,
  latest: Date,
  date: Date?,
}

pub Line is fields.Fields

fn Line.new(card: PieceCard) -> Line {
  PieceCard { id, title, writer, stage, window, date, .. } = card
  Line { id, title, writer, stage, earliest: window.earliest, latest: window.latest, date }
}

view PiecesScreen() at "/pieces" in Shell {
  live newest_first = await Server.pieces.list()
  live columns = [
    data_table.column("title", "Title"),
    data_table.column("writer", "Writer", filter: true),
    data_table.column("stage", "Stage", filter: true, options: Stage.all.map(it => FilterOption {
      value: it.name,
      label: it.label,
    })),
    data_table.column("earliest", "Earliest", searchable: false),
    data_table.column("latest", "Latest", searchable: false),
    data_table.column("date", "Issue", searchable: false),
  ]
  live table = data_table.table(@newest_first.map(card => Line(card)), line => line.id, @columns)

  <title>"Pieces"</title>
  <main class="flow">
    <h1>"Pieces"</h1>
    <DataTable table={@table} label="Pieces" empty="Nobody has started a piece yet.">
      view cell(line, field) {
        match field {
          "title" => <a class="row-link headline" href="/pieces/{line.id}">{line.title}</a>
          "stage" => <StageBadge stage={line.stage}/>
          "earliest" => "{wording.day(line.earliest)}"
          "latest" => "{wording.day(line.latest)}"
          "date" => "{line.date.map(date => wording.day(date)) else "–"}"
          else => "{@table.cell_text(line, field)}"
        }
      }
    </DataTable>
  </main>
}
