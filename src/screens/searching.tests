import test_tabs { BrowserTab, becomes_true, css }
import server/scenarios { TestClient, wait }
import ../dates
import ../helpers { draft, editor, march, rewrite, seen, writer }
import ../main { play }
import ../review
import ../writing

with scenarios, test_tabs

data Room { ann: TestClient, bo: TestClient, eve: TestClient, crossing: Text, bees: Text }

fn written(author: TestClient, title: Str, text: Str) -> ignorable Text {
  id = draft(author, title, 1, 20)
  rewrite(author, id, text)
  id
}

// A draft, a published piece, and one in review.
fn three_pieces() -> Room {
  (ann, bo, eve) = (writer("Ann"), writer("Bo"), editor("Eve"))
  crossing = written(ann, "Last crossing", "Ruth Okafor will cast off the ferry at dawn.")
  cafe = written(ann, "Café hours", "The café by the FERRY dock opens at six.")
  ann.send(Server.writing.submit(seen(ann, cafe)))
  eve.send(Server.review.approve(seen(eve, cafe)))
  _ = eve.send(Server.dates.add(march(1), :daily, 1))
  eve.send(Server.dates.mark_sent(march(1), cafe))
  bees = written(bo, "Bees", "Keep a hive on a balcony.")
  bo.send(Server.writing.submit(seen(bo, bees)))
  Room { ann, bo, eve, crossing, bees }
}

fn titles(tab: BrowserTab) -> List<Text> { tab.texts(css("tbody .headline")) }
fn excerpts(tab: BrowserTab) -> List<Text> { tab.texts(css(".excerpt")) }
fn highlights(tab: BrowserTab) -> List<Text> { tab.texts(css("mark")) }
fn tally(tab: BrowserTab) -> Text { tab.texts(css("#tally")).join("") }

// Returns the titles that are found.
fn search(tab: BrowserTab, words: Str) -> ignorable List<Text> {
  tab.type(css("input[type=search]"), words)
  wait(1s)
  titles(tab)
}

test "a search finds pieces by their text, and the filters work on those" {
  play(() => {
    tab = three_pieces().eve.open_tab("/pieces")
    expect search(tab, "ferry") == ["Café hours", "Last crossing"]
    expect tally(tab) == "2 pieces found." and highlights(tab) == ["FERRY", "ferry"]
    expect excerpts(tab) == [
      "The café by the FERRY dock opens at six.",
      "Ruth Okafor will cast off the ferry at dawn.",
    ]

    tab.click("Filter by Stage")
    tab.click(css("label", showing: "Draft"))
    tab.press("escape")
    expect titles(tab) == ["Last crossing"] and tally(tab) == "1 piece found."
    tab.click("Reset")
    expect titles(tab) == ["Bees", "Café hours", "Last crossing"]
    expect excerpts(tab).is_empty() and tally(tab) == ""
  })
}

test "each word has to be found, in the title, the writer, the stage or the text" {
  play(() => {
    tab = three_pieces().eve.open_tab("/pieces")
    expect search(tab, "dawn FERR") == ["Last crossing"] and highlights(tab) == ["ferr", "dawn"]
    expect search(tab, "crossing okafor") == ["Last crossing"]
    expect search(tab, "bo hive") == ["Bees"]
    expect search(tab, "cafe dock") == ["Café hours"] and highlights(tab) == ["café", "dock"]
    expect search(tab, "published six.") == ["Café hours"]
    for words in ["ferry hive", ".*", "ferrydock", "f.rry", "\"ferry\"", "-hive"] {
      expect search(tab, words).is_empty() and tally(tab) == "0 pieces found."
    }
  })
}

test "a piece has no excerpt unless its text has one of the words" {
  play(() => {
    tab = three_pieces().eve.open_tab("/pieces")
    expect search(tab, "bees") == ["Bees"] and excerpts(tab).is_empty()
    expect search(tab, "draft") == ["Last crossing"] and excerpts(tab).is_empty()
    expect search(tab, "review") == ["Bees"] and excerpts(tab).is_empty()
  })
}

test "an open search follows a piece as it's changed and deleted" {
  play(() => {
    Room { ann, crossing, .. } = three_pieces()
    tab = ann.open_tab("/pieces")
    expect search(tab, "okafor") == ["Last crossing"]
    expect excerpts(tab) == ["Ruth Okafor will cast off the ferry at dawn."]

    rewrite(ann, crossing, "Ruth Adeyemi will cast off the ferry at dawn.")
    expect becomes_true(1s, () => titles(tab).is_empty())
    expect search(tab, "adeyemi") == ["Last crossing"]
    expect excerpts(tab) == ["Ruth Adeyemi will cast off the ferry at dawn."]

    ann.send(Server.writing.delete(seen(ann, crossing)))
    expect becomes_true(1s, () => titles(tab).is_empty())
    expect search(tab, "okafor").is_empty() and search(tab, "adeyemi").is_empty()
  })
}

test "an editor's search doesn't find the wording that they returned" {
  play(() => {
    Room { bo, eve, bees, .. } = three_pieces()
    eve.send(Server.review.send_back(seen(eve, bees), "Is a balcony big enough?"))
    rewrite(bo, bees, "Keep a hive on a roof.")
    tab = eve.open_tab("/pieces")
    expect search(tab, "roof") == ["Bees"] and search(tab, "balcony").is_empty()
  })
}

test "the end of the longest text is quoted as it's written, and fits a phone" {
  filler = each("Airships drift by. ", "x")
  play(() => {
    bo = three_pieces().bo
    text = "{filler.repeat(50_000).first_chars(49_985)}<b>zeppelin</b>"
    written(bo, "Airships", text)
    tab = bo.open_tab("/pieces")
    tab.resize(390, 800)
    expect search(tab, "zeppelin") == ["Airships"] and highlights(tab) == ["zeppelin"]
    quoted = excerpts(tab)[0].strip_prefix("…") else panic("no ellipsis")
    expect text.ends_with(quoted) and 140 <= quoted.char_count() <= 160
    expect not tab.overflows_horizontally(css("html, td, .excerpt"))
  })
}

test "a writer finds another's piece only as before, and is told so" {
  play(() => {
    tab = three_pieces().bo.open_tab("/pieces")
    expect search(tab, "ferry").is_empty()
    expect tally(tab) == "0 pieces found. Other writers' texts are private, and aren't searched."
    expect search(tab, "cafe") == ["Café hours"] and excerpts(tab).is_empty()
    expect search(tab, "a") == ["Bees", "Café hours", "Last crossing"]
    expect excerpts(tab) == ["Keep a hive on a balcony."]
    expect not tab.received_text().contains("dock") and not tab.received_text().contains("Okafor")
  })
}

test "the pieces that are found are counted, sorted and paged" {
  play(() => {
    eve = editor()
    for n in 10..70 {
      written(eve, "No. {n}", if n % 2 == 0 { "Frogs." } else { "Toads." })
    }

    tab = eve.open_tab("/pieces")
    tab.click("Next page")
    expect search(tab, "frogs") == List.filled_by(25, i => Text("No. {68 - 2 * Int(i)}"))
    expect tally(tab) == "30 pieces found."
    tab.click("Title")
    tab.click("Next page")
    expect titles(tab) == ["No. 60", "No. 62", "No. 64", "No. 66", "No. 68"]
    expect excerpts(tab) == List.filled(5, Text("Frogs."))
  })
}

test "rows stay while an answer is on its way, and the table doesn't call them found" {
  play(() => {
    tab = three_pieces().eve.open_tab("/pieces")
    expect search(tab, "at fer") == ["Café hours", "Last crossing"]
    tab.set_network(:offline)
    expect search(tab, "at ferry dock") == ["Café hours", "Last crossing"]
    expect tally(tab) == "Searching…"
    tab.set_network(:ok)
    expect becomes_true(10s, () => tally(tab) == "1 piece found.")
    expect titles(tab) == ["Café hours"]
  })
}

test "with no server, the box still finds titles, and says what it couldn't search" {
  play(() => {
    tab = three_pieces().eve.open_tab("/pieces")
    expect search(tab, "ferry").size == 2
    tab.set_network(:offline)
    expect search(tab, "bees").has("Bees")
    wait(1m)
    expect titles(tab) == ["Bees"] and excerpts(tab).is_empty()
    expect tally(tab) == "1 piece found. The texts couldn't be searched, so there may be more."
    expect search(tab, "").size == 3 and excerpts(tab).is_empty() and tally(tab) == ""
  })
}

test "the table doesn't say that there are no results before it knows" {
  play(() => {
    tab = three_pieces().eve.open_tab("/pieces")
    tab.set_network(:offline)
    expect search(tab, "hive").is_empty() and not tab.has_text(css("main"), "No results")
    tab.set_network(:ok)
    expect becomes_true(10s, () => titles(tab) == ["Bees"])
    expect search(tab, "hives").is_empty() and tab.has_text(css("main"), "No results")
    expect tab.is_focused(css("input[type=search]"))
  })
}

// A few words, so that titles, texts and searches overlap. Each is also given in its plain form.
table Word | written: Str | plain: Str {
  cafe     | "Café"       | "cafe"
  ferry    | "FERRY"      | "ferry"
  part     | "err"        | "err"
  name     | "Ánn"        | "ann"
  stage    | "draft"      | "draft"
  marks    | ".*"         | ".*"
}

data DrawnPiece { is_anns: Bool, title: Word, text: [Word; 2] }

test "the table finds just what a plain search of each piece would" (
  drawn: [DrawnPiece; 4],
  searches: [[Word; 2]; 3],
  is_editor: Bool,
) {
  set_time_limit(5m)
  play(() => {
    (ann, bo) = (writer("Ann"), writer("Bo"))
    for n, it in drawn {
      text = it.text.map(word => word.written).join("\n")
      written(if it.is_anns { ann } else { bo }, "{n} {it.title.written}", text)
    }

    tab = (if is_editor { editor() } else { ann }).open_tab("/pieces")
    for typed in searches {
      var found = List<Text>(), quoted = List<Text>()
      for n, it in reverse drawn {
        row = "{it.title.plain} {if it.is_anns { "ann" } else { "bo" }} draft"
        text = if is_editor or it.is_anns { it.text.map(word => word.plain).join(" ") } else { "" }
        if not typed.all(word => "{row} {text}".contains(word.plain)) { continue }
        found.push("{n} {it.title.written}")
        if typed.any(word => text.contains(word.plain)) {
          quoted.push(it.text.map(word => word.written).join(" "))
        }
      }

      expect search(tab, typed.map(word => word.written).join(" ")) == found
      expect excerpts(tab) == quoted
    }
  })
}
