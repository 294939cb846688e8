// What an editor is shown of a writer's changes.
import test_tabs { BrowserTab, css }
import time { Date }
import server/scenarios { wait }
import ../../share/date_window { DateWindow }
import ../helpers { editor, march, revise, rewrite, seen, status_of, story, submitted, writer }
import ../main { play }
import ../piece { Content }
import ../review
import ../writing

with scenarios, test_tabs

// All that follows the title and the window.
fn compared(tab: BrowserTab) -> Text {
  tab.texts(css(".changes"))[0].cut_text("For Mar 1 – Mar 20 ").1 else panic("no window")
}

test "both comparisons show where a blank line was added or removed" {
  play(() => {
    (ann, eve) = (writer(), editor())
    id = submitted(ann, "Frogs", 1, 20)
    rewrite(ann, id, "One\nTwo\nThree\nFour")
    eve.send(Server.review.send_back(seen(eve, id), "Break it into stanzas."))
    rewrite(ann, id, "One\nTwo\n\nThree\nFour")
    ann.send(Server.writing.submit(seen(ann, id)))
    tab = eve.open_tab("/pieces/{id}")
    tab.click("Changes since last review")
    expect not tab.is_visible("No changes")
    expect compared(tab) == "One Two Blank line added Three Four"

    rewrite(ann, id, "One\n\nTwo\nThree\nFour")
    wait(5s)
    expect not tab.is_visible("No changes")
    expect compared(tab) == "One Blank line added Two Blank line removed Three Four"
    tab.click("Approve")
    expect status_of(ann, id) is :submitted
    tab.click("I've read the changes")
    tab.click("Approve")
    expect status_of(ann, id) is :approved
  })
}

// Eve opens one version, and Ann saves another. Her save in between makes sure of a notice.
fn compare(before: Content, after: Content) -> BrowserTab {
  ann = writer()
  id = submitted(ann, "Frogs", 1, 20)
  revise(ann, id, before)
  tab = editor().open_tab("/pieces/{id}")
  tab.set_network(:offline)
  revise(ann, id, story("In between", 1, 20))
  revise(ann, id, after)
  tab.set_network(:ok)
  wait(30s)
  expect tab.is_visible("I've read the changes")
  tab
}

// What's easy to lose when a text is cut into lines and words.
table Trifle      | text: Str {
  nothing         | ""
  newline         | "\n"
  blank_line      | "\n\n"
  space           | " "
  tab             | "\t"
  line_of_spaces  | "\n  \n"
  carriage_return | "\r"
  no_break_space  | "\u{a0}"
}

type Place = in_title | at_start | at_line_end | at_end

fn with_trifle(trifle: Trifle, place: Place) -> Content {
  plain = Content { ..story("Frogs", 1, 20), text: "One\nTwo" }
  match place {
    :in_title => Content { ..plain, title: "Frogs{trifle.text}" }
    :at_start => Content { ..plain, text: "{trifle.text}One\nTwo" }
    :at_line_end => Content { ..plain, text: "One{trifle.text}\nTwo" }
    :at_end => Content { ..plain, text: "One\nTwo{trifle.text}" }
  }
}

test "a comparison says No changes just if the title and the text are exactly as before" {
  set_time_limit(5m)
  (before, after) = (with_trifle(:nothing, :at_end), with_trifle(each(Trifle.all), each(Place.all)))
  play(() => {
    expect compare(before, after).is_visible("No changes") == (after == before)
  })
}

test "a comparison shows a window that has changed only in its year" {
  (year, new_year) = each((2027, 2026), (1927, 27), (1, 0))
  play(() => {
    expect not compare(from_year(year), from_year(new_year)).is_visible("No changes")
  })
}

fn from_year(year: Int) -> Content {
  earliest = Date.of(year, 3, 1) else panic("no such date")
  Content { ..story("Frogs", 1, 20), window: DateWindow { earliest, latest: march(20) } }
}

type Gap = Int where 0 <= it <= 2  // blank lines

test "wherever blank lines come and go, each is shown in its place, and no word is marked" (
  gaps: [(Gap, Gap); 5],
) {
  set_time_limit(5m)
  var before = "", after = "", expected = ""
  for i, (was, now) in gaps {
    line = ["One", "Two", "Three", "Four", "Five"][i]
    before += "{"\n".repeat(was)}{line}\n"
    after += "{"\n".repeat(now)}{line}\n"
    expected += "Blank line {if now > was { "added" } else { "removed" }} ".repeat(
      (now - was).abs()
    )
    expected += "{line} "
  }

  play(() => {
    poem = story("Frogs", 1, 20)
    tab = compare(Content { ..poem, text: before }, Content { ..poem, text: after })
    expect compared(tab) == expected.trim()
  })
}
