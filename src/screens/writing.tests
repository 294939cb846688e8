import test_tabs { BrowserTab, css }
import server/scenarios { wait }
import ../helpers { add_thursdays, approved, editor, seen, submitted, writer }
import ../main { play }
import ../review
import ./reading { buttons }

with scenarios, test_tabs

fn fill_in(tab: BrowserTab, earliest: Str, latest: Str) {
  tab.type("Title", "Frogs")
  tab.type("Text", "They are back.")
  tab.type("Earliest date", earliest)
  tab.type("Latest date", latest)
}

test "a writer starts a piece, edits it, submits it, takes it back and deletes it" {
  play(() => {
    add_thursdays(editor(), 3)
    tab = writer().open_tab("/write")
    fill_in(tab, "2027-03-04", "2027-03-11")
    expect tab.texts(css(".coverage"))
      == ["This covers 2 publication dates, including the first empty one, Mar 4."]
    tab.click("Save draft")
    expect tab.texts(css(".byline")) == ["By ann · For Mar 4 – Mar 11 · 3 words"]
    expect tab.is_visible("If it were approved now, it would run on Mar 4, the first empty date.")

    tab.click("Edit")
    tab.type("Earliest date", "2027-03-05")
    expect tab.texts(css(".coverage")) == ["This covers 1 publication date."]
    tab.click("Save changes")
    expect tab.is_visible("If it were approved now, it would run on Mar 11.")
    tab.click("Submit for approval")
    expect tab.is_visible("In review")

    tab.click("Take back")
    tab.click("Take it back")
    expect tab.texts(css(".event")) == ["ann took it back", "ann submitted it", "ann started it"]
    tab.click("Delete")
    tab.click("Delete it")
    expect tab.address() == "/desk"
    expect scenarios.stored_rows("pieces").is_empty() and scenarios.stored_rows("events").is_empty()
  })
}

test "a window that's backward or over is explained, and what was typed stays" {
  play(() => {
    tab = writer().open_tab("/write")
    fill_in(tab, "2027-03-11", "2027-03-04")
    tab.click("Save draft")
    expect tab.has_text(css("form"), "The latest date can't be before the earliest.")
    fill_in(tab, "2027-02-01", "2027-02-28")
    tab.click("Save draft")
    expect tab.has_text(css("form"), "The latest date has already passed.")
    expect tab.value("Text") == "They are back."
  })
}

test "Cancel asks before it throws away what was typed, and not otherwise" {
  play(() => {
    ann = writer()
    path = each("/write", "/pieces/{submitted(ann, "Frogs", 1, 20)}/edit")
    tab = ann.open_tab(path)
    saved = tab.value("Text")
    tab.type("Text", "A day's work.")
    tab.click("Cancel")
    expect tab.address() == path
    tab.click("Keep writing")
    expect tab.value("Text") == "A day's work."

    tab.reload()
    tab.click("Cancel")
    tab.click("Discard it")
    expect tab.address() != path
    tab.visit(path)
    expect tab.value("Text") == saved
    tab.click("Cancel")
    expect tab.address() != path
  })
}

test "a piece is added once, whatever the network does" {
  play(() => {
    tab = writer().open_tab("/write")
    fill_in(tab, "2027-03-04", "2027-03-11")
    tab.set_network(each(:lost_request(1), :lost_reply(1), :repeat(5s)))
    tab.click("Save draft")
    wait(45s)
    expect scenarios.stored_rows("pieces").size == 1 and tab.is_visible("Submit for approval")
  })
}

test "a returned piece shows the editor's note, also while it's edited" {
  play(() => {
    (ann, eve) = (writer(), editor())
    id = submitted(ann, "Frogs", 1, 20)
    eve.send(Server.review.send_back(seen(eve, id), "More frogs."))
    tab = ann.open_tab("/pieces/{id}")
    expect tab.texts(css(".return-note p")) == ["More frogs."]
    tab.click("Edit")
    expect tab.texts(css(".return-note p")) == ["More frogs."]
  })
}

test "another writer sees where a piece stands, but not its text, its history or any button" {
  play(() => {
    eve = editor()
    add_thursdays(eve, 1)
    id = approved(writer(), eve, "Frogs", 1, 20)
    tab = writer("bo").open_tab("/pieces/{id}")
    expect tab.has_text(css(".standing"), "It's planned for Thursday, Mar 4.")
    expect tab.is_visible("Only its writer and the editors can read this piece.")
    expect tab.count(css(".event, main button, main .button")) == 0
  })
}

test "a draft with no text isn't offered for approval until it has some" {
  play(() => {
    tab = writer().open_tab("/write")
    fill_in(tab, "2027-03-04", "2027-03-11")
    tab.type("Text", each("", " \n"))
    tab.click("Save draft")
    expect tab.is_visible("Nothing has been written yet.")
    expect buttons(tab) == ["Edit", "Delete"]

    tab.click("Edit")
    tab.type("Text", "They are back.")
    tab.click("Save changes")
    tab.click("Submit for approval")
    expect tab.is_visible("In review")
  })
}
