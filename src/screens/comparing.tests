// What an editor is shown of a writer's changes.
import test_tabs { BrowserTab, css }
import server/scenarios { wait }
import ../helpers { editor, rewrite, seen, status_of, submitted, writer }
import ../main { play }
import ../review
import ../writing

with scenarios, test_tabs

// All that follows the title and the window.
fn compared(tab: BrowserTab) -> Text {
  tab.texts(css(".changes"))[0].cut_text("For Mar 1 – Mar 20 ").1 else panic("no window")
}

test "both comparisons show where a blank line was added or removed" {
  play(() => {
    (ann, eve) = (writer(), editor())
    id = submitted(ann, "Frogs", 1, 20)
    rewrite(ann, id, "One\nTwo\nThree\nFour")
    eve.send(Server.review.send_back(seen(eve, id), "Break it into stanzas."))
    rewrite(ann, id, "One\nTwo\n\nThree\nFour")
    ann.send(Server.writing.submit(seen(ann, id)))
    tab = eve.open_tab("/pieces/{id}")
    tab.click("Changes since last review")
    expect not tab.is_visible("No changes")
    expect compared(tab) == "One Two Blank line added Three Four"

    rewrite(ann, id, "One\n\nTwo\nThree\nFour")
    wait(5s)
    expect not tab.is_visible("No changes")
    expect compared(tab) == "One Blank line added Two Blank line removed Three Four"
    tab.click("Approve")
    expect status_of(ann, id) is :submitted
    tab.click("I've read the changes")
    tab.click("Approve")
    expect status_of(ann, id) is :approved
  })
}
