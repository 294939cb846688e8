// Presses what a piece's page offers. The proof about offers stops at `workflow.begin`, so this
// catches a refusal that a mutation adds after it, or a button that the page adds.
import test_tabs { BrowserTab, css }
import server/scenarios { TestClient, wait }
import ../dates
import ../helpers { draft, editor, march, rewrite, status_of }
import ../main { play }

with scenarios, test_tabs

type Day = Int where 1 <= it <= 4  // of March

// Fails unless the button does its job.
fn press(tab: BrowserTab, label: Str, eve: TestClient, id: Str) {
  tab.click(label)
  match label {
    "Edit" => {
      tab.type("Text", "{tab.value("Text")} More.")
      tab.type("Latest date", "2027-03-31")
      tab.click("Save changes")
      expect tab.address() == "/pieces/{id}"
    }
    "Submit for approval" => expect status_of(eve, id) is :submitted
    "Approve" => expect status_of(eve, id) is :approved
    "Return to writer" => {
      tab.type("What should change?", "Shorter.")
      tab.click("Return it")
      if tab.is_visible("Return it anyway") { tab.click("Return it anyway") }
      expect status_of(eve, id) is :returned
    }
    "Take back" => {
      tab.click("Take it back")
      expect status_of(eve, id) is :draft
    }
    "Delete" => {
      tab.click("Delete it")
      expect tab.address() == "/desk"
    }
    else => panic("add a case for {label}")
  }
}

// Eve is both its writer and an editor, so she's offered every button that anyone is.
test "whatever a piece's page offers goes through, as it's worked on and as days pass" (
  issue_day: Day,
  latest: Day,
  picks: [u8; 9],
) {
  set_time_limit(5m)
  is_blank = each(true, false)
  play(() => {
    eve = editor()
    _ = eve.send(Server.dates.add(march(issue_day), :daily, 1))
    id = draft(eve, "Frogs", 1, latest)
    if is_blank { rewrite(eve, id, "") }
    for step, pick in picks {
      if step % 3 == 2 { wait(24h, jumps: 1) }
      tab = eve.open_tab("/pieces/{id}")
      offered = tab.texts(css("main button, main .button"))
      if not offered.is_empty() {
        // Delete is kept for the last step. The first button takes the piece toward its issue.
        label = offered[pick % offered.size]
        is_too_soon = label == "Delete" and step < picks.size - 1
        press(tab, if is_too_soon { offered[0] } else { label }, eve, id)
      }

      tab.close()  // An open tab makes a day slow to pass.
    }
  })
}
