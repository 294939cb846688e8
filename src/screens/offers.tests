// Presses what a piece's page offers. The proof about offers stops at `workflow.begin`, so this
// catches a refusal that a mutation adds after it, or a button that the page adds.
import test_tabs { BrowserTab, css }
import server/scenarios { TestClient, wait }
import ../../share/stage { Stage }
import ../helpers { editor, piece_at, rewrite, status_of }
import ../main { play }

with scenarios, test_tabs

const most_buttons = 5

// Fails unless the button does its job.
fn press(tab: BrowserTab, label: Str, eve: TestClient, id: Str) {
  tab.click(label)
  match label {
    "Edit" => {
      tab.type("Text", "{tab.value("Text")} More.")
      tab.type("Latest date", "2027-03-31")
      tab.click("Save changes")
      expect tab.address() == "/pieces/{id}"
    }
    "Submit for approval" => expect status_of(eve, id) is :submitted
    "Approve" => expect status_of(eve, id) is :approved
    "Return to writer" => {
      tab.type("What should change?", "Shorter.")
      tab.click("Return it")
      if tab.is_visible("Return it anyway") { tab.click("Return it anyway") }
      expect status_of(eve, id) is :returned
    }
    "Take back" => {
      tab.click("Take it back")
      expect status_of(eve, id) is :draft
    }
    "Delete" => {
      tab.click("Delete it")
      expect tab.address() == "/desk"
    }
    else => panic("add a case for this button")
  }
}

// Eve is both its writer and an editor, so she's offered every button that anyone is.
test "whatever a piece's page offers goes through, at every stage and after a quiet midnight" {
  set_time_limit(2m)
  (stage, is_next_day, position) = (each(Stage.all), each(false, true), each(0..most_buttons))
  is_blank = stage is :draft | :returned and each(false, true)
  play(() => {
    eve = editor()
    id = piece_at(stage, eve, eve)
    if is_blank { rewrite(eve, id, "") }
    if is_next_day { wait(24h, jumps: 1) }
    tab = eve.open_tab("/pieces/{id}")
    offered = tab.texts(css("aside button, aside .button"))
    expect offered.size <= most_buttons
    if offered.get(position) is some(label) { press(tab, label, eve, id) }
  })
}
