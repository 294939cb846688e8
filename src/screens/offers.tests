// What a piece's page offers, and what its form says when it can't be changed.
import test_tabs { BrowserTab, css }
import server/scenarios { TestClient, kill, start, stored_rows, wait }
import ../../share/stage { Stage }
import ../helpers {
  Sample, add_thursdays, approved, calendar, correct, editor, march, piece_at, rewrite, sample,
  seen, status_of, to_confirm, wait_until, writer,
}
import ../main { play }
import ../pins
import ../time_zone
import ./reading { buttons }

with scenarios, test_tabs

const for_writer: List<Text> = ["Edit", "Take back", "Delete"]
const for_editor: List<Text> = ["Return to writer"]

// ## On the day that it goes out

const goes_out_today =
  "This piece goes out today, so it can't be changed. An editor has to return it first."

test "a save is refused once the issue's day begins in the newsletter's zone, and the typing stays" {
  is_late = each(true, false)
  play(() => {
    (ann, eve) = (writer(), editor())
    eve.send(Server.time_zone.set("America/New_York"))
    add_thursdays(eve, 2)
    approved(ann, eve, "A", 1, 30)
    b = approved(ann, eve, "B", 1, 12)
    wait(67h + 55m)  // to 23:55 on March 3 in New York
    tab = ann.open_tab("/pieces/{b}/edit")
    tab.type("Text", "Mended.")
    wait(if is_late { 10m } else { 4m })
    tab.click("Save changes")
    expect calendar(ann) == if is_late { "B4 A11" } else { "A4 -11" }
    if not is_late { return }

    expect tab.has_text(css("form"), goes_out_today)
      and tab.texts(css("main > .warning")) == [goes_out_today]
    expect tab.value("Text") == "Mended."
    tab.reload()
    expect tab.value("Text") == "Mended."
  })
}

test "today's piece says that it goes out today, and offers its writer no way to change it" {
  play(() => {
    (ann, eve) = (writer(), editor())
    add_thursdays(eve, 2)
    (a, b) = (approved(ann, eve, "A", 1, 30), approved(ann, eve, "B", 1, 12))
    wait_until(march(4))
    tab = ann.open_tab("/pieces/{b}")
    expect tab.texts(css(".standing"))
      == ["It goes out today, so it can't be changed. An editor has to return it first."]
    expect buttons(tab) == []
    tab.visit("/pieces/{a}")
    expect tab.has_text(css(".standing"), "It's planned for Thursday, Mar 11.")
    expect buttons(tab) == for_writer
  })
}

test "the form for editing says whether a piece is approved, goes out today or is pinned" {
  play(() => {
    Sample { ann, eve, a, b, c } = sample()
    eve.send(Server.pins.pin(march(11), seen(eve, c)))
    wait_until(march(4))
    expect [a, b, c].flat_map(id => ann.open_tab("/pieces/{id}/edit").texts(css("main > .warning")))
      == [
        "This piece is approved. If you change it, it comes off the calendar until an editor approves it again.",
        goes_out_today,
        "This piece is pinned, so changes can't be saved.",
      ]
  })
}

// ## Once it has gone out, even if nothing has been saved since

const cannot_save = "This piece is published, so changes can't be saved."

fn is_published(tab: BrowserTab) -> Bool { tab.texts(css("main .badge")) == ["Published"] }

fn expect_published(ann: TestClient, eve: TestClient, id: Str) {
  for reader in [copy ann, copy eve] {
    tab = reader.open_tab("/pieces/{id}")
    expect is_published(tab)
    expect buttons(tab) == []
    tab.close()
  }

  tab = ann.open_tab("/pieces/{id}/edit")
  expect tab.texts(css("main > .warning")) == [cannot_save]
  tab.close()
}

fn expect_planned(ann: TestClient, eve: TestClient, id: Str, day: Str) {
  (home, office) = (ann.open_tab("/pieces/{id}"), eve.open_tab("/pieces/{id}"))
  expect home.has_text(css(".standing"), "It's planned for Thursday, {day}.")
  expect buttons(home) == for_writer and buttons(office) == for_editor
  home.close()
  office.close()
}

test "a piece whose issue nobody marked offers nothing the next day, and looking saves nothing" {
  (is_pinned, is_restarted) = (each(false, true), each(false, true))
  play(() => {
    Sample { ann, eve, b, .. } = sample()
    if is_pinned { eve.send(Server.pins.pin(march(4), seen(eve, b))) }
    saved = stored_rows("dates")
    wait_until(march(5))
    if is_restarted {
      kill()
      start([])
    }

    expect_published(ann, eve, b)
    tab = eve.open_tab("/calendar?period=past")
    expect tab.texts(css(".issues :is(.headline, .badge)")) == ["B", "Not confirmed"]
    tab.visit("/desk")
    expect tab.texts(css("#to-confirm p")) == ["Did it go out on Thursday, Mar 4?"]
    expect stored_rows("dates") == saved
  })
}

test "after two issues that nobody marked, only the piece that's still to run offers anything" {
  play(() => {
    Sample { ann, eve, a, b, c } = sample()
    wait_until(march(12))
    expect_published(ann, eve, b)
    expect_published(ann, eve, c)
    expect_planned(ann, eve, a, "Mar 18")
  })
}

test "open pages follow at the newsletter's midnight, with no reload" {
  play(() => {
    Sample { ann, eve, b, .. } = sample()
    eve.send(Server.time_zone.set("America/New_York"))
    wait(91h + 58m)  // to 23:58 on March 4 in New York
    (home, office) = (ann.open_tab("/pieces/{b}"), eve.open_tab("/pieces/{b}"))
    form = ann.open_tab("/pieces/{b}/edit")
    expect buttons(home) == [] and buttons(office) == for_editor
    expect form.has_text(css("main > .warning"), "This piece goes out today")

    wait(4m)
    expect is_published(home) and is_published(office)
    expect buttons(home) == [] and buttons(office) == []
    expect form.texts(css("main > .warning")) == [cannot_save]
  })
}

test "a piece that a correction frees gets its buttons back, until it goes out again" {
  play(() => {
    Sample { ann, eve, b, .. } = sample()
    wait_until(march(5))
    correct(eve, 4, :called_off)
    expect_planned(ann, eve, b, "Mar 11")
    wait_until(march(12))
    expect_published(ann, eve, b)
    expect to_confirm(eve) == [11]
  })
}

// ## Pressing each button

// The proof about offers stops at `workflow.begin`, so this catches a refusal that a mutation adds
// after it, or a button that the page adds.

const most_buttons = 5

// Fails unless the button does its job.
fn press(tab: BrowserTab, label: Str, eve: TestClient, id: Str) {
  tab.click(label)
  match label {
    "Edit" => {
      tab.type("Text", "{tab.value("Text")} More.")
      tab.type("Latest date", "2027-03-31")
      tab.click("Save changes")
      expect tab.address() == "/pieces/{id}"
    }
    "Submit for approval" => expect status_of(eve, id) is :submitted
    "Approve" => expect status_of(eve, id) is :approved
    "Return to writer" => {
      tab.type("What should change?", "Shorter.")
      tab.click("Return it")
      if tab.is_visible("Return it anyway") { tab.click("Return it anyway") }
      expect status_of(eve, id) is :returned
    }
    "Take back" => {
      tab.click("Take it back")
      expect status_of(eve, id) is :draft
    }
    "Delete" => {
      tab.click("Delete it")
      expect tab.address() == "/desk"
    }
    else => panic("add a case for this button")
  }
}

// Eve is both its writer and an editor, so she's offered every button that anyone is.
test "whatever a piece's page offers goes through, at every stage and after a quiet midnight" {
  set_time_limit(2m)
  (stage, is_next_day, position) = (each(Stage.all), each(false, true), each(0..most_buttons))
  is_blank = stage is :draft | :returned and each(false, true)
  play(() => {
    eve = editor()
    id = piece_at(stage, eve, eve)
    if is_blank { rewrite(eve, id, "") }
    if is_next_day { wait(24h, jumps: 1) }
    tab = eve.open_tab("/pieces/{id}")
    offered = tab.texts(css("aside button, aside .button"))
    expect offered.size <= most_buttons
    if offered.get(position) is some(label) { press(tab, label, eve, id) }
  })
}
