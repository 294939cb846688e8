// The warning before a decision takes a piece off today's issue.
import test_tabs { BrowserTab, css }
import server/scenarios { TestClient, wait }
import ../helpers {
  Sample, add_thursdays, approved, calendar, editor, go_ahead, march, rewrite, sample, seen,
  status_of, submitted, wait_until, writer,
}
import ../main { play }
import ../dates
import ../pieces
import ../pins
import ../review
import ./reading { buttons }

with scenarios, test_tabs

fn warning(tab: BrowserTab) -> List<Text> { tab.texts(css("dialog[role=alertdialog] p")) }

fn warning_of(was: Str, would_be: Str) -> List<Text> {
  [
    "Today's piece would change, from “{was}” to {would_be}. "
      + "If “{was}” has gone out, cancel and mark it as sent first.",
  ]
}

test "an approval that would replace today's piece can be canceled, or can go on" {
  play(() => {
    Sample { ann, eve, .. } = sample()
    wait_until(march(4))
    x = submitted(ann, "X", 1, 5)
    tab = eve.open_tab("/pieces/{x}")
    tab.click("Approve")
    expect calendar(eve) == "B4 C11 A18" and warning(tab) == warning_of("B", "“X”")
    tab.click("Cancel")
    expect status_of(eve, x) is :submitted and calendar(eve) == "B4 C11 A18"
    expect not tab.is_visible("Approved.")

    wait(1s)
    tab.click("Approve")
    tab.click("Approve anyway")
    expect calendar(eve) == "X4 B11 C18" and tab.is_visible("Approved.")
  })
}

test "pinning today's piece to another date warns first" {
  play(() => {
    eve = sample().eve
    wait_until(march(4))
    tab = eve.open_tab("/calendar")
    tab.click("Pin a piece to Mar 11")
    tab.click("Pin B")
    expect calendar(eve) == "B4 C11 A18" and warning(tab) == warning_of("B", "“C”")
    tab.click("Pin anyway")
    expect calendar(eve) == "C4 B11 A18" and tab.count(css("dialog")) == 0
  })
}

test "returning today's piece warns first, and canceling keeps the note" {
  play(() => {
    Sample { eve, b, .. } = sample()
    wait_until(march(4))
    tab = eve.open_tab("/pieces/{b}")
    tab.click("Return to writer")
    tab.type("What should change?", "There's a typo.")
    tab.click("Return it")
    expect warning(tab) == warning_of("B", "“C”")
    tab.press("escape")
    expect calendar(eve) == "B4 C11 A18" and tab.value("What should change?") == "There's a typo."

    wait(5s)
    tab.reload()
    tab.click("Return to writer")
    tab.click("Return it")
    tab.click("Return it anyway")
    expect calendar(eve) == "C4 A11 -18" and tab.texts(css(".return-note p")) == ["There's a typo."]
  })
}

test "an editor mends their own piece on its day by returning it first" {
  play(() => {
    eve = editor()
    add_thursdays(eve, 1)
    id = approved(eve, eve, "Frogs", 1, 12)
    wait_until(march(4))
    tab = eve.open_tab("/pieces/{id}")
    expect buttons(tab) == ["Return to writer"]
    tab.click("Return to writer")
    tab.type("What should change?", "There's a typo.")
    tab.click("Return it")
    expect warning(tab) == warning_of("Frogs", "nothing")
    tab.click("Return it anyway")
    tab.click("Edit")
    tab.type("Text", "Mended.")
    tab.click("Save changes")
    tab.click("Submit for approval")
    tab.click("Approve")  // They aren't asked to read their own change.
    expect status_of(eve, id) is :approved
  })
}

test "unpinning today's piece warns if another would take its place" {
  play(() => {
    Sample { eve, a, .. } = sample()
    wait_until(march(3))
    eve.send(Server.pins.pin(march(4), seen(eve, a)))
    wait_until(march(4))
    tab = eve.open_tab("/calendar")
    tab.click("Unpin Mar 4")
    expect calendar(eve) == "A4 B11 C18" and warning(tab) == warning_of("A", "“B”")
    tab.click("Unpin anyway")
    expect calendar(eve) == "B4 C11 A18"
  })
}

test "an approval that leaves today's piece alone asks nothing" {
  is_sent = each(true, false)
  play(() => {
    Sample { ann, eve, b, .. } = sample()
    wait_until(march(4))
    if is_sent { eve.send(Server.dates.mark_sent(march(4), b)) }
    id = if is_sent { submitted(ann, "X", 1, 5) } else { submitted(ann, "Y", 1, 15) }
    tab = eve.open_tab("/pieces/{id}")
    tab.click("Approve")
    expect tab.is_visible("Approved.") and warning(tab).is_empty()
    expect calendar(eve) == if is_sent { "B4 | C11 A18" } else { "B4 Y11 C18" }
  })
}

test "going on after a warning doesn't approve what the writer changed while it was open" {
  play(() => {
    Sample { ann, eve, .. } = sample()
    wait_until(march(4))
    x = submitted(ann, "X", 1, 5)
    tab = eve.open_tab("/pieces/{x}")
    tab.click("Approve")
    rewrite(ann, x, "Something else.")
    wait(each(0s, 5s))  // in which the screen behind the warning catches up
    tab.click("Approve anyway")
    expect tab.has_text(css("body"), "Read the changes first.")
    expect status_of(eve, x) is :submitted and calendar(eve) == "B4 C11 A18"
  })
}

test "an editor is warned again if today's piece has become another while they were asked" {
  play(() => {
    (Sample { ann, eve, .. }, flo) = (sample(), editor("flo"))
    wait_until(march(4))
    title = `W <b>{"x"}</b>`
    (x, w) = (submitted(ann, "X", 1, 5), seen(flo, submitted(ann, title, 1, 6)))
    tab = eve.open_tab("/pieces/{x}")
    tab.click("Approve")
    expect go_ahead(warned => flo.send(Server.review.approve(w, warned))) is :warned
    tab.click("Approve anyway")
    expect status_of(eve, x) is :submitted and warning(tab) == warning_of(title, "“X”")
    wait(1s)
    tab.click("Approve anyway")
    expect calendar(eve) == "X4 B11 C18"
  })
}

test "the warning fits a phone, whatever the title, and a double click doesn't get past it" {
  play(() => {
    (ann, eve, title) = (writer(), editor(), "W".repeat(120))
    _ = eve.send(Server.dates.add(march(1), :daily, 1))
    approved(ann, eve, title, 1, 9)
    tab = eve.open_tab("/pieces/{submitted(ann, "X", 1, 5)}")
    tab.resize(390, 800)
    tab.double_click("Approve")
    expect warning(tab) == warning_of(title, "“X”") and calendar(eve) == "{title}1"
    expect not tab.overflows_horizontally(css("html, dialog"))
  })
}

type Day = Int where 1 <= it <= 4    // of March
type Which = Int where 0 <= it <= 5  // a piece's title, and its position

type Decision = approve(Which) | send_back(Which) | pin_or_unpin(which: Which, day: Day)

// Presses the buttons for a decision, if the page offers it. Returns the label of the one that
// would go on after a warning.
fn decide(tab: BrowserTab, ids: [Text], decision: Decision) -> Str? {
  match decision {
    :approve(which) => {
      tab.visit("/pieces/{ids[which]}")
      try press(tab, "Approve")
      "Approve anyway"
    }
    :send_back(which) => {
      tab.visit("/pieces/{ids[which]}")
      try press(tab, "Return to writer")
      tab.type("What should change?", "Shorter.")
      tab.click("Return it")
      "Return it anyway"
    }
    :pin_or_unpin(which, day) => {
      tab.visit("/calendar")
      if press(tab, "Unpin Mar {day}") is not none { return "Unpin anyway" }
      tab.click("Pin a piece to Mar {day}")
      try press(tab, "Pin {which}")
      "Pin anyway"
    }
  }
}

fn press(tab: BrowserTab, label: Str) -> ()? {
  if not tab.is_visible(label) { return none }
  tab.click(label)
  some(())
}

fn todays_title(reader: TestClient) -> Text? {
  reader.send(Server.dates.list()).coming[0].piece?.title
}

test "whatever an editor decides, they're warned just if it takes a piece off today's issue" (
  windows: [(Day, Bool); 6],
  steps: [(Decision, Bool); 10],
) {
  set_time_limit(5m)
  play(() => {
    (ann, eve) = (writer(), editor())
    var ids = List<Text>()
    for which, (latest, is_late) in windows {
      id = submitted(ann, "{which}", if is_late { latest } else { 1 }, latest)
      if which < 3 { eve.send(Server.review.approve(seen(eve, id))) }
      ids.push(id)
    }

    _ = eve.send(Server.dates.add(march(1), :daily, 4))
    tab = eve.open_tab("/")
    for (decision, is_canceled_first) in steps {
      (before, was) = (eve.send(Server.pieces.list()), todays_title(eve))
      go_on = decide(tab, ids, decision) else continue
      said = warning(tab)
      if said.is_empty() {
        expect was is none or todays_title(eve) == was
        continue
      }

      if is_canceled_first {
        tab.press("escape")
        _ = decide(tab, ids, decision)
      }

      expect eve.send(Server.pieces.list()) == before
      tab.click(go_on)
      now = todays_title(eve)
      expect now != was
      expect said == warning_of(was else "", now.map(it => Text("“{it}”")) else "nothing")
    }
  })
}
