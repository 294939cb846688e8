// What the page says of the pieces of a writer who has been disabled.
import test_tabs { css }
import server/scenarios { TestClient, becomes_true }
import ../../share/stage { Stage }
import ../helpers {
  Sample, add_thursdays, approved, calendar, draft, editor, march, piece_at, sample, seen,
  submitted, wait_until, writer,
}
import ../main { play }
import ../people { invited }
import ../pins
import ../review

with scenarios, test_tabs

const has_left = "Its writer has left, so nobody can finish it."

// Ann leaves with a piece pinned to March 4, and three that fit March 11. Returns her id.
fn ann_leaves(eve: TestClient) -> ignorable Text {
  (ann, ann_id) = invited("ann")
  add_thursdays(eve, 2)
  eve.send(Server.pins.pin(march(4), seen(eve, approved(ann, eve, "Frogs", 1, 4))))
  draft(ann, "Toads", 1, 11)
  eve.send(Server.review.send_back(seen(eve, submitted(ann, "Newts", 1, 15)), "Shorter."))
  submitted(ann, "Herons", 1, 20)
  eve.send(Server.people.set_disabled(ann_id, true))
  ann_id
}

test "the forecast and the timeline leave out what nobody can finish, until its writer is back" {
  play(() => {
    (eve, bo) = (editor(), writer("bo"))
    ann_id = ann_leaves(eve)
    draft(bo, "Otters", 1, 30)
    (front, timeline) = (bo.open_tab("/"), bo.open_tab("/timeline"))
    expect front.texts(css("#could-fill .headline")) == ["Herons", "Otters"]
    expect timeline.texts(css(".headline")) == ["Frogs", "Herons", "Otters"]

    eve.send(Server.people.set_disabled(ann_id, false))
    expect becomes_true(5s, () => front.count(css("#could-fill .headline")) == 4)
    expect becomes_true(5s, () => timeline.count(css(".bar")) == 5)
  })
}

test "a draft or a returned piece tells everyone that its writer has left, even once it expires" {
  play(() => {
    eve = editor()
    ann_leaves(eve)
    tab = if each(true, false) { eve.open_tab("/") } else { writer("bo").open_tab("/") }
    for title in ["Newts", "Toads"] {
      tab.click("Pieces")
      tab.click(title)
      expect tab.texts(css(".standing, .prospect")) == [has_left]
    }

    address = tab.address()
    tab.close()
    wait_until(march(12))
    expect eve.open_tab(address).texts(css("aside .badge, .standing")) == ["Expired", has_left]
  })
}

test "an editor can still approve what a writer submitted before they left" {
  play(() => {
    eve = editor()
    ann_leaves(eve)
    tab = eve.open_tab("/desk")
    expect tab.texts(css("#to-review .remark")) == ["Could fill the first empty date, Mar 11."]
    tab.click("Herons")
    expect tab.is_visible("If it were approved now, it would run on Mar 11, the first empty date.")
    tab.click("Approve")
    expect calendar(eve) == "Frogs4 Herons11"
  })
}

const return_warning =
  "Its writer has left. If you return it, it couldn't be approved again unless they come back."

fn set_disabled(eve: TestClient, name: Str, is_disabled: Bool) {
  person = eve.send(Server.people.list()).first_where(it => it.name == name) else panic("nobody")
  eve.send(Server.people.set_disabled(person.id, is_disabled))
}

test "an editor is told that a piece's writer has left before they return it, and still can" {
  play(() => {
    Sample { ann, eve, b, .. } = sample()
    d = submitted(ann, "D", 1, 30)
    set_disabled(eve, "ann", true)
    tab = eve.open_tab("/pieces/{d}")
    expect tab.texts(css(".standing")) == ["It's waiting for an editor.", "Its writer has left."]
    tab.click("Approve")

    tab.visit("/pieces/{b}")
    expect tab.texts(css(".standing")) == [
      "It's planned for Thursday, Mar 4. That can change until it's pinned.",
      "Its writer has left.",
    ]

    tab.click("Return to writer")
    expect tab.texts(css("dialog .warning")) == [return_warning]
    tab.type("What should change?", "There's a typo.")
    tab.click("Return it")
    expect calendar(eve) == "C4 A11 D18" and tab.texts(css(".standing")) == [has_left]

    tab.visit("/pieces/{d}")
    tab.click("Return to writer")
    set_disabled(eve, "ann", false)
    expect becomes_true(5s, () => not tab.screen().contains("has left"))
  })
}

test "a piece that expired in review can't be finished once it's returned to a writer who has left" {
  play(() => {
    Sample { ann, eve, .. } = sample()
    d = submitted(ann, "D", 1, 2)
    set_disabled(eve, "ann", true)
    wait_until(march(3))
    tab = eve.open_tab("/pieces/{d}")
    expect tab.texts(css("aside .badge, .standing")) == [
      "Expired",
      "Its latest date, Mar 2, has passed. Its writer can choose a new one.",
      "Its writer has left.",
    ]

    tab.click("Return to writer")
    tab.type("What should change?", "It's too late.")
    tab.click("Return it")
    expect tab.texts(css("aside .badge, .standing")) == ["Expired", has_left]
  })
}

test "at every stage until it's published, a piece says so just while its writer has left" {
  set_time_limit(2m)
  (stage, is_editor) = (each(Stage.all), each(true, false))
  play(() => {
    (ann, eve) = (writer(), editor())
    id = piece_at(stage, ann, eve)
    tab = (if is_editor { copy eve } else { writer("bo") }).open_tab("/pieces/{id}")
    usual = tab.texts(css("aside p"))
    for is_disabled in [true, false] {
      set_disabled(eve, "ann", is_disabled)
      tab.reload()
      said = tab.texts(css("aside p"))
      expect said.count(it => it.contains("has left"))
        == if is_disabled and stage is not :published { 1 } else { 0 }
      if not is_disabled or stage is not :draft | :returned {
        expect said.filter(it => not it.contains("has left")) == usual
      }

      if not tab.is_visible("Return to writer") { continue }
      tab.click("Return to writer")
      expect tab.is_visible(return_warning) == is_disabled
      tab.click("Cancel")
    }
  })
}
