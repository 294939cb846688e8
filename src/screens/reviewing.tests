import test_tabs { css }
import server/scenarios { becomes_true, wait }
import ../helpers { add_thursdays, editor, rewrite, seen, status_of, submitted, writer }
import ../main { play }
import ../writing

with scenarios, test_tabs

test "an editor whose screen has caught up still can't approve until they've read the changes" {
  play(() => {
    (ann, eve) = (writer(), editor())
    add_thursdays(eve, 1)
    id = submitted(ann, "Frogs", 1, 20)
    tab = eve.open_tab("/pieces/{id}")
    rewrite(ann, id, "All about Toads.")
    expect becomes_true(5s, () => tab.is_visible("ann has changed this piece since you opened it."))
    expect tab.has_text(css(".changes del"), "Frogs") and tab.has_text(css(".changes ins"), "Toads")

    for _ in 0..2 {
      wait(1s)
      tab.click("Approve")
      expect tab.has_text(css("body"), "Read the changes first.")
        and status_of(ann, id) is :submitted
    }

    tab.click("I've read the changes")
    tab.click("Approve")
    expect tab.has_text(css(".standing"), "It's planned for Thursday, Mar 4.")
  })
}

test "a change that's made while the editor reads an earlier one has to be read too" {
  play(() => {
    ann = writer()
    id = submitted(ann, "Frogs", 1, 20)
    tab = editor().open_tab("/pieces/{id}")
    for text in ["All about Toads.", "All about Newts."] {
      rewrite(ann, id, text)
      wait(5s)
    }

    expect tab.has_text(css(".changes ins"), "Toads")
    tab.double_click("I've read the changes")
    tab.click("Approve")
    expect status_of(ann, id) is :submitted
    expect tab.is_visible("ann has changed this piece again.")
    expect tab.has_text(css(".changes del"), "Toads") and tab.has_text(css(".changes ins"), "Newts")

    wait(1s)
    tab.press_in("I've read the changes", "enter")
    tab.click("Approve")
    expect status_of(ann, id) is :approved
  })
}

test "a change that's made while the editor checks the calendar has to be read" {
  play(() => {
    ann = writer()
    id = submitted(ann, "Frogs", 1, 20)
    tab = editor().open_tab("/pieces/{id}")
    tab.click("Calendar")
    rewrite(ann, id, "All about Toads.")
    tab.back()
    wait(5s)
    tab.click("Approve")
    expect status_of(ann, id) is :submitted
    expect tab.has_text(css(".changes del"), "Frogs") and tab.has_text(css(".changes ins"), "Toads")
  })
}

test "an editor isn't asked to read a change that they've just made to their own piece" {
  play(() => {
    eve = editor()
    id = submitted(eve, "Frogs", 1, 20)
    tab = eve.open_tab("/pieces/{id}")
    tab.click("Edit")
    tab.type("Text", "All about Toads.")
    tab.click("Save changes")
    tab.click("Approve")
    expect status_of(eve, id) is :approved
  })
}

test "an approval that's overtaken by the writer's save is refused" {
  play(() => {
    ann = writer()
    id = submitted(ann, "Frogs", 1, 20)
    tab = editor().open_tab("/pieces/{id}")
    tab.set_network(:late_request(2s))
    tab.click("Approve")
    rewrite(ann, id, "All about Toads.")
    expect becomes_true(10s, () => tab.has_text(css("body"), "Read the changes first."))
    expect status_of(ann, id) is :submitted
  })
}

test "an editor returns a piece with a note, and later sees what the writer did about it" {
  play(() => {
    (ann, eve) = (writer(), editor())
    id = submitted(ann, "Frogs", 1, 20)
    tab = eve.open_tab("/pieces/{id}")
    tab.click("Return to writer")
    tab.type("What should change?", " ")
    tab.click("Return it")
    expect tab.is_visible("Say what to change, in up to 2,000 characters.")
    tab.type("What should change?", "Make it toads.")
    tab.click("Return it")
    expect tab.is_visible("Returned") and not tab.is_visible("Approve")
    expect not tab.is_visible("Changes since last review")

    rewrite(ann, id, "All about Toads.")
    ann.send(Server.writing.submit(seen(ann, id)))
    tab.reload()
    tab.click("Changes since last review")
    expect tab.has_text(css(".changes del"), "Frogs") and tab.has_text(css(".changes ins"), "Toads")
  })
}

test "an editor who has to read a change before returning a piece keeps their note" {
  play(() => {
    ann = writer()
    id = submitted(ann, "Frogs", 1, 20)
    tab = editor().open_tab("/pieces/{id}")
    tab.click("Return to writer")
    tab.type("What should change?", "More frogs.")
    rewrite(ann, id, "All about Toads.")
    wait(5s)
    tab.click("Return it")
    expect tab.has_text(css("dialog"), "Read the changes first.")

    for button in ["Cancel", "I've read the changes", "Return to writer"] { tab.click(button) }
    expect tab.value("What should change?") == "More frogs."
    tab.click("Return it")
    expect tab.texts(css(".return-note p")) == ["More frogs."]

    ann.send(Server.writing.submit(seen(ann, id)))
    wait(5s)
    tab.click("Return to writer")
    expect tab.value("What should change?") == ""
  })
}

type Move = save | take_back_or_submit | acknowledge | leave_or_return(is_by_link: Bool)

// The editor starts to read when a notice appears, and a press only speaks for what was there then.
test "whenever the writer saves, an editor can approve only what they've read" (moves: [Move; 10]) {
  set_time_limit(5m)
  play(() => {
    (ann, button) = (writer(), "I've read the changes")
    id = submitted(ann, "Frogs", 1, 20)
    tab = editor().open_tab("/pieces/{id}")
    var saved = 1, being_read = 1, last_read = 1, is_submitted = true, is_away = false
    for move in moves {
      was_reading = tab.is_visible(button)
      match move {
        :save => {
          saved += 1
          rewrite(ann, id, "Revision {saved}.")
        }
        :take_back_or_submit => {
          shown = seen(ann, id)
          ann.send(
            if is_submitted {
              Server.writing.take_back(shown)
            } else {
              Server.writing.submit(shown)
            }
          )
          is_submitted = not is_submitted
        }
        :acknowledge if not was_reading => continue
        :acknowledge => {
          tab.click(button)
          last_read = being_read
        }
        :leave_or_return(is_by_link) => {
          if not is_away {
            tab.click("Pieces")
          } else if is_by_link {
            tab.click("Frogs")
          } else {
            tab.back()
          }

          is_away = not is_away
        }
      }

      wait(3s)
      if not was_reading or move is :acknowledge { being_read = saved }
      expect tab.is_visible(button) == (is_submitted and not is_away and last_read != saved)
      if tab.is_visible(button) {
        tab.click("Approve")
        expect status_of(ann, id) is :submitted
      }
    }

    if is_submitted and not is_away and last_read == saved {
      tab.click("Approve")
      expect status_of(ann, id) is :approved
    }
  })
}
