// What the page offers once a piece has gone out, even if nothing has been saved since.
import test_tabs { BrowserTab, css }
import server/scenarios { TestClient, kill, start, stored_rows, wait }
import ../helpers { Sample, correct, march, sample, seen, to_confirm, wait_until }
import ../main { play }
import ../pins
import ../time_zone

with scenarios, test_tabs

const for_writer: List<Text> = ["Edit", "Take back", "Delete"]
const for_editor: List<Text> = ["Return to writer"]
const cannot_save = "This piece is published, so changes can't be saved."

fn buttons(tab: BrowserTab) -> List<Text> { tab.texts(css("main button, main .button")) }

fn is_published(tab: BrowserTab) -> Bool { tab.texts(css("main .badge")) == ["Published"] }

fn expect_published(ann: TestClient, eve: TestClient, id: Str) {
  for reader in [copy ann, copy eve] {
    tab = reader.open_tab("/pieces/{id}")
    expect is_published(tab)
    expect buttons(tab) == []
    tab.close()
  }

  tab = ann.open_tab("/pieces/{id}/edit")
  expect tab.texts(css("main > .warning")) == [cannot_save]
  tab.close()
}

fn expect_planned(ann: TestClient, eve: TestClient, id: Str, day: Str) {
  (home, office) = (ann.open_tab("/pieces/{id}"), eve.open_tab("/pieces/{id}"))
  expect home.has_text(css(".standing"), "It's planned for Thursday, {day}.")
  expect buttons(home) == for_writer and buttons(office) == for_editor
  home.close()
  office.close()
}

test "a piece whose issue nobody marked offers nothing the next day, and looking saves nothing" {
  (is_pinned, is_restarted) = (each(false, true), each(false, true))
  play(() => {
    Sample { ann, eve, b, .. } = sample()
    if is_pinned { eve.send(Server.pins.pin(march(4), seen(eve, b))) }
    saved = stored_rows("dates")
    wait_until(march(5))
    if is_restarted {
      kill()
      start([])
    }

    expect_published(ann, eve, b)
    tab = eve.open_tab("/calendar?period=past")
    expect tab.texts(css(".issues :is(.headline, .badge)")) == ["B", "Not confirmed"]
    tab.visit("/desk")
    expect tab.texts(css("#to-confirm p")) == ["Did it go out on Thursday, Mar 4?"]
    expect stored_rows("dates") == saved
  })
}

test "after two issues that nobody marked, only the piece that's still to run offers anything" {
  play(() => {
    Sample { ann, eve, a, b, c } = sample()
    wait_until(march(12))
    expect_published(ann, eve, b)
    expect_published(ann, eve, c)
    expect_planned(ann, eve, a, "Mar 18")
  })
}

test "open pages follow at the newsletter's midnight, with no reload" {
  play(() => {
    Sample { ann, eve, b, .. } = sample()
    eve.send(Server.time_zone.set("America/New_York"))
    wait(91h + 58m)  // to 23:58 on March 4 in New York
    (home, office) = (ann.open_tab("/pieces/{b}"), eve.open_tab("/pieces/{b}"))
    form = ann.open_tab("/pieces/{b}/edit")
    expect buttons(home) == [] and buttons(office) == for_editor
    expect form.has_text(css("main > .warning"), "This piece goes out today")

    wait(4m)
    expect is_published(home) and is_published(office)
    expect buttons(home) == [] and buttons(office) == []
    expect form.texts(css("main > .warning")) == [cannot_save]
  })
}

test "a piece that a correction frees gets its buttons back, until it goes out again" {
  play(() => {
    Sample { ann, eve, b, .. } = sample()
    wait_until(march(5))
    correct(eve, 4, :called_off)
    expect_planned(ann, eve, b, "Mar 11")
    wait_until(march(12))
    expect_published(ann, eve, b)
    expect to_confirm(eve) == [11]
  })
}
