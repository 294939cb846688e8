import test_tabs { css }
import server/scenarios
import ../helpers { add_thursdays, approved, editor, march, wait_until, writer }
import ../main { play }
import ./newsroom { newsroom }

with scenarios, test_tabs

test "an editor's desk has what's waiting for review, with the most urgent first" {
  play(() => {
    tab = newsroom().eve.open_tab("/desk")
    expect tab.texts(css("#to-review .headline, #to-review .remark")) == [
      "Last crossing of the old ferry",
      "Could fill the first empty date, Apr 8.",
      "Summer camps with places left",
    ]
    expect tab.texts(css("#handed-in .remark")) == ["Runs on Mar 18.", "Runs on Apr 15."]
    expect tab.texts(css("nav .badge")) == ["2"]
  })
}

test "a writer's desk has only their own pieces, until those are published" {
  play(() => {
    room = newsroom()
    wait_until(march(10))
    tab = room.amara.open_tab("/desk")
    expect not tab.is_visible("To review") and tab.texts(css("nav .badge")) == ["1"]
    expect tab.texts(css("#to-write .headline"))
      == ["Pranks this town fell for", "Keeping bees on a balcony"]
    expect tab.texts(css("#handed-in .headline"))
      == ["The herons are back", "A history of the iron bridge", "Summer camps with places left"]
    expect room.tomas.open_tab("/desk").texts(css("#expired .headline"))
      == ["Maple tapping in the park"]
  })
}

test "the table has every piece, and can be searched and sorted" {
  play(() => {
    tab = newsroom().tomas.open_tab("/pieces")
    expect tab.count(css("tbody .headline")) == 13
    tab.click("Latest")
    expect tab.texts(css("tbody .headline"))[..2]
      == ["Seeds to start indoors now", "Maple tapping in the park"]
    tab.type(css("input[type=search]"), "library")
    scenarios.wait(1s)
    expect tab.texts(css("tbody td"))
      == ["The library turns 100", "Eve", "Pinned", "Mar 10", "Mar 30", "Mar 18"]
  })
}

test "each list says so when it's empty" {
  play(() => {
    tab = writer().open_tab("/desk")
    expect tab.is_visible("You have no drafts.") and tab.count(css("nav .badge")) == 0
    tab.click("Pieces")
    expect tab.is_visible("Nobody has started a piece yet.")
  })
}

test "a spare piece in its last week is likely to expire on every screen" {
  play(() => {
    eve = editor()
    add_thursdays(eve, 1)
    approved(eve, eve, "Frogs", 1, 4)
    approved(eve, eve, "Toads", 1, 10)
    tab = eve.open_tab("/")
    expect tab.texts(css("#at-risk .headline")) == ["Toads"]
    expect not tab.is_visible("Nothing is going to waste.")
    for link in ["Timeline", "Pieces", "Desk", "Toads"] {
      tab.click(link)
      expect tab.has_text(css("main"), "Likely to expire")
      expect not tab.has_text(css("main"), "In reserve")
    }

    tab.click("Calendar")
    tab.click("Pin a piece to Mar 4")
    expect tab.texts(css("dialog .badge")) == ["Likely to expire"]
  })
}
