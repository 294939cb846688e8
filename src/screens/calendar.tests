import test_tabs { BrowserTab, css }
import server/scenarios { becomes_true, wait }
import ../helpers { add_thursdays, approved, editor, writer }
import ../main { play }

with scenarios, test_tabs

fn titles(tab: BrowserTab) -> List<Text> { tab.texts(css(".issues .headline")) }

test "an editor adds a series of dates, goes on from its end, and removes one" {
  play(() => {
    tab = editor().open_tab("/calendar")
    expect tab.is_visible("No publication dates are coming up.")
    tab.click("Add dates")
    tab.type("First date", "2027-02-25")
    tab.type("How many", "3")
    tab.type("How often", "Every two weeks")
    tab.click("Add")
    expect tab.is_visible("That date has already passed.")
    tab.type("First date", "2027-03-11")
    tab.click("Add")
    expect tab.is_visible("Added 3 dates.")

    tab.click("Add dates")
    tab.click("Add")
    tab.click("Remove Mar 25")
    tab.click("Remove it")
    expect tab.texts(css("main h2, .leaf b")) == ["March 2027", "11", "April 2027", "8", "15"]
  })
}

test "an editor is warned of what a pin costs, and a writer's screen follows the pin" {
  play(() => {
    (ann, eve) = (writer(), editor())
    add_thursdays(eve, 2)
    approved(ann, eve, "Frogs", 1, 30)
    approved(ann, eve, "Toads", 11, 12)
    (office, home) = (eve.open_tab("/calendar"), ann.open_tab("/calendar"))
    expect titles(home) == ["Frogs", "Toads"]
    expect home.count(css(".issues button")) == 0 and not home.is_visible("Add dates")

    office.click("Pin a piece to Mar 11")
    expect office.texts(css("dialog .headline, dialog .danger, dialog .planned"))
      == ["Toads", "Now on Mar 11", "Frogs", "This would leave Mar 4 empty.", "Now on Mar 4"]
    office.click("Pin Frogs")
    expect becomes_true(5s, () => titles(home) == ["Empty", "Frogs"]) and home.is_visible("Pinned")
    wait(1s)
    office.click("Unpin Mar 11")
    expect titles(office) == ["Frogs", "Toads"]
  })
}

test "an issue moves to the past when it's marked as sent, or when its day is over" {
  play(() => {
    eve = editor()
    add_thursdays(eve, 3)
    approved(writer(), eve, "Frogs", 5, 30)
    wait(24h * 10)
    tab = eve.open_tab("/calendar")
    expect titles(tab) == ["Frogs", "Empty"] and tab.is_visible("Today")
    tab.click("Mark as sent")
    tab.click("Yes, it's sent")
    expect titles(tab) == ["Empty"]
    tab.click("Past")
    expect titles(tab) == ["Frogs", "Went empty"]
  })
}
