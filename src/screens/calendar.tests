import test_tabs { BrowserTab, css }
import server/scenarios { becomes_true, wait }
import ../helpers {
  Sample, add_thursdays, approved, calendar, editor, march, opened, rewrite, sample, seen, stage_of,
  wait_until, writer,
}
import ../main { play }
import ../dates
import ../pins
import ./reading { consequences }

with scenarios, test_tabs

fn titles(tab: BrowserTab) -> List<Text> { tab.texts(css(".issues .headline")) }

test "an editor adds a series of dates, goes on from its end, and removes one" {
  play(() => {
    tab = editor().open_tab("/calendar")
    expect tab.is_visible("No publication dates are coming up.")
    tab.click("Add dates")
    tab.type("First date", "2027-02-25")
    tab.type("How many", "3")
    tab.type("How often", "Every two weeks")
    tab.click("Add")
    expect tab.is_visible("That date has already passed.")
    tab.type("First date", "2027-03-11")
    tab.click("Add")
    expect tab.is_visible("Added 3 dates.")

    tab.click("Add dates")
    tab.click("Add")
    tab.click("Remove Mar 25")
    tab.click("Remove it")
    expect tab.texts(css("main h2, .leaf b")) == ["March 2027", "11", "April 2027", "8", "15"]
  })
}

test "removing today's date asks only what it does for any other, and frees today's piece" {
  play(() => {
    Sample { ann, eve, a, b, .. } = sample()
    wait_until(march(4))
    tab = eve.open_tab("/calendar")
    tab.click("Remove Mar 4")
    expect tab.texts(css("dialog :is(h2, p)"))
      == ["Remove Mar 4?", "The other dates will be filled again without it."]
    tab.click("Remove it")
    expect tab.count(css("dialog")) == 0
    expect calendar(eve) == "B11 C18" and stage_of(eve, a) is :reserve
    rewrite(ann, b, "Changed.")
    expect calendar(eve) == "C11 A18"
  })
}

test "an editor is warned of what a pin costs, and a writer's screen follows the pin" {
  play(() => {
    (ann, eve) = (writer(), editor())
    add_thursdays(eve, 2)
    approved(ann, eve, "Frogs", 1, 30)
    approved(ann, eve, "Toads", 11, 12)
    (office, home) = (eve.open_tab("/calendar"), ann.open_tab("/calendar"))
    expect titles(home) == ["Frogs", "Toads"]
    expect home.count(css(".issues button")) == 0 and not home.is_visible("Add dates")

    office.click("Pin a piece to Mar 11")
    expect office.texts(css("dialog .headline, dialog .danger, dialog .planned"))
      == ["Toads", "Now on Mar 11", "Frogs", "This would leave Mar 4 empty.", "Now on Mar 4"]
    office.click("Pin Frogs")
    expect becomes_true(5s, () => titles(home) == ["Empty", "Frogs"]) and home.is_visible("Pinned")
    wait(1s)
    office.click("Unpin Mar 11")
    expect titles(office) == ["Frogs", "Toads"]
  })
}

test "an issue moves to the past when it's marked as sent, or when its day is over" {
  play(() => {
    eve = editor()
    add_thursdays(eve, 3)
    approved(writer(), eve, "Frogs", 5, 30)
    wait_until(march(11))
    tab = eve.open_tab("/calendar")
    expect titles(tab) == ["Frogs", "Empty"] and tab.is_visible("Today")
    tab.click("Mark as sent")
    tab.click("Yes, it's sent")
    expect titles(tab) == ["Empty"]
    tab.click("Past")
    expect titles(tab) == ["Frogs", "Went empty"]
  })
}

test "the form for a move says what it would do, or why it would be refused" {
  play(() => {
    tab = sample().eve.open_tab("/calendar")
    tab.click("Move Mar 18")
    expect consequences(tab) == ["No coming date would be empty.", "“A” would run on Mar 19."]
    tab.type("New day", "2027-03-11")
    expect consequences(tab) == ["That's already on the calendar."]
    tab.type("New day", "")
    expect consequences(tab).is_empty() and tab.is_disabled("Move it")
    tab.type("New day", "2027-03-31")
    expect consequences(tab)
      == ["The first empty date would be Mar 31.", "“A” would be likely to expire."]
    tab.click("Move it")
    expect tab.texts(css(".leaf b, .issues .headline")) == ["4", "B", "11", "C", "31", "Empty"]
  })
}

test "moving today's issue gets a warning, and its pin goes along" {
  play(() => {
    Sample { eve, b, .. } = sample()
    eve.send(Server.pins.pin(march(4), seen(eve, b)))
    wait_until(march(4))
    tab = eve.open_tab("/calendar")
    tab.click("Move Mar 4")
    expect consequences(tab) == [
      "Today's piece would change, from “B” to nothing.",
      "No coming date would be empty.",
      "“B” would be pinned to Mar 5.",
    ]

    tab.click("Move it")
    expect tab.is_visible("Unpin Mar 5")
  })
}

test "a piece that would have no date stays in view, however many others shift" {
  play(() => {
    eve = editor()
    add_thursdays(eve, 6)
    for n in 1..=6 { approved(eve, eve, "{n}", 1, 40 + n) }
    tab = eve.open_tab("/calendar")
    tab.click("Move Mar 4")
    tab.type("New day", "2027-05-01")
    expect tab.texts(css(".consequences > ul li, summary")) == [
      "“1” would run on Mar 11.",
      "“6” would be likely to expire.",
      "“2” would run on Mar 18.",
      "“3” would run on Mar 25.",
      "And 2 more",
    ]
  })
}

test "a move is refused, with its day still in the form, if another editor got there first" {
  play(() => {
    (eve, flo) = (sample().eve, editor("flo"))
    tab = eve.open_tab("/calendar")
    tab.click("Move Mar 11")
    tab.type("New day", "2027-03-21")
    flo.send(Server.dates.move(opened(flo, 11), march(10)))
    wait(5s)
    tab.click("Move it")
    expect tab.has_text(css("dialog .form-error"), "has been changed since you opened this form")
    expect tab.value("New day") == "2027-03-21" and opened(flo, 21).revision == 0
  })
}
