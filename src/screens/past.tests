// What the page shows of past issues, and how an editor confirms or corrects one.
import test_tabs { BrowserTab, css }
import server/scenarios { becomes_true, wait }
import ../helpers {
  Sample, approved, calendar, correct, editor, march, rewrite, sample, seen, wait_until,
}
import ../main { play }
import ../corrections
import ../pins
import ../writing
import ./reading { consequences }

with scenarios, test_tabs

test "an editor confirms an issue with one click, on the desk or under Past" {
  play(() => {
    Sample { ann, eve, .. } = sample()
    wait_until(march(12))
    (office, home) = (eve.open_tab("/desk"), ann.open_tab("/desk"))
    expect office.texts(css("nav .badge, #to-confirm :is(.headline, p)"))
      == ["2", "B", "Did it go out on Thursday, Mar 4?", "C", "Did it go out on Thursday, Mar 11?"]
    expect home.count(css("nav .badge, #to-confirm")) == 0

    home.visit("/calendar?period=past")
    expect home.texts(css(".issues :is(.headline, .badge, button)"))
      == ["C", "Not confirmed", "B", "Not confirmed"]
    office.click("Confirm Mar 11")
    expect office.texts(css("nav .badge, #to-confirm .headline")) == ["1", "B"]
    office.visit("/calendar?period=past")
    office.click("Confirm Mar 4")
    expect office.count(css("nav .badge, .issues .badge")) == 0
    expect becomes_true(5s, () => not home.is_visible("Not confirmed"))
  })
}

test "everyone reads the corrections under Past, newest first, and in a piece's history" {
  play(() => {
    Sample { ann, eve, a, b, .. } = sample()
    wait_until(march(5))
    tab = ann.open_tab("/calendar?period=past")
    expect not tab.is_visible("Corrections")
    correct(eve, 4, :went_out(march(4), a), reason: "We swapped them.")
    correct(eve, 4, :went_empty(march(3)))
    correct(eve, 3, :called_off)
    wait_until(march(12))
    correct(eve, 11, :still_to_go(march(13)), reason: "Snow.")
    ann.send(Server.writing.delete(seen(ann, b)))
    tab.reload()
    expect tab.is_visible("No issue has gone out yet.")
    expect tab.texts(css("#corrections p")) == [
      "Was Mar 11, with a deleted piece. Now still to go out, on Mar 13.",
      "“Snow.”",
      "Was Mar 3, empty. Now called off.",
      "“It slipped.”",
      "Was Mar 4, with A. Now Mar 3, empty.",
      "“It slipped.”",
      "Was Mar 4, with a deleted piece. Now Mar 4, with A.",
      "“We swapped them.”",
    ]
    expect tab.texts(css("#corrections small"))[0].starts_with("eve · Mar 12, 2027")

    tab.visit("/pieces/{a}")
    expect tab.texts(css(".history .event"))[..2] == [
      "eve corrected the record: it didn't go out on Mar 4",
      "eve corrected the record: it went out on Mar 4",
    ]
  })
}

fn offered(tab: BrowserTab) -> List<Text> { tab.texts(css("dialog option")) }

fn save(tab: BrowserTab, reason: Str = "It slipped.") {
  tab.type("Reason", reason)
  wait(1s)  // or a second press would be taken for a double click
  tab.click("Save the correction")
}

test "an editor calls off an issue from the desk, having read what that would do" {
  play(() => {
    eve = sample().eve
    wait_until(march(5))
    tab = eve.open_tab("/desk")
    tab.click("Correct Mar 4")
    expect tab.has_text(css("dialog"), "Everyone will see this.")
    expect consequences(tab).is_empty() and tab.is_disabled("Save the correction")
    tab.click("It was called off")
    expect consequences(tab) == [
      "No coming date would be empty.",
      "“B” would run on Mar 11.",
      "“A” would be in reserve.",
      "“C” would run on Mar 18.",
    ]

    save(tab)
    expect tab.count(css("dialog, nav .badge, #to-confirm")) == 0
    expect calendar(eve) == "B11 C18"
  })
}

test "an issue that's still to go out is offered today, with a warning" {
  play(() => {
    eve = sample().eve
    wait_until(march(5))
    tab = eve.open_tab("/calendar?period=past")
    tab.click("Correct Mar 4")
    tab.click("It's still to go out")
    expect consequences(tab) == [
      "Today's piece would change, from nothing to “B”.",
      "No coming date would be empty.",
      "“B” would run on Mar 5.",
    ]

    save(tab)
    tab.click("Coming")
    expect tab.texts(css(".leaf b, .issues .headline")) == ["5", "B", "11", "C", "18", "A"]
  })
}

test "a recorded issue can be corrected to go out today, and both corrections are listed" {
  play(() => {
    eve = sample().eve
    wait_until(march(6))
    tab = eve.open_tab("/calendar?period=past")
    fill_in_record(tab, "2027-03-02", "Nothing: it went empty")
    tab.click("Record it")
    tab.click("Correct Mar 2")
    tab.click("It's still to go out")
    expect tab.value("On") == "2027-03-06"
    expect consequences(tab)[0] == "Today's piece would change, from nothing to “C”."
    save(tab)
    expect calendar(eve) == "B4 | C6 A11 -18"
    expect tab.texts(css("#corrections p")) == [
      "Was Mar 2, empty. Now still to go out, on Mar 6.",
      "“It slipped.”",
      "The day wasn't on the calendar before. Now Mar 2, empty.",
      "“It was left out.”",
    ]
  })
}

test "the form offers today's piece unless it's pinned, and warns that today's would change" {
  play(() => {
    Sample { eve, c, .. } = sample()
    wait_until(march(11))
    eve.send(Server.pins.pin(march(11), seen(eve, c)))
    tab = eve.open_tab("/calendar?period=past")
    tab.click("Correct Mar 4")
    tab.click("It went out")
    expect offered(tab) == ["B, by ann", "A, by ann", "Nothing: it went empty"]
    eve.send(Server.pins.unpin(march(11), c))
    expect becomes_true(5s, () => offered(tab).has("C, by ann"))
    tab.type("With", "C, by ann")
    expect consequences(tab) == [
      "Today's piece would change, from “C” to “B”.",
      "No coming date would be empty.",
      "“B” would run on Mar 11.",
      "“C” would count as published on Mar 4.",
    ]

    save(tab)
    expect calendar(eve) == "C4 | B11 A18"
  })
}

test "a day that rules out the chosen piece asks for another, and today can't be empty" {
  play(() => {
    eve = sample().eve
    wait_until(march(14))
    tab = eve.open_tab("/calendar?period=past")
    tab.click("Correct Mar 4")
    tab.click("It went out")
    tab.type("On", "2027-03-14")
    expect offered(tab) == ["Choose a piece", "A, by ann"]
    expect consequences(tab) == ["That day is outside the piece's window."]
    save(tab)
    expect calendar(eve) == "B4 C11 | A18"

    tab.type("On", "2027-03-11")
    save(tab)
    expect tab.texts(css(".field-error")) == ["That's already on the calendar."]

    tab.type("On", "2027-03-13")
    tab.type("With", "Nothing: it went empty")
    expect consequences(tab) == ["No coming date would be empty.", "“B” would have expired."]
    save(tab)
    expect calendar(eve) == "C11 -13 | A18"
  })
}

test "a blank or a long reason is refused" {
  play(() => {
    eve = sample().eve
    wait_until(march(5))
    tab = eve.open_tab("/desk")
    tab.click("Correct Mar 4")
    tab.click("It was called off")
    save(tab, reason: each(" ", "x".repeat(201)))
    expect tab.is_visible("Give a reason of up to 200 characters.")
      and calendar(eve) == "B4 | C11 A18"
  })
}

test "the second of two editors is refused, and keeps their reason" {
  start = each("/desk", "/calendar?period=past")
  play(() => {
    (eve, flo) = (sample().eve, editor("flo"))
    wait_until(march(5))
    (first, second) = (eve.open_tab(start), flo.open_tab(start))
    for tab in [first, second] { tab.click("Correct Mar 4") }
    second.click("It was called off")
    second.type("Reason", "Snow.")
    first.click("It went out")
    first.type("With", "A, by ann")
    save(first)
    wait(5s)
    second.click("Save the correction")
    expect second.has_text(css("dialog .form-error"), "changed since you opened this form")
    expect second.value("Reason") == "Snow." and calendar(eve) == "A4 | B11 C18"

    second.click("Cancel")
    second.visit("/calendar?period=past")
    second.click("Correct Mar 4")
    expect second.has_text(css("dialog"), "The record says that it went out with “A”.")

    // A draft belongs to the screen on which it was typed.
    if start != "/desk" { expect second.value("Reason") == "Snow." }
  })
}

test "what the form says follows other people's changes" {
  play(() => {
    Sample { ann, eve, a, .. } = sample()
    wait_until(march(5))
    tab = eve.open_tab("/desk")
    tab.click("Correct Mar 4")
    tab.click("It went out")
    tab.type("With", "A, by ann")
    expect consequences(tab).has("“B” would run on Mar 11.")
    approved(ann, eve, "D", 1, 11)
    expect becomes_true(5s, () => consequences(tab).has("“B” would be likely to expire."))
    eve.send(Server.pins.pin(march(18), seen(eve, a)))
    expect becomes_true(5s, () => {
      consequences(tab) == ["That piece is pinned to a date. Unpin it first."]
    })
  })
}

// ## Recording an issue that isn't on the calendar

fn fill_in_record(tab: BrowserTab, day: Str, piece: Str, reason: Str = "It was left out.") {
  tab.click("Record an issue")
  tab.type("On", day)
  tab.type("With", piece)
  tab.type("Reason", reason)
}

test "an editor puts back an issue that they called off, and everyone reads both corrections" {
  play(() => {
    Sample { ann, eve, b, .. } = sample()
    wait_until(march(6))
    (office, home) = (eve.open_tab("/calendar"), ann.open_tab("/calendar?period=past"))
    expect not office.is_visible("Record an issue") and not home.is_visible("Record an issue")
    office.click("Past")
    office.click("Correct Mar 4")
    office.click("It was called off")
    save(office)
    fill_in_record(office, "2027-03-04", "B, by ann", reason: "Called off by mistake.")
    office.click("Record it")
    expect office.texts(css("dialog, .issues :is(.headline, .badge, button)")) == ["B", "Correct"]
    expect calendar(eve) == "B4 | C11 A18"

    home.reload()
    expect home.texts(css("#corrections p")) == [
      "The day wasn't on the calendar before. Now Mar 4, with B.",
      "“Called off by mistake.”",
      "Was Mar 4, with B. Now called off.",
      "“It slipped.”",
    ]

    home.visit("/pieces/{b}")
    expect home.texts(css(".history .event"))[..2] == [
      "eve corrected the record: it went out on Mar 4",
      "eve corrected the record: it didn't go out on Mar 4",
    ]
  })
}

test "the form for recording says what it would do, and refuses the second of two editors" {
  play(() => {
    (eve, flo) = (sample().eve, editor("flo"))
    wait_until(march(6))
    (first, second) = (eve.open_tab("/calendar?period=past"), flo.open_tab("/calendar?period=past"))
    fill_in_record(first, "2027-03-02", "C, by ann")
    fill_in_record(second, "2027-03-02", "A, by ann")
    expect consequences(first) == [
      "The first empty date would be Mar 18.",
      "“C” would count as published on Mar 2.",
      "“A” would run on Mar 11.",
    ]

    first.click("Record it")
    expect calendar(eve) == "C2 B4 | A11 -18"
    wait(5s)
    second.click("Record it")
    expect second.has_text(css("dialog .form-error"), "since you opened this form")
    expect second.value("Reason") == "It was left out." and calendar(eve) == "C2 B4 | A11 -18"
  })
}

test "recording today's piece on an earlier day warns, and the next piece becomes today's" {
  play(() => {
    Sample { ann, eve, c, .. } = sample()
    wait_until(march(4))
    tab = eve.open_tab("/calendar?period=past")
    fill_in_record(tab, "2027-03-02", "B, by ann")
    expect consequences(tab)[..2]
      == ["Today's piece would change, from “B” to “C”.", "The first empty date would be Mar 18."]
    tab.click("Record it")
    expect calendar(eve) == "B2 | C4 A11 -18"
    expect rewrite(ann, c, "Changed.") fails e and e.message.contains("goes out today")
  })
}

test "a day that rules out the piece to record asks for another, and nothing is saved" {
  play(() => {
    eve = sample().eve
    wait_until(march(6))
    tab = eve.open_tab("/calendar?period=past")
    fill_in_record(tab, "2027-03-02", "C, by ann")
    tab.type("On", "2027-02-25")
    expect offered(tab) == ["Choose a piece", "Nothing: it went empty"]
    expect tab.texts(css("dialog option:checked")) == ["Choose a piece"]
    expect consequences(tab) == ["That day is outside the piece's window."]
    tab.click("Record it")
    expect calendar(eve) == "B4 | C11 A18" and eve.send(Server.corrections.list()).is_empty()

    tab.type("On", "2027-03-03")
    expect tab.texts(css("dialog option:checked")) == ["C, by ann"]
  })
}

test "an issue is recorded as empty only if that's chosen, and on a day that could have had one" {
  play(() => {
    eve = sample().eve
    wait_until(march(6))
    tab = eve.open_tab("/calendar?period=past")
    tab.click("Record an issue")
    tab.type("On", "2027-03-02")
    expect offered(tab) == ["Choose a piece", "C, by ann", "A, by ann", "Nothing: it went empty"]
    expect consequences(tab).is_empty() and tab.is_disabled("Record it")

    tab.type("With", "Nothing: it went empty")
    for (day, why) in [
      ("2022-03-05", "The calendar only goes five years back."),
      ("2027-03-04", "That's already on the calendar."),
      ("2027-03-06", "Choose a day before today."),
    ] {
      tab.type("On", day)
      expect consequences(tab) == [why]
    }

    tab.type("On", "2027-02-25")
    tab.type("Reason", "It was left out.")
    tab.click("Record it")
    expect tab.texts(css(".leaf b, .issues .headline")) == ["4", "B", "25", "Went empty"]
    expect tab.is_visible("The day wasn't on the calendar before. Now Feb 25, empty.")
  })
}

test "neither form takes the year 0027, and each says why" {
  is_recording = each(true, false)
  play(() => {
    eve = sample().eve
    wait_until(march(6))
    tab = eve.open_tab("/calendar?period=past")
    tab.click(if is_recording { "Record an issue" } else { "Correct Mar 4" })
    if not is_recording { tab.click("It went out") }
    tab.type("On", "2027-03-02")
    tab.type("With", "Nothing: it went empty")
    tab.type("On", "0027-03-04")
    tab.type("Reason", "It slipped.")
    expect tab.texts(css(".field-error")) == ["Enter the year in full."]
    expect tab.is_disabled(css("dialog .primary"))
  })
}
