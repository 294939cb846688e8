import test_tabs { css }
import server/scenarios { becomes_true }
import ../account { signed_in }
import ../dates
import ../helpers { add_thursdays, approved, editor, march, seen, wait_until }
import ../main { play }
import ../review
import ./newsroom { newsroom }

with scenarios, test_tabs

test "everyone sees the first empty date, what could fill it and what's likely to expire" {
  play(() => {
    room = newsroom()
    for person in [copy room.tomas, copy room.eve] {
      tab = person.open_tab("/")
      expect tab.texts(css("h1, .deck"))
        == ["5 weeks of stories left", "The first empty date would be Thursday, Apr 8."]
      expect tab.texts(css(".tile time")).join(", ")
        == "Mar 4, Mar 11, Mar 18, Mar 25, Apr 1, Apr 8, Apr 15, Apr 22"
      expect tab.texts(css(".story")) == [
        "Seeds to start indoors now",
        "The bakery that opens at four",
        "The library turns 100",
        "The herons are back",
        "A history of the iron bridge",
        "Empty",
        "Market season opens",
        "Empty",
      ]
      expect tab.texts(css(".first-empty time")) == ["Apr 8"]
      expect tab.count(css(".tile [role=img]")) == 1
      expect tab.is_visible(css("[datetime='2027-03-18'] + [aria-label=Pinned]"))
      expect tab.texts(css("#could-fill .headline, #could-fill .remark, #could-fill .badge")) == [
        "Pranks this town fell for",
        "It would take an earlier date, and free another piece.",
        "Draft",
        "Last crossing of the old ferry",
        "In review",
        "Keeping bees on a balcony",
        "Returned",
      ]
      expect tab.texts(css("#at-risk .headline, #at-risk .remark")) == [
        "Maple tapping in the park",
        "Other pieces have every date in its window. Another date, such as Mar 9, could save it.",
        "Where to watch the parade",
        "No coming date falls in its window. Another date, such as Mar 17, could save it.",
      ]
      expect tab.texts(css("#reserve small")) == ["Tomas · May 24 – Aug 17"]
    }
  })
}

test "the forecast says which pieces another date could save" {
  play(() => {
    eve = editor()
    add_thursdays(eve, 1)
    for (title, earliest, latest) in [
      ("Runs", 1, 4), ("Next", 4, 4), ("Hopeless", 4, 4), ("Later", 5, 10), ("Twin", 5, 10),
    ] {
      approved(eve, eve, title, earliest, latest)
    }

    (crowded, between) =
      ("Other pieces have every date in its window.", "No coming date falls in its window.")
    expect eve.open_tab("/").texts(css("#at-risk .headline, #at-risk .remark")) == [
      "Next",
      "{crowded} Another date, such as Mar 3, could save it.",
      "Hopeless",
      crowded,
      "Later",
      "{between} Another date, such as Mar 10, could save it.",
      "Twin",
      "{between} Another date, such as Mar 10, could save it if it's pinned there.",
    ]

    wait_until(march(10))  // to their last day, when no date is coming
    expect eve.open_tab("/").texts(css("#at-risk .remark"))[0]
      == "{between} Another date, such as Mar 10, could save it."
  })
}

test "the front page follows an approval, and starts a piece for the next empty date" {
  play(() => {
    room = newsroom()
    tab = room.amara.open_tab("/")
    room.eve.send(Server.review.approve(seen(room.eve, room.ferry_id)))
    expect becomes_true(5s, () => tab.is_visible("7 weeks of stories left"))
    scenarios.wait(1s)
    tab.click("Write for Apr 22")
    expect tab.value("Earliest date") == "2027-04-22" and tab.value("Latest date") == "2027-04-22"
  })
}

test "the headline counts days, then whole weeks, and the first empty date stays in view" {
  play(() => {
    eve = editor()
    tab = eve.open_tab("/")
    expect tab.texts(css("h1")) == ["No publication dates are coming up"]
    _ = eve.send(Server.dates.add(march(1), :daily, 15))
    for (added, headline, marked) in [
      (0, "No story for the next issue", "Mar 1"),
      (6, "6 days of stories left", "Mar 7"),
      (1, "1 week of stories left", "Mar 8"),
      (6, "1 week of stories left", "7 more filled, Mar 14"),
      (2, "At least 2 weeks of stories left", ""),
    ] {
      for _ in 0..added { approved(eve, eve, "Frogs", 1, 30) }
      tab.reload()
      expect tab.is_visible(headline)
      expect tab.texts(css(".skipped, .first-empty time")).join(", ") == marked
    }

    expect tab.is_visible("Today's issue has “Frogs”.")
  })
}

test "the worked example in README.md runs as shown" {
  play(() => {
    tab = signed_in("admin").open_tab("/")
    tab.click("Calendar")
    tab.click("Add dates")
    tab.type("How many", "3")
    tab.click("Add")
    expect tab.texts(css(".issues .headline")) == ["Empty", "Empty", "Empty"]
    for (title, latest) in [("Spring fair", "2027-03-11"), ("Herons", "2027-03-31")] {
      tab.click("New piece")
      tab.type("Title", title)
      tab.type("Text", "A line of text.")
      tab.type("Latest date", latest)
      for button in ["Save draft", "Submit for approval", "Approve"] {
        tab.click(button)
        scenarios.wait(1s)  // or the next press would be taken for a double click
      }
    }

    tab.click("Forecast")
    expect tab.texts(css("h1, .deck"))
      == ["2 weeks of stories left", "The first empty date would be Monday, Mar 15."]
    expect tab.texts(css(".story")) == ["Spring fair", "Herons", "Empty"]
  })
}
