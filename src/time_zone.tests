import test_tabs { css }
import server/scenarios { wait }
import ./dates
import ./helpers { approved, calendar, editor, march, writer }
import ./main { play }

with scenarios

test "a date lasts until midnight in the zone that an editor chose" with test_tabs {
  play(() => {
    eve = editor()
    _ = eve.send(Server.dates.add(march(1), :weekly, 1))
    tab = eve.open_tab("/calendar")
    tab.click("Change the time zone")
    tab.type("Time zone", "new york")
    tab.click("America/New York 4:00 AM")
    tab.click("Save")
    expect tab.has_text(css("main"), "Each day ends at midnight, America/New York.")
    tab.close()

    wait(19h + 58m)  // to 23:58 in New York
    expect calendar(eve) == "-1"
    wait(2m)
    expect calendar(eve) == "-1 |"
  })
}

test "a change of zone doesn't reopen a date that has passed" {
  play(() => {
    eve = editor()
    _ = eve.send(Server.dates.add(march(1), :weekly, 2))
    approved(eve, eve, "Frogs", 1, 30)
    wait(16h)  // to 01:00 on March 2, which is still March 1 in New York
    eve.send(Server.time_zone.set("America/New_York"))
    approved(eve, eve, "Toads", 1, 10)
    expect calendar(eve) == "Frogs1 | Toads8"
  })
}

test "a zone where it's already tomorrow is refused until today's issue has gone out"
    with test_tabs {
  play(() => {
    eve = editor()
    _ = eve.send(Server.dates.add(march(1), :daily, 2))
    frogs = approved(eve, eve, "Frogs", 1, 30)
    wait(7h)  // to 01:00 on March 2 in Tokyo
    tab = eve.open_tab("/calendar")
    tab.click("Change the time zone")
    tab.type("Time zone", "tokyo")
    tab.click("Asia/Tokyo 1:00 AM")
    tab.click("Save")
    expect tab.has_text(css("dialog"), "an issue that hasn't gone out")
    expect calendar(eve) == "Frogs1 -2"

    eve.send(Server.dates.mark_sent(march(1), frogs))
    wait(1s)
    tab.click("Save")
    expect eve.send(Server.dates.list()).today == march(2)

    eve.send(Server.time_zone.set("UTC"))
    approved(eve, eve, "Toads", 1, 10)
    expect eve.send(Server.dates.list()).today == march(1)
    expect calendar(eve) == "Frogs1 | Toads2"
  })
}

test "the list shows each zone's present time, and a choice can be saved minutes later"
    with test_tabs {
  play(() => {
    eve = editor()
    eve.send(Server.time_zone.set("Asia/Tokyo"))
    tab = eve.open_tab("/calendar")
    tab.click("Change the time zone")
    for (typed, listed) in [
      ("New York", "America/New York 4:00 AM"),
      ("Kolkata", "Asia/Kolkata 2:30 PM"),
    ] {
      tab.type("Time zone", typed)
      expect tab.texts(css("[role=option]")) == [listed]
    }

    tab.type("Time zone", "utc")
    wait(5m)
    expect tab.texts(css("[role=option]")) == ["Etc/UTC 9:05 AM", "UTC 9:05 AM"]
    tab.click("UTC 9:05 AM")
    wait(5m)
    tab.click("Save")
    expect eve.send(Server.time_zone.current()) == "UTC"
  })
}

test "only an editor sets the zone, and only to a real one" {
  play(() => {
    expect writer().send(Server.time_zone.set("Asia/Tokyo")) fails e and e.kind is :forbidden
    expect editor().send(Server.time_zone.set("Mars")) fails e
      and e.message == "That isn't a time zone."
  })
}

test "GMT-5 doesn't offer the zone that's five hours ahead of GMT, and nor can that be set"
    with test_tabs {
  play(() => {
    eve = editor()
    tab = eve.open_tab("/calendar")
    tab.click("Change the time zone")
    tab.type("Time zone", "GMT-5")
    expect tab.texts(css("[role=option]")).is_empty()
    tab.press("enter")
    expect tab.is_visible("Choose one of the options.")
    expect eve.send(Server.time_zone.set("Etc/GMT-5")) fails e and e.kind is :invalid
    expect eve.send(Server.time_zone.current()) == "UTC"
  })
}

// The hours ahead of GMT that someone would read in a name, if it ends in a signed number.
fn stated_hours(name: Str) -> Int? {
  name[try (name.find_last('+') else name.find_last('-'))..].to_int()
}

test "a zone that can be chosen is as far from GMT as its name says, and only those are offered" {
  set_time_limit(2m)
  play(() => {
    eve = editor()
    for name in tzdata.names() {
      is_offered =
        eve.send(Server.time_zone.search(name.replace("_", " "))).any(it => it.name == name)
      eve.send(Server.time_zone.set(name)) catch _ {
        expect stated_hours(name) is not none and not is_offered
        continue
      }

      expect is_offered
      hours = stated_hours(name) else continue
      expect tzdata.load(name)?.offset_at(Clock.now()).seconds == hours * 3600
    }
  })
}

test "Etc/GMT-5 still ends the day at 19:00 UTC where it's already saved" {
  (db, evening) = (State { zone_name: "Etc/GMT-5" }, march(4).start_of_day() + 19h)
  expect (db.today(evening - 1s), db.today(evening)) == (march(4), march(5))
}
