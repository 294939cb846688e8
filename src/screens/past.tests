// What the page shows of past issues, and how an editor confirms or corrects one.
import test_tabs { css }
import server/scenarios { becomes_true, wait }
import ../helpers { Sample, correct, march, sample, seen }
import ../main { play }
import ../writing

with scenarios, test_tabs

test "an editor confirms an issue with one click, on the desk or under Past" {
  play(() => {
    Sample { ann, eve, .. } = sample()
    wait(24h * 11)
    (office, home) = (eve.open_tab("/desk"), ann.open_tab("/desk"))
    expect office.texts(css("nav .badge, #to-confirm :is(.headline, .remark)"))
      == ["2", "B", "Did it go out on Thursday, Mar 4?", "C", "Did it go out on Thursday, Mar 11?"]
    expect home.count(css("nav .badge, #to-confirm")) == 0

    home.visit("/calendar?period=past")
    expect home.texts(css(".issues :is(.headline, .badge, button)"))
      == ["C", "Not confirmed", "B", "Not confirmed"]
    office.click("Confirm Mar 11")
    expect office.texts(css("nav .badge, #to-confirm .headline")) == ["1", "B"]
    office.visit("/calendar?period=past")
    office.click("Confirm Mar 4")
    expect office.count(css("nav .badge, .issues .badge")) == 0
    expect becomes_true(5s, () => not home.is_visible("Not confirmed"))
  })
}

test "everyone reads the corrections under Past, newest first, and in a piece's history" {
  play(() => {
    Sample { ann, eve, a, b, .. } = sample()
    wait(24h * 4)
    tab = ann.open_tab("/calendar?period=past")
    expect not tab.is_visible("Corrections")
    correct(eve, 4, :went_out(march(4), a), reason: "We swapped them.")
    correct(eve, 4, :went_empty(march(3)))
    correct(eve, 3, :called_off)
    wait(24h * 7)
    correct(eve, 11, :still_to_go(march(13)), reason: "Snow.")
    ann.send(Server.writing.delete(seen(ann, b)))
    tab.reload()
    expect tab.is_visible("No issue has gone out yet.")
    expect tab.texts(css("#corrections p")) == [
      "Was Mar 11, with a deleted piece. Now still to go out, on Mar 13.",
      "“Snow.”",
      "Was Mar 3, empty. Now called off.",
      "“It slipped.”",
      "Was Mar 4, with A. Now Mar 3, empty.",
      "“It slipped.”",
      "Was Mar 4, with a deleted piece. Now Mar 4, with A.",
      "“We swapped them.”",
    ]
    expect tab.texts(css("#corrections small"))[0].starts_with("eve · Mar 12, 2027")

    tab.visit("/pieces/{a}")
    expect tab.texts(css(".history .event"))[..2] == [
      "eve corrected the record: it didn't go out on Mar 4",
      "eve corrected the record: it went out on Mar 4",
    ]
  })
}
