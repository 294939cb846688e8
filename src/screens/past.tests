// What the page shows of past issues, and how an editor confirms or corrects one.
import test_tabs { css }
import server/scenarios { becomes_true, wait }
import ../helpers { Sample, sample }
import ../main { play }

with scenarios, test_tabs

test "an editor confirms an issue with one click, on the desk or under Past" {
  play(() => {
    Sample { ann, eve, .. } = sample()
    wait(24h * 11)
    (office, home) = (eve.open_tab("/desk"), ann.open_tab("/desk"))
    expect office.texts(css("nav .badge, #to-confirm :is(.headline, .remark)"))
      == ["2", "B", "Did it go out on Thursday, Mar 4?", "C", "Did it go out on Thursday, Mar 11?"]
    expect home.count(css("nav .badge, #to-confirm")) == 0

    home.visit("/calendar?period=past")
    expect home.texts(css(".issues :is(.headline, .badge, button)"))
      == ["C", "Not confirmed", "B", "Not confirmed"]
    office.click("Confirm Mar 11")
    expect office.texts(css("nav .badge, #to-confirm .headline")) == ["1", "B"]
    office.visit("/calendar?period=past")
    office.click("Confirm Mar 4")
    expect office.count(css("nav .badge, .issues .badge")) == 0
    expect becomes_true(5s, () => not home.is_visible("Not confirmed"))
  })
}
