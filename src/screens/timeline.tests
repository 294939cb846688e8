import test_tabs { BrowserTab, css }
import server/scenarios
import ../helpers { march, wait_until, writer }
import ../main { play }
import ./newsroom { newsroom }

with scenarios, test_tabs

fn style_of(tab: BrowserTab, label: Str) -> Text? {
  tab.attribute(css("[aria-label='{label}']"), "style")
}

// The nine dates are at 10%, 20% and so on.
test "each bar spans the dates in its window, and each dot is on the date that it fills" {
  play(() => {
    tab = newsroom().amara.open_tab("/timeline")
    expect tab.texts(css(".gap")) == ["Apr 8", "Apr 22", "Apr 29"]
    expect [".bar", ".dot", ".at-risk", ".unfinished"].map(name => tab.count(css(name)))
      == [13, 6, 2, 4]
    expect style_of(tab, "Mar 1 – Apr 10") == "left: 5%; right: 35%;"
    expect style_of(tab, "Fills Apr 1") == "left: 50%;"
    expect style_of(tab, "Mar 14 – Mar 17") == "left: 25%; right: 75%;"
    expect style_of(tab, "Mar 30 – Apr 29") == "left: 45%; right: 10%;"
    expect style_of(tab, "May 24 – Aug 17") == "left: 95%; right: 0%;"
  })
}

test "pieces leave the timeline once they're published or have expired" {
  play(() => {
    room = newsroom()
    wait_until(march(10))
    tab = room.amara.open_tab("/timeline")
    expect tab.count(css(".bar")) == 11 and tab.texts(css(".tick"))[0] == "Mar 11"
    expect tab.texts(css(".headline"))[0] == "Where to watch the parade"
  })
}

test "an empty timeline says what it needs" {
  play(() => {
    expect writer().open_tab("/timeline").has_text(css(".empty"), "both dates and pieces")
  })
}
