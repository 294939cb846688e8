import test_tabs { css }
import server/scenarios
import ../helpers { writer }
import ../main { play }

with scenarios, test_tabs

test "each link in the top bar leads to its screen, and is then marked as the current one" {
  play(() => {
    tab = writer().open_tab("/account")
    for (label, address) in [
      ("Forecast", "/"),
      ("Calendar", "/calendar"),
      ("Timeline", "/timeline"),
      ("Pieces", "/pieces"),
      ("Desk", "/desk"),
    ] {
      tab.click(label)
      expect tab.address() == address and tab.texts(css("nav [aria-current=page]")) == [label]
    }
  })
}
