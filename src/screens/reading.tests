// What several scenes read from a page.
import test_tabs { BrowserTab, css }

// What the form for a move or a correction says that it would do.
pub fn consequences(tab: BrowserTab) -> List<Text> { tab.texts(css(".consequences :is(p, li)")) }

// What a piece's page offers.
pub fn buttons(tab: BrowserTab) -> List<Text> { tab.texts(css("main button, main .button")) }
