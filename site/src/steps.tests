// Steps that the page tests share.
import test_tabs { BrowserTab, css }

pub fn title(tab: BrowserTab) -> Text { tab.texts(css("#form-title"))[0] }

// Opens one of the present house's walls, by the name of what's beyond it.
pub fn open_wall(tab: BrowserTab, toward: Str) { tab.click(css(".walls button", showing: toward)) }
