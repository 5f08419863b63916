// Steps that the page tests share.
import test_tabs { BrowserTab, css }

pub fn equation(tab: BrowserTab) -> List<Text> { tab.texts(css(".equation dd")) }
