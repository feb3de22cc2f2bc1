// Steps that several of the page's tests take.
import test_tabs { BrowserTab, css }

pub fn trade(tab: BrowserTab, button: Str, choice: Str) {
  tab.click(button)
  tab.click(css(".trade strong", text: choice))
}

pub fn set_songs(tab: BrowserTab, category: Str, songs: Str) {
  tab.type("Songs in {category}", songs)
  tab.press("enter")
}

pub fn shares(tab: BrowserTab) -> List<Text> { tab.texts(css(".strip output")) }

pub fn turnovers(tab: BrowserTab) -> List<Text> { tab.texts(css(".turnover")) }

// An element's one inline style, without the spacing that a browser may add.
pub fn style_of(tab: BrowserTab, target: Str) -> Text {
  (tab.attribute(target, "style") else "").replace(" ", "").replace(";", "")
}
