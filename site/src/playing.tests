// Steps that the page tests share.
import test_tabs { BrowserTab, css, open_tab }

pub fn open_night(number: Int) -> BrowserTab {
  tab = open_tab("/")
  tab.click("Let’s play")
  start_night(tab, number)
  tab
}

pub fn start_night(tab: BrowserTab, number: Int) {
  tab.click("New night")
  tab.type("Night number", "{number}")
  tab.click("Start")
}

pub fn hear_juries(tab: BrowserTab, count: Int) {
  for _ in 0..count {
    tab.click(css("#call"))
    tab.click("Skip")
  }
}

// The texts of all that a selector matches, with a bar between them.
pub fn shown(tab: BrowserTab, selector: Str) -> Text { tab.texts(css(selector)).join(" | ") }

pub fn buy(tab: BrowserTab, country: Str, count: Int) {
  tab.click("Buy")
  tab.type("Country", country)
  tab.type("Tickets", "{count}")
  tab.click(css("#deal"))
}
