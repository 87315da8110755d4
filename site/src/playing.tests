// Steps that the page tests share.
import test_tabs { BrowserTab, css, open_blank_tab, open_tab }

pub const save_key = "douze-points-night"
pub const backup_key = "douze-points-backup"

pub fn open_night(number: Int) -> BrowserTab {
  tab = open_tab("/")
  tab.click("Let’s play")
  start_night(tab, number)
  tab
}

pub fn open_on_save(text: Str) -> BrowserTab {
  tab = open_blank_tab()
  tab.store(:local, save_key, text)
  tab.store(:local, "douze-points-rules-read", "true")
  tab.visit("/")
  tab
}

// A night that was begun before the televote was added, and has had no moves.
pub fn open_old_night(number: Int) -> BrowserTab {
  open_on_save(`{"edition":"second","trades":[],"juries_called":0,"number":` + "{number}}")
}

// A night with a televote and no trades, after this many juries and calls.
pub fn open_after(number: Int, rounds: Int) -> BrowserTab {
  open_on_save(
    `{"edition":"third","trades":[],` + "\"number\":{number},\"juries_called\":{rounds}}"
  )
}

pub fn start_night(tab: BrowserTab, number: Int) {
  tab.click("New night")
  tab.type("Night number", "{number}")
  tab.click("Start")
}

// Calls the next juries, and after the last of them makes the televote's calls.
pub fn hear_rounds(tab: BrowserTab, count: Int) {
  for _ in 0..count {
    tab.click(css("#call"))
    tab.click("Skip")
  }
}

// The texts of all that a selector matches, with a bar between them.
pub fn shown(tab: BrowserTab, selector: Str) -> Text { tab.texts(css(selector)).join(" | ") }

pub fn buy(tab: BrowserTab, country: Str, count: Int) {
  tab.click("Buy")
  tab.type("Country", country)
  tab.type("Tickets", "{count}")
  tab.click(css("#deal"))
}
