// Steps that the page tests share.
import json
import test_tabs { BrowserTab, css, open_blank_tab, open_tab }
import ./rules/countries { Country }
import ./rules/diary { Diary, Entry }
import ./rules/lineup { Edition }
import ./rules/night { NightNumber }

pub const save_key = "douze-points-night"
pub const backup_key = "douze-points-backup"

// All the figures by which two views of a night can be compared.
pub const figures = "h1 small, .purse dd, .points, .quote, .held, .result, .progress, .offer"

// An ordinary save. It's indented, which the page's own saves aren't, so that a test can tell when
// the page has written over it, even with the same night.
pub fn save_of(
  number: NightNumber,
  edition: Edition,
  rounds: Size = 0,
  trades: [Entry] = [],
) -> Text {
  json.pretty(json.encode(Diary { number, rounds_called: rounds, trades, edition }))
}

expect save_of(7, :fourth).has('\n')

// A trade for a save, which was made once this many rounds had been heard.
pub fn traded(country: Country, change: Int, rounds: Int = 0) -> Entry {
  Entry { rounds, country, change }
}

// The text of a backup that holds this save.
pub fn backup_of(save: Str, saved_at: Str) -> Text {
  "\{\"night\": {save}, \"saved_at\": \"{saved_at}\"}"
}

// A fresh night in the latest edition, as a player would start it.
pub fn open_night(number: Int) -> BrowserTab {
  tab = open_tab("/")
  tab.click("Let’s play")
  start_night(tab, number)
  tab
}

pub fn open_on_save(text: Str) -> BrowserTab {
  tab = open_blank_tab()
  tab.store(:local, save_key, text)
  tab.store(:local, "douze-points-rules-read", "true")
  tab.visit("/")
  tab
}

// A night with no televote and no welcome offer, before its first move.
pub fn open_second_edition(number: NightNumber) -> BrowserTab {
  open_on_save(save_of(number, :second))
}

// A night with a televote but no welcome offer, after this many rounds with no trades.
pub fn open_third_edition(number: NightNumber, rounds: Size = 0) -> BrowserTab {
  open_on_save(save_of(number, :third, rounds: rounds))
}

pub fn start_night(tab: BrowserTab, number: Int) {
  tab.click("New night")
  tab.type("Night number", "{number}")
  tab.click("Start")
}

// Calls the next juries, and after the last of them makes the televote's calls.
pub fn hear_rounds(tab: BrowserTab, count: Int) {
  for _ in 0..count {
    tab.click(css("#call"))
    tab.click("Skip")
  }
}

// The texts of all that a selector matches, with a bar between them.
pub fn shown(tab: BrowserTab, selector: Str) -> Text { tab.texts(css(selector)).join(" | ") }

// Tries the window at each width, and names the parts that are too narrow there for what they hold.
pub fn cramped_parts(tab: BrowserTab, widths: [Int], parts: [Str]) -> List<Text> {
  var cramped = List<Text>()
  for width in widths {
    tab.resize(width, 700)
    for part in parts {
      if tab.overflows_horizontally(css(part)) { cramped.push("{part} at {width}") }
    }
  }

  cramped
}

pub fn buy(tab: BrowserTab, country: Str, count: Int) {
  tab.click("Buy")
  tab.type("Country", country)
  tab.type("Tickets", "{count}")
  tab.click(css("#deal"))
}
