// Which copy of a night is opened, and what's then written. crash.tests has the ways in which the
// copies come to differ, and test/crash.py has a backup that the browser won't open.
import json
import test_tabs { BrowserTab, open_tab, role }
import ./playing { backup_key, backup_of, save_key, save_of, shown }

with test_tabs

const saved_at_key = "douze-points-saved-at"
const monday = "2026-01-05T00:00:00Z"
const tuesday = "2026-01-06T00:00:00Z"
const wednesday = "2026-01-07T00:00:00Z"

const night_7 = save_of(7, :fourth, rounds: 1)
const night_8 = save_of(8, :fourth, rounds: 1)

// A tab can't be given a file until it has opened the page once.
fn open_on_copies(in_slot: Str?, date: Str?, in_backup: Str?) -> BrowserTab {
  tab = open_tab("/")
  tab.click("Let’s play")
  tab.store(:local, save_key, in_slot, is_heard: false)
  tab.store(:local, saved_at_key, date, is_heard: false)
  tab.store_file(backup_key, in_backup?.bytes)
  tab.reload()
  tab
}

fn backup_text(tab: BrowserTab) -> Text {
  tab.stored_file(backup_key)?.text() else panic("a night has a backup")
}

// Both copies have the night that's on the screen, and the same date.
fn expect_copies_agree(tab: BrowserTab) {
  in_slot = json.parse(tab.stored(:local, save_key) else panic("a night is saved"))
  in_backup = json.parse(backup_text(tab))
  expect shown(tab, "h1 small") == "Betting Night {in_slot.at("number").int()}"
  expect in_backup.at("night").at("number").int() == in_slot.at("number").int()
  expect tab.stored(:local, saved_at_key) == in_backup.at("saved_at").text()
}

test "the backup is opened and saved again if the slot is earlier, undated, damaged or missing" {
  set_time_limit(120s)
  (in_slot, date) = each<(Text?, Text?)>(
    (night_7, monday),
    (night_7, none),
    ("nonsense", wednesday),
    (none, wednesday),
  )
  tab = open_on_copies(in_slot, date, backup_of(night_8, tuesday))
  expect shown(tab, "h1 small") == "Betting Night 8" and tab.count(role(:alert)) == 0
  expect_copies_agree(tab)
}

test "the slot is opened, kept as it is and backed up, unless a sound backup is later" {
  set_time_limit(120s)
  (date, in_backup) = each<(Text?, Text?)>(
    (wednesday, backup_of(night_8, tuesday)),
    (tuesday, backup_of(night_8, tuesday)),
    (monday, backup_of(save_of(8, :fourth, rounds: 99), tuesday)),
    (monday, "nonsense"),
    (none, none),
  )
  tab = open_on_copies(night_7, date, in_backup)
  expect shown(tab, "h1 small") == "Betting Night 7" and tab.count(role(:alert)) == 0
  expect tab.stored(:local, save_key) == night_7
  expect_copies_agree(tab)
}

test "nothing is written if the backup already has the slot's night" {
  tab = open_on_copies(night_7, wednesday, backup_of(night_7, tuesday))
  expect tab.stored(:local, save_key) == night_7 and tab.stored(:local, saved_at_key) == wednesday
  expect backup_text(tab) == backup_of(night_7, tuesday)
}

test "with no sound copy, a fresh night goes in both, with an alert if there was any copy" {
  set_time_limit(120s)
  (in_slot, in_backup) = (each<Text?>(none, "nonsense"), each<Text?>(none, "nonsense"))
  tab = open_on_copies(in_slot, none, in_backup)
  expect shown(tab, ".progress") == "0 of 12 juries"
  expect (tab.count(role(:alert)) == 0) == (in_slot is none and in_backup is none)
  expect_copies_agree(tab)
}
