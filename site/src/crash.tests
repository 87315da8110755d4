// A browser that's killed forgets its latest writes to :local, and keeps its files. test/crash.py
// kills a real one.
import test_tabs { BrowserTab, css, open_blank_tab, open_tab, role, wait }
import ./playing {
  backup_key, backup_of, buy, figures, hear_rounds, open_night, open_on_save, open_third_edition,
  save_key, shown, start_night,
}

with test_tabs

fn local_texts(tab: BrowserTab) -> Map<Text, Text?> {
  Map.of(tab.stored_keys(:local), key => (key, tab.stored(:local, key)))
}

// Kills the browser in two seconds, and opens the page again with only these texts in :local.
fn crash(tab: BrowserTab, on_disk: Map<Text, Text?>) -> BrowserTab {
  wait(2s)
  tab.close()
  reopened = open_blank_tab()
  for key in reopened.stored_keys(:local) { reopened.store(:local, key, none) }
  for key, text in on_disk { reopened.store(:local, key, text) }
  reopened.visit("/")
  if reopened.is_visible("Let’s play") { reopened.click("Let’s play") }
  reopened
}

type Move = buy | sell | hedge | call | new_night | reload

fn make(tab: BrowserTab, move: Move) {
  match move {
    :buy => buy(tab, "Fjorland", 1)
    :sell | :hedge => {
      tab.click(if move == :sell { "Sell" } else { "Hedge" })
      if tab.is_enabled(css("#deal")) { tab.click(css("#deal")) }
    }
    :call => hear_rounds(tab, 1)
    :new_night => start_night(tab, 7)
    :reload => tab.reload()
  }
}

test "whatever was played, and however much of it a crash takes, the latest night comes back" {
  set_time_limit(120s)
  tab = each(open_night(4242), open_third_edition(7), open_third_edition(7, rounds: 12))
  var history: List<Map<Text, Text?>> = [Map(), local_texts(tab)]
  for move in [:buy, Move.all[each(0..Move.all.size)]] {
    make(tab, move)
    history.push(local_texts(tab))
  }

  // Each crash but the first also takes what the page wrote as it recovered from the one before.
  before = shown(tab, figures)
  var reopened = tab
  for on_disk in history {
    reopened = crash(reopened, on_disk)
    expect shown(reopened, figures) == before and reopened.count(role(:alert)) == 0
  }
}

test "a crash before the first move keeps the same night" {
  tab = open_tab("/")
  tab.click("Let’s play")
  before = shown(tab, figures)
  expect shown(crash(tab, Map()), figures) == before
}

test "a crash doesn't take back a call that has begun, or the end of the night" {
  set_time_limit(120s)
  tab = open_night(7)
  buy(tab, "Fjorland", 20)
  hear_rounds(tab, 13)
  tab.type("Country", "Elsinia")
  tab.type("Tickets", "5")
  tab.click("Buy 5 for ♪182.94")
  on_disk = local_texts(tab)
  tab.click("Make the next call")
  expect shown(tab, "#call") == "Reading the televote…"

  reopened = crash(tab, on_disk)
  expect shown(reopened, "#cash, .caption h2, .progress")
    == "♪416.22 | 70 points to Drumlia, in the lead! | 2 of 6 calls"
  expect reopened.count(role(:alert)) == 0
  expect reopened.value("Country") == "fjorland" and reopened.value("Tickets") == ""
  hear_rounds(reopened, 4)
  expect shown(crash(reopened, on_disk), ".trading .figure") == "−♪83.78"
}

const far_future = "2099-01-01T00:00:00Z"

const older_save = `{"number":7,"juries_called":3,`
  + `"trades":[{"juries":0,"country":"fjorland","change":20}],"edition":"fourth"}`

test "a night that was saved before there were backups carries on where it is" {
  set_time_limit(120s)
  tab = open_on_save(older_save)
  expect shown(tab, "#cash, #row-fjorland :is(.points, .price)") == "♪599.16 | 36 | ♪75.34"
  hear_rounds(tab, 1)
  tab.reload()
  expect tab.is_visible("4 of 12 juries")
  start_night(tab, 4242)
  tab.reload()
  expect tab.is_visible("Betting Night 4242")
}

test "a later save from a tab with the earlier page isn't replaced by the backup" {
  tab = open_night(4242)
  tab.store(:local, save_key, older_save, is_heard: false)
  tab.reload()
  expect shown(tab, "h1 small, .progress") == "Betting Night 7 | 3 of 12 juries"
}

test "a backup that has fallen behind doesn't replace the later save, and catches up" {
  tab = open_night(7)
  behind = tab.stored_file(backup_key) else panic("a night has a backup")
  buy(tab, "Fjorland", 20)
  tab.store_file(backup_key, behind.body)
  tab.reload()
  expect shown(tab, "#cash") == "♪599.16" and shown(crash(tab, Map()), "#cash") == "♪599.16"
}

test "a move is later than the one before, though the clock has been put back" {
  set_time_limit(120s)
  tab = open_night(4242)
  tab.store_file(backup_key, backup_of(older_save, far_future).bytes)
  tab.reload()
  on_disk = local_texts(tab)
  hear_rounds(tab, 1)
  expect crash(tab, on_disk).is_visible("4 of 12 juries")
}

test "two tabs take turns, and the last move of either comes back in both" {
  set_time_limit(120s)
  first = open_night(7)
  second = open_tab("/")
  buy(first, "Fjorland", 20)
  on_disk = local_texts(first)
  hear_rounds(second, 1)
  first.click(css("#call"))
  second.close()
  for tab in [crash(first, on_disk), open_tab("/")] {
    expect shown(tab, "#cash, .progress") == "♪599.16 | 2 of 12 juries"
  }
}

test "if one copy of the night is damaged, the other takes its place" {
  set_time_limit(120s)
  tab = open_night(7)
  buy(tab, "Fjorland", 20)
  against_the_rules = `{"number":7,"juries_called":99,"trades":[]}`
  damaged =
    each(Text("nonsense"), Text(against_the_rules), backup_of(against_the_rules, far_future))
  each(tab.store(:local, save_key, damaged), tab.store_file(backup_key, damaged.bytes))
  tab.reload()
  expect shown(tab, "#cash") == "♪599.16" and tab.count(role(:alert)) == 0
}

test "the player is told if a crash leaves only a damaged backup" {
  tab = open_night(7)
  tab.store_file(backup_key, "nonsense".bytes)
  expect crash(tab, Map()).has_text(role(:alert), "Your saved night couldn’t be loaded")
}
