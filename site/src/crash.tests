// A browser that's killed forgets its latest writes to :local, and keeps its files. test/crash.py
// kills a real one.
import test_tabs { BrowserTab, css, open_blank_tab, open_tab, role, wait }
import ./playing {
  buy, hear_juries, open_after, open_night, open_on_save, save_key, shown, start_night,
}

with test_tabs

const figures = "h1 small, .purse dd, .points, .quote, .held, .progress, .offer"

fn local_texts(tab: BrowserTab) -> Map<Text, Text?> {
  Map.of(tab.stored_keys(:local), key => (key, tab.stored(:local, key)))
}

// Kills the browser in two seconds, and opens the page again with only these texts in :local.
fn crash(tab: BrowserTab, on_disk: Map<Text, Text?>) -> BrowserTab {
  wait(2s)
  tab.close()
  reopened = open_blank_tab()
  for key in reopened.stored_keys(:local) { reopened.store(:local, key, none) }
  for key, text in on_disk { reopened.store(:local, key, text) }
  reopened.visit("/")
  if reopened.is_visible("Let’s play") { reopened.click("Let’s play") }
  reopened
}

type Move = buy | sell | hedge | call | new_night | reload

fn make(tab: BrowserTab, move: Move) {
  match move {
    :buy => buy(tab, "Fjorland", 1)
    :sell | :hedge => {
      tab.click(if move == :sell { "Sell" } else { "Hedge" })
      if tab.is_enabled(css("#deal")) { tab.click(css("#deal")) }
    }
    :call => hear_juries(tab, 1)
    :new_night => start_night(tab, 7)
    :reload => tab.reload()
  }
}

type Opening = first_visit | older_save | televote
type Moves = List<Move> where it.size <= 5

test "whatever was played, and however much of it a crash takes, the latest night comes back" (
  opening: Opening,
  moves: Moves,
  written: u8,
) {
  set_time_limit(240s)
  tab = match opening {
    :first_visit => open_tab("/")
    :older_save => open_after(7, 0)
    :televote => open_after(7, 12)
  }

  if opening == :first_visit { tab.click("Let’s play") }
  var history = [Map<Text, Text?>(), local_texts(tab)].list()
  for move in moves {
    make(tab, move)
    history.push(local_texts(tab))
  }

  before = shown(tab, figures)
  on_disk = history[Int(written) % history.size]
  reopened = crash(tab, on_disk)
  expect shown(reopened, figures) == before and reopened.count(role(:alert)) == 0

  // The second crash takes whatever the page wrote as it recovered from the first.
  expect shown(crash(reopened, on_disk), figures) == before
}
