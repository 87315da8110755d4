// These hedges are made on nights with no televote, after one purchase before any jury. Their
// amounts are fixed examples of README.md's rule, which rules/model.tests tries on any night.
import test_tabs { BrowserTab, css }
import ./playing { buy, hear_rounds, open_second_edition, shown }

with test_tabs

fn open_hedge(night: Int, country: Str, tickets: Int, juries: Int) -> BrowserTab {
  tab = open_second_edition(night)
  buy(tab, country, tickets)
  hear_rounds(tab, juries)
  tab.click("Hedge")
  tab
}

// What the slip says of a hedge: its worst case, its best case and its trades.
fn preview(tab: BrowserTab, percent: Int) -> Text {
  tab.type("How much to hedge", "{percent}")
  shown(tab, ".slip dd b, .terms").replace(" Fees are included.", "")
}

test "after going all in, a hedge sells just enough to pay for the rivals" {
  set_time_limit(120s)
  tab = open_hedge(7, "Fjorland", 48, 7)
  expect preview(tab, 100)
    == "+♪3,509.76 | +♪3,509.76 | Sells 3 tickets on Fjorland. Buys 450 tickets across 10 countries."
  expect preview(tab, 50)
    == "+♪1,283.06 | +♪3,683.06 | Sells 2 tickets on Fjorland. Buys 220 tickets across 10 countries."
  tab.type("How much to hedge", "100")
  tab.click("Lock in +♪3,509.76")
  expect shown(tab, ".purse dd") == "♪9.76 | +♪3,509.76 | +♪3,509.76"
  expect tab.texts(css(".held")) == List.filled(11, Text("45 tickets"))
}

test "the one ticket that pays for a hedge is sold for half of the hedge too" {
  set_time_limit(120s)
  tab = open_hedge(75, "Istrel", 140, 11)
  expect preview(tab, 100)
    == "+♪12,955.20 | +♪12,955.20 | Sells 1 ticket on Istrel. Buys 139 tickets on Halcyra."
  expect preview(tab, 50)
    == "+♪5,986.00 | +♪12,986.00 | Sells 1 ticket on Istrel. Buys 69 tickets on Halcyra."
  tab.click("Lock in +♪5,986.00")
  expect shown(tab, "#worst") == "+♪5,986.00"
}

test "a hedge sells everything where that's best" {
  set_time_limit(120s)
  tab = open_hedge(4242, "Kestria", 39, 4)
  expect preview(tab, 100) == "+♪830.61 | +♪830.61 | Sells 39 tickets on Kestria."
  expect preview(tab, 50) == "−♪11.57 | +♪1,888.43 | Sells 20 tickets on Kestria."
}

test "a hedge sells nothing where that's best" {
  set_time_limit(120s)
  tab = open_hedge(7, "Fjorland", 26, 4)
  expect preview(tab, 100) == "+♪1,959.58 | +♪1,959.58 | Buys 286 tickets across 11 countries."
}
