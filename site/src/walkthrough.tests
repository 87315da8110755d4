// Night 7 from its first bet to its final screen, with all that a player reads on the way.
import test_tabs { BrowserTab, css, wait }
import ./playing { buy, hear_rounds, open_night, shown }

with test_tabs

// Calls a jury, and returns the stage's headlines while it speaks at its own pace.
fn headlines_of_next_jury(tab: BrowserTab) -> List<Text> {
  tab.click(css("#call"))
  var headlines = List<Text>()
  for _ in 0..16 {
    headline = shown(tab, ".caption h2")
    if headlines.last() != headline { headlines.push(headline) }
    wait(500ms)
  }

  headlines
}

test "the chart, the slip and the stage guide a player through a night" {
  set_time_limit(120s)
  tab = open_night(7)
  expect tab.is_visible("Pick a country to see what a bet would do.")
  buy(tab, "Fjorland", 20)
  expect tab.is_visible("Turn every bar green, and you can’t lose.")
  expect shown(tab, ".terms") == "You hold 20 tickets on Fjorland. Each pays ♪100 if it wins."
  expect headlines_of_next_jury(tab) == [
    "Ophel calling!", "Here are our points…", "Eight points to Galdova",
    "Ten to Aldmark. And twelve to…", "Fjorland, douze points!",
  ]

  hear_rounds(tab, 2)
  tab.click("Sell")
  tab.click("A quarter")
  expect shown(tab, ".terms")
    == "Gives up ♪500.00 if Fjorland wins. That’s about ♪73.37 a ticket, with the fee."
  tab.click("Sell 5 for ♪366.88")
  expect shown(tab, "#cash") == "♪966.04"
  tab.click(css("#row-elsinia button"))
  expect shown(tab, ".slip [aria-selected=true]") == "Buy"
  tab.click("Buy 10 for ♪20.88")
  expect shown(tab, "#cash") == "♪945.16"

  tab.click("Hedge")
  tab.type("How much to hedge", "0")
  expect shown(tab, ".terms")
    == "Slide right to give up some of your best case for a better worst case."
  hear_rounds(tab, 15)
  expect tab.is_visible("The votes are in.")
  tab.click("See how you did")
  expect shown(tab, ".figure") == "+♪945.16 | −♪400.84"
  for _ in 0..2 { tab.click("In hindsight") }
  expect shown(tab, ".ledger td b") == "+♪979.12 | +♪366.88 | −♪400.84"
}

test "README.md's example plays as it says" {
  set_time_limit(120s)
  tab = open_night(7)
  tab.click(css("#row-fjorland button"))
  tab.type("Tickets", "20")
  tab.click("Buy 20 for ♪400.84 usually ♪445.37")
  expect shown(tab, ".purse dd") == "♪599.16 | −♪400.84 | +♪1,599.16"
  hear_rounds(tab, 3)
  expect shown(tab, "#row-fjorland :is(.place, .points, .price)") == "1 | 36 | ♪75.34"
  tab.click("Hedge")
  tab.type("How much to hedge", "100")
  expect shown(tab, ".terms") == "Buys 220 tickets across 11 countries. Fees are included."
  tab.click("Lock in +♪1,056.93")
  expect tab.texts(css(".result")) == List.filled(12, Text("+1,057"))
  hear_rounds(tab, 15)
  tab.click("See how you did")
  expect tab.is_visible("Elsinia wins with 198 points")
  expect shown(tab, ".figure") == "+♪1,056.93 | −♪400.84"
}
