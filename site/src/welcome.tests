// The welcome offer, as the page shows it. rules/offer.tests explains night 7's amounts.
import test_tabs { BrowserTab, css, open_tab }
import ./playing {
  buy, cramped_parts, hear_rounds, open_night, open_on_save, open_third_edition, save_key, save_of,
  shown, start_night, traded,
}

with test_tabs

const offer = "10% off your first bet, until the first jury"

// Puts a purchase on the slip, and returns what the slip says of the offer and the cost.
fn slip_for(tab: BrowserTab, country: Str, count: Int) -> Text {
  tab.type("Country", country)
  tab.type("Tickets", "{count}")
  shown(tab, ".offer, #deal")
}

test "the first purchase costs the reduced amount on the slip, and a reload keeps the offer used" {
  set_time_limit(120s)
  tab = open_night(7)
  expect slip_for(tab, "Fjorland", 20) == "{offer} | Buy 20 for ♪400.84 usually ♪445.37"
  bars = "#payoff-elsinia .result, #payoff-fjorland .result"
  expect tab.count(css(".preview")) == 1 and shown(tab, bars) == "−401 | +1,599"
  tab.click(css("#deal"))
  expect shown(tab, ".purse dd") == "♪599.16 | −♪400.84 | +♪1,599.16"
  expect shown(tab, "#row-fjorland .price") == "♪23.57" and shown(tab, bars) == "−401 | +1,599"
  expect slip_for(tab, "Elsinia", 20) == "Buy 20 for ♪108.38"

  tab.reload()
  expect shown(tab, "#cash") == "♪599.16" and slip_for(tab, "Elsinia", 20) == "Buy 20 for ♪108.38"
}

test "the amount buttons and the slider go by the reduced cost, and a refusal keeps the offer" {
  set_time_limit(120s)
  tab = open_night(7)
  tab.click(css("#row-fjorland button"))
  tab.click("♪100")
  expect shown(tab, "#deal") == "Buy 5 for ♪94.40 usually ♪104.88"
  tab.click("♪250")
  expect shown(tab, "#deal") == "Buy 12 for ♪232.96 usually ♪258.84"
  tab.type("Tickets", "46")
  tab.fire_event(css(".slip form"), "submit")
  expect shown(tab, ".offer, .terms") == "{offer} | Your cash covers 45 tickets."
  expect tab.attribute("Slide to choose tickets", "max") == "45"
  tab.click("All in")
  tab.click("Buy 45 for ♪995.68 usually ♪1,106.31")
  expect shown(tab, "#cash") == "♪4.32"
}

test "the offer ends as soon as the first jury is called" {
  set_time_limit(120s)
  tab = open_night(7)
  tab.reload()
  expect tab.is_visible(offer)
  tab.click(css("#call"))
  expect not tab.is_visible(offer)
  each(tab.click("Skip"), tab.reload())
  expect slip_for(tab, "Fjorland", 20) == "Buy 20 for ♪908.91"
}

test "a sale after the first jury keeps the discount, and a new night has the offer afresh" {
  set_time_limit(120s)
  tab = open_night(4242)
  buy(tab, "Kestria", 20)
  expect shown(tab, "#cash") == "♪633.84"
  hear_rounds(tab, 1)
  tab.click("Sell")
  expect shown(tab, ".terms").ends_with("with the fee.")
  tab.click("Sell 20 for ♪395.00")
  expect shown(tab, "#cash") == "♪1,028.84"
  start_night(tab, 7)
  expect slip_for(tab, "Fjorland", 20) == "{offer} | Buy 20 for ♪400.84 usually ♪445.37"
}

test "selling straight back gives the discount back, as the slip says, and doesn't renew the offer" {
  set_time_limit(120s)
  tab = open_night(7)
  buy(tab, "Fjorland", 20)
  tab.click("Sell")
  expect shown(tab, ".terms")
    .ends_with(". This includes giving back ♪44.53 of your discount, as no jury has voted.")
  tab.click("Sell 20 for ♪383.36")
  expect shown(tab, ".purse dd") == "♪982.52 | −♪17.48 | −♪17.48"
  tab.reload()
  expect shown(tab, "#cash") == "♪982.52" and slip_for(tab, "Fjorland", 20) == "Buy 20 for ♪445.37"
}

test "a hedge before the first jury gives back the discount on the tickets that it sells" {
  set_time_limit(120s)
  tab = open_night(7)
  buy(tab, "Fjorland", 20)
  tab.click("Hedge")
  tab.type("How much to hedge", "100")

  // The 9 tickets that are kept would usually cost 191.83, so 19.18 of the discount stays.
  expect shown(tab, ".terms")
    == "Sells 11 tickets on Fjorland. Buys 99 tickets across 11 countries. Fees are included. "
      + "This includes giving back ♪25.35 of your discount, as no jury has voted."
  expect shown(tab, ".slip dd b") == "−♪8.85 | −♪8.85"
  tab.click(css("#deal"))
  expect shown(tab, ".purse dd") == "♪91.15 | −♪8.85 | −♪8.85"
}

test "a purchase in one tab ends the offer in the other, and clears its slip" {
  set_time_limit(120s)
  first = open_night(7)
  second = open_tab("/")
  expect slip_for(second, "Elsinia", 20).starts_with(offer)
  buy(first, "Fjorland", 20)
  expect second.is_disabled(css("#deal"))
  expect slip_for(second, "Elsinia", 20) == "Buy 20 for ♪108.38"
}

test "a tab that slept through the offer's end neither takes it nor charges more than it said" {
  set_time_limit(120s)
  tab = open_night(7)
  expect slip_for(tab, "Elsinia", 20).starts_with(offer)
  (later, cash) = each(
    (save_of(7, :fourth, trades: [traded(:fjorland, 20)]), "♪599.16"),
    (save_of(7, :fourth, rounds: 1), "♪1,000.00"),
  )
  tab.store(:local, save_key, later, is_heard: false)
  tab.click(css("#deal"))
  expect shown(tab, ".offer, #cash") == cash and tab.stored(:local, save_key) == later
}

test "a night saved before the offer finishes without it, and keeps its televote" {
  set_time_limit(120s)
  bets = [traded(:fjorland, 20)].first_items(each(1, 0))
  tab = open_on_save(save_of(7, :third, trades: bets))
  if bets.is_empty() {
    expect slip_for(tab, "Fjorland", 20) == "Buy 20 for ♪445.37"
    tab.click(css("#deal"))
    tab.reload()
  }

  expect shown(tab, "#cash") == "♪554.63"
  hear_rounds(tab, 12)
  expect tab.is_enabled("Start the televote")
}

test "the offer and its longest costs fit the slip at every width" {
  set_time_limit(120s)
  tab = open_night(7)
  tab.type("Country", "Jorvania")
  tab.click("All in")
  for width in [320, 360, 390, 819, 820, 1180, 1600] {
    expect cramped_parts(tab, [width], ["html", ".slip", ".offer", "#deal"]) == []
    expect tab.bounding_box(css("#deal")).height < 40.0
  }
}

test "the Rules give the offer, unless the night began before it" {
  set_time_limit(120s)
  tab = open_third_edition(7)
  for has_offer in [false, true] {
    tab.click("Rules")
    tab.click(css("summary"))
    expect tab.has_text(css("dialog"), "your first bet is 10% off.") == has_offer
    expect tab.has_text(css("dialog"), "you give back their discount") == has_offer
    expect tab.has_text(css("dialog"), "This night began before the welcome offer") != has_offer
    tab.click("Let’s play")
    start_night(tab, 7)
  }
}
