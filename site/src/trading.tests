// The amounts here were worked out apart from the program, from the bookmaker's formula and night
// 7's forecasts. With no televote, those give Fjorland 165 chances in 1,012 at first, then 467, and
// then 769.
import test_tabs { BrowserTab, css }
import ./playing { buy, hear_rounds, open_night, open_second_edition, shown }
import ./rules/countries { Country }

with test_tabs

test "a purchase costs what its button said, and moves the prices" {
  tab = open_second_edition(7)
  expect shown(tab, "#row-fjorland .price, #row-kestria .price") == "♪16.30 | ♪13.83"
  tab.click(css("#row-fjorland button"))
  tab.type("Tickets", "20")
  expect shown(tab, ".terms")
    == "Pays ♪2,000.00 if Fjorland wins. That’s about ♪18.08 a ticket, with the fee."
  tab.click("Buy 20 for ♪361.72")
  expect shown(tab, ".purse dd") == "♪638.28 | −♪361.72 | +♪1,638.28"
  expect shown(tab, "#row-fjorland .held") == "20 tickets"
  expect shown(tab, "#row-fjorland .price, #row-kestria .price") == "♪19.22 | ♪13.35"
  hear_rounds(tab, 1)
  expect shown(tab, "#row-fjorland .quote > *") == "♪51.14 | ▲ 31.92"
}

test "selling straight back loses the two fees" {
  tab = open_second_edition(7)
  buy(tab, "Fjorland", 20)
  tab.click("Sell")
  tab.click("Sell 20 for ♪347.52")
  expect shown(tab, ".purse dd") == "♪985.80 | −♪14.20 | −♪14.20"
}

test "selling half after good news leaves a sure profit" {
  tab = open_second_edition(7)
  buy(tab, "Fjorland", 20)
  hear_rounds(tab, 2)
  expect not tab.is_visible("Sure profit")
  tab.click("Sell")
  tab.click("Half")
  tab.click("Sell 10 for ♪770.40")
  expect tab.is_visible("Sure profit") and shown(tab, "#worst") == "+♪408.68"
}

test "the map, the presets and the slider fill in the slip" {
  tab = open_second_edition(7)
  tab.click(css("#land-fjorland"))
  expect shown(tab, ".friends") == "♥ Still to vote: Aldmark"
  tab.click("♪100")
  expect shown(tab, "#deal") == "Buy 5 for ♪84.92"
  tab.click("All in")
  expect shown(tab, "#deal") == "Buy 48 for ♪976.31"
  tab.type("Slide to choose tickets", "6")
  expect shown(tab, "#deal") == "Buy 6 for ♪102.33"
}

test "a slip that can't be taken says why, and Enter doesn't send it" {
  tab = open_second_edition(7)
  tab.type("Country", "Fjorland")
  for typed in ["0", "-3", "2.5", "abc", "49", "9999999"] {
    tab.type("Tickets", typed)
    tab.press("enter")
    expect shown(tab, ".terms") == match typed {
      "49" | "9999999" => "Your cash covers 48 tickets."
      else => "Enter a whole number of tickets, from 1 up."
    }
  }

  tab.click("Sell")
  tab.type("Tickets", "1")
  expect shown(tab, ".terms") == "That’s too many. You hold 0 tickets on Fjorland."
  expect tab.is_disabled(css("#deal")) and shown(tab, "#cash") == "♪1,000.00"
}

test "a double click buys once" {
  set_time_limit(120s)
  tab = open_night(7)
  tab.type("Country", "Fjorland")
  tab.double_click(css("#deal"))
  expect shown(tab, ".held") == "10 tickets"
}

test "nobody can bet on points that the prices haven't taken in yet" {
  tab = open_night(7)
  tab.click(css("#call"))
  tab.type("Tickets", "5")
  tab.press("enter")
  tab.fire_event(css(".slip form"), "submit")
  expect tab.is_visible("Betting is closed while a jury speaks.")
  tab.click("Skip")
  expect shown(tab, "#cash") == "♪1,000.00" and tab.is_enabled(css("#deal"))
}

fn has_style(tab: BrowserTab, selector: Str, parts: [Str]) -> Bool {
  style = (tab.attribute(css(selector), "style") else "").replace(" ", "")
  parts.all(part => style.contains(part))
}

test "the chart previews a trade, and then shows the result under every winner" {
  tab = open_second_edition(7)
  buy(tab, "Fjorland", 20)
  tab.type("Country", "Elsinia")
  tab.type("Tickets", "5")
  results = "−385 | −385 | −385 | −385 | +115 | +1,615 | −385 | −385 | −385 | −385 | −385 | −385"
  expect shown(tab, ".preview .result") == results and shown(tab, "#worst") == "−♪361.72"
  expect has_style(tab, "#payoff-elsinia .outline", ["--start:1.1%", "--length:17.9%"])
  tab.click("Buy 5 for ♪22.92")
  expect shown(tab, ".result") == results and tab.count(css(".preview")) == 0

  // The chart spans 2,000 notes, of which 384.64 are below zero.
  expect has_style(tab, ".payoffs ul", ["--zero:19.2%"])
  expect has_style(tab, "#payoff-aldmark .bar.loss", ["--start:0%", "--length:19.2%"])
  expect has_style(tab, "#payoff-elsinia .bar.gain", ["--start:19.2%", "--length:5.8%"])
  expect has_style(tab, "#payoff-fjorland .bar.gain", ["--start:19.2%", "--length:80.8%"])
}

test "a country that can't catch the leader loses its price and its bar" {
  tab = open_second_edition(7)
  buy(tab, "Jorvania", 20)

  // Fjorland then has 68 points, and Jorvania has 6 with five juries to go.
  hear_rounds(tab, 7)
  expect shown(tab, "#row-jorvania .price, #payoff-jorvania .result") == "out | out"
  expect tab.count(css(".payoffs .out")) == 1 and shown(tab, "#best") == shown(tab, "#worst")
  expect tab.is_visible("Jorvania can no longer win.")
}

test "a hedge locks in the profit that it names, once, and later juries can't take it away" {
  set_time_limit(120s)
  tab = open_second_edition(7)
  tab.click("Hedge")
  expect shown(tab, ".terms").ends_with("nothing to hedge.") and tab.is_disabled(css("#deal"))
  buy(tab, "Fjorland", 20)
  hear_rounds(tab, 2)
  tab.click("Hedge")
  expect shown(tab, ".slip dd") == "−♪361.72 → +♪420.08 | +♪1,638.28 → +♪1,420.08"
  expect shown(tab, ".terms") == "Buys 110 tickets across 11 countries. Fees are included."
  tab.type("How much to hedge", "100")
  expect shown(tab, "#deal") == "Lock in +♪1,184.30"
  expect tab.texts(css(".preview .result")).all(text => text == "+1,184")
  tab.type("How much to hedge", "50")
  tab.double_click(css("#deal"))
  expect shown(tab, ".purse dd") == "♪420.08 | +♪420.08 | +♪1,420.08"
  hear_rounds(tab, 9)
  expect shown(tab, "#worst") == "+♪420.08" and tab.is_visible("All green. You win whoever wins.")
}

test "the slip warns when the fee makes a ticket cost more than it could pay" {
  tab = open_second_edition(7)
  buy(tab, "Fjorland", 20)
  hear_rounds(tab, 6)
  tab.type("Tickets", "1")
  expect shown(tab, ".terms") == "Pays ♪100.00 if Fjorland wins. That’s less than it costs!"
}

test "a country that could only tie, and would lose the tiebreak, is out" {
  set_time_limit(120s)
  tab = open_second_edition(11)
  buy(tab, "Istrel", 20)

  // Istrel then has 91 points and three twelves, and Brisavia has 79 and one.
  hear_rounds(tab, 11)
  expect shown(tab, "#row-brisavia .price, #payoff-brisavia .result") == "out | out"
  expect tab.is_visible("Sure profit") and shown(tab, "#worst") == shown(tab, "#best")
}

test "arrowing from one holding to another doesn't turn a sale into a purchase" {
  set_time_limit(120s)
  tab = open_night(7)
  buy(tab, "Corvenna", 5)
  buy(tab, "Aldmark", 3)
  tab.click("Sell")
  tab.press_in("Country", "down")
  tab.press("down")
  expect tab.value("Country") == "corvenna" and shown(tab, "#deal").starts_with("Sell 5 for")
}

test "the slip is the same whichever countries were passed on the way" {
  set_time_limit(480s)
  tab = open_night(7)
  buy(tab, "Corvenna", 5)
  for mode in ["Sell", "Buy"] {
    tab.click(mode)
    direct = shown(tab, ".terms, #deal")
    for one in Country.all {
      for other in Country.all {
        for country in [one, other, :corvenna] { tab.type("Country", country.title) }
        expect shown(tab, ".terms, #deal") == direct
      }
    }
  }
}

test "the slip names a country's friends until they've voted" {
  set_time_limit(120s)
  tab = open_night(7)
  tab.type("Country", "Halcyra")
  expect shown(tab, ".friends") == "No friendly neighbors tonight"
  tab.type("Country", "Aldmark")
  expect shown(tab, ".friends") == "♥ Still to vote: Elsinia, Fjorland"
  hear_rounds(tab, 1)
  expect shown(tab, ".friends") == "♥ Still to vote: Fjorland"
  hear_rounds(tab, 7)
  expect shown(tab, ".friends") == "♥ Its friends have all voted"
}
