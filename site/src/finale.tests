// Night 7's juries end with Fjorland on 103 points and Elsinia on 98. trading.tests explains the
// amounts, and televote.tests has its televote.
import test_tabs { BrowserTab, css }
import ./playing {
  buy, hear_rounds, open_night, open_on_save, open_second_edition, open_third_edition, save_key,
  save_of, shown, traded,
}

with test_tabs

fn finish(tab: BrowserTab, rounds_left: Int) {
  hear_rounds(tab, rounds_left)
  tab.click("See how you did")
}

fn line(heights: [Int]) -> Text {
  List.filled_by(13, round => "{70 + 50 * round},{heights[round]}").join(" ")
}

test "selling half of the winner does worse than holding it" {
  set_time_limit(120s)
  tab = open_second_edition(7)
  buy(tab, "Fjorland", 20)
  hear_rounds(tab, 2)
  tab.click("Sell")
  tab.click("Half")
  tab.click("Sell 10 for ♪770.40")
  finish(tab, 10)
  expect tab.is_visible("Fjorland wins with 103 points")
  expect shown(tab, ".champion p").ends_with(", 5 points ahead of Elsinia")
  expect shown(tab, ".trading dd") == "+♪1,408.68 | After 2 trades, you go home with ♪2,408.68."
  expect shown(tab, ".holding dd") == "+♪1,638.28 | That was 20 tickets on Fjorland, for ♪361.72."
  expect tab.is_visible("Sitting on your hands would have left you ♪229.60 better off.")
  expect shown(tab, ".rumor b") == "True | True | True | True"
  expect tab.texts(css(".ledger td")) == [
    "Bought 20 on Fjorland", "0", "−♪361.72", "+♪1,638.28",
    "Sold 10 on Fjorland", "2", "+♪770.40", "−♪229.60",
  ]

  trading = line([220, 145, 76, 62, 56, 53, 50, 57, 61, 54, 56, 79, 48])
  held = line([220, 145, 74, 47, 35, 29, 25, 37, 46, 31, 35, 81, 20])
  expect tab.attribute(css("polyline.trading"), "points") == trading
  expect tab.attribute(css("polyline.holding"), "points") == held
  expect shown(tab, ".course text") == "+1,638 | 0"

  tab.click("See the scoreboard")
  expect tab.is_visible("You collect ♪1,000.00 for 10 winning tickets.")
}

test "switching to the winner beats a first bet that lost" {
  set_time_limit(120s)
  tab = open_second_edition(7)
  buy(tab, "Elsinia", 5)
  buy(tab, "Fjorland", 20)
  finish(tab, 12)
  expect shown(tab, ".figure") == "+♪1,615.36 | −♪23.75"
  expect tab.is_visible("Your trading beat your first bet by ♪1,639.11.")
}

// Reads an amount such as "−♪1,234.50", in hundredths.
fn amount(text: Str) -> Int {
  digits = text.replace("−", "-").replace("♪", "").replace(",", "").replace(".", "")
  digits.to_int() else panic("that isn't an amount")
}

test "a hedge's trades add up to what it gave away, before and after a reload" {
  set_time_limit(120s)
  tab = open_second_edition(7)
  buy(tab, "Fjorland", 20)
  hear_rounds(tab, 2)
  tab.click("Hedge")
  tab.click("Lock in +♪420.08")
  finish(tab, 10)
  expect shown(tab, ".figure") == "+♪1,420.08 | +♪1,638.28"
  expect tab.is_visible("Sitting on your hands would have left you ♪218.20 better off.")
  hindsight = tab.texts(css(".ledger td b")).map(text => amount(text))
  expect hindsight.size == 12 and hindsight[0] == 1638_28 and hindsight.sum() == 1420_08
  before = shown(tab, ".finale")
  tab.reload()
  expect shown(tab, ".finale") == before
}

test "someone who never bets keeps the stake, and can play again" {
  set_time_limit(120s)
  tab = open_night(7)
  finish(tab, 18)
  expect tab.is_visible("You came for the music, and never placed a bet.")
  expect shown(tab, ".figure") == "♪0.00" and tab.is_visible("You made no trades.")
  tab.click("Play another night")
  expect tab.is_visible("0 of 12 juries") and not tab.is_visible("Betting Night 7")
}

test "both screens fit a small phone" {
  set_time_limit(120s)
  tab = open_night(7)
  tab.resize(360, 700)
  buy(tab, "Jorvania", 200)
  expect not tab.overflows_horizontally(css("html"))
  finish(tab, 18)
  expect not tab.overflows_horizontally(css("html"))
  expect tab.is_visible("You made one bet, and held it to the end.")
}

test "a rumor that was wrong is exposed" {
  set_time_limit(120s)

  // On night 8, the taxi driver tips Galdova, whose song is really 55 marks worse than its stars.
  tab = open_night(8)
  finish(tab, 18)
  expect shown(tab, ".rumor b") == "False | True | True | True | True"
}

test "the winner's total is split, and the lines, trades and rumors cover the televote" {
  set_time_limit(120s)
  tab = open_third_edition(7, rounds: 12)
  buy(tab, "Elsinia", 5)
  hear_rounds(tab, 1)
  buy(tab, "Galdova", 20)
  hear_rounds(tab, 4)
  buy(tab, "Fjorland", 3)
  hear_rounds(tab, 1)
  tab.click("See how you did")
  expect tab.is_visible("Elsinia wins with 198 points")
  expect shown(tab, ".sources")
    == "98 from the juries and 100 from the viewers. The juries’ winner was Fjorland."
  expect shown(tab, ".rumor b") == "True | True | True | True | True"

  // Elsinia has 348 chances in 1,012 after the juries, so 5 tickets are worth 174.77 before the
  // fee.
  expect tab.texts(css(".ledger td")) == [
    "Bought 5 on Elsinia", "12", "−♪178.27", "+♪321.73",
    "Bought 20 on Galdova", "12 + 1 call", "−♪30.65", "−♪30.65",
    "Bought 3 on Fjorland", "12 + 5 calls", "−♪188.04", "−♪188.04",
  ]
  expect shown(tab, ".figure") == "+♪103.04 | +♪321.73"
  expect shown(tab, ".call text") == "1 | 2 | 3 | 4 | 5 | 6"
  course = (tab.attribute(css("polyline.trading"), "points") else "").split(' ').list()
  expect course.size == 19
  expect course[11..].join(" ") == "436,204 470,206 503,192 536,206 570,212 603,220 636,216 670,145"
}

test "the results go by what was really paid, and the offer's saving is named" {
  set_time_limit(120s)
  tab = open_night(7)
  buy(tab, "Fjorland", 20)
  tab.reload()
  buy(tab, "Elsinia", 20)
  finish(tab, 18)
  expect tab.is_visible("Elsinia wins with 198 points")
  expect shown(tab, ".figure") == "+♪1,490.78 | −♪400.84"
  expect shown(tab, ".saving") == "The welcome offer saved you ♪44.53."
  expect tab.is_visible("That was 20 tickets on Fjorland, for ♪400.84.")
  expect tab.texts(css(".ledger td")) == [
    "Bought 20 on Fjorland", "0", "−♪400.84", "−♪400.84",
    "Bought 20 on Elsinia", "0", "−♪108.38", "+♪1,891.62",
  ]
}

test "a first bet after the first jury has no saving to name" {
  set_time_limit(120s)
  tab = open_night(7)
  hear_rounds(tab, 1)
  buy(tab, "Fjorland", 20)
  finish(tab, 17)
  expect shown(tab, ".figure") == "−♪908.91 | −♪908.91" and tab.count(css(".saving")) == 0
}

test "the saving leaves out what a sale gave back" {
  set_time_limit(120s)
  (sold, saving) = each((11, "The welcome offer saved you ♪19.18."), (20, ""))
  tab = open_night(7)
  buy(tab, "Fjorland", 20)
  tab.click("Sell")
  tab.type("Tickets", "{sold}")
  tab.click(css("#deal"))
  finish(tab, 18)
  expect shown(tab, ".saving") == saving and shown(tab, ".holding .figure") == "−♪400.84"
}

test "a tiebreak is named, and so is the juries' winner only if it's another country" {
  set_time_limit(120s)
  tied = open_third_edition(10, rounds: 18)
  expect tied.is_visible("Aldmark wins with 201 points")
  expect shown(tied, ".champion p")
    .contains("ahead of Kestria on a tiebreak, by 120 televote points to 100")
  tied.close()
  expect shown(open_third_edition(5, rounds: 18), ".sources").ends_with("from the viewers.")
}

test "with 37 trades, a choice of 50 rows a page can be undone" {
  set_time_limit(240s)
  tab = open_night(7)
  for _ in 0..37 { buy(tab, "Fjorland", 1) }
  finish(tab, 18)
  expect shown(tab, ".trading .figure") == "−♪879.52" and tab.count(css(".ledger td b")) == 25
  for (choice, rows) in [(50, 37), (10, 10)] {
    tab.type("Rows per page", "{choice}")
    expect tab.count(css(".ledger td b")) == rows and tab.is_visible("Rows per page")
  }
}

fn finished_night(trades: Int) -> Text {
  save_of(7, :fourth, rounds: 18, trades: List.filled(trades, traded(:jorvania, 1)))
}

test "the choice of rows a page is there just when there are over 25 trades, whatever is chosen" {
  set_time_limit(120s)
  trades = each(0, 11, 25, 26, 50, 51, 100, 101)
  tab = open_on_save(finished_night(trades))
  expect tab.is_visible("Rows per page") == (trades > 25)
  if trades <= 25 { return }
  for rows in [100, 10, 50, 25] {
    tab.type("Rows per page", "{rows}")
    expect tab.count(css(".ledger td b")) == min(rows, trades) and tab.is_visible("Rows per page")
  }
}

test "no trade is out of reach when another tab's shorter night takes over the table" {
  set_time_limit(120s)
  tab = open_on_save(finished_night(37))
  tab.type("Rows per page", "10")
  tab.store(:local, save_key, finished_night(11))
  tab.click("Next page")
  expect tab.count(css(".ledger td b")) == 1
}

test "with no televote, a tie in points and in twelves goes by the alphabet" {
  set_time_limit(120s)
  tab = open_on_save(`{"number":167,"juries_called":12,"trades":[],"edition":"second"}`)
  expect tab.is_visible("Fjorland wins with 83 points")
  expect shown(tab, ".champion p")
    == "“Slowly, Slowly” by Glacier Boys, ahead of Halcyra on a tiebreak"
  expect shown(tab, ".course h2") == "Paper profit after each jury"
}
