// These play night 7. Its first two juries give these points, from Aldmark to Lumeria:
//   Elsinia  10  1  6  0  0  12  8  4  5  2  3   7
//   Istrel    7  6  1  5  8  12  4  3  0  2  0  10
import test_tabs { css, open_tab, wait }
import ./playing {
  buy, cramped_parts, hear_rounds, open_night, open_on_save, open_second_edition, save_of, shown,
  start_night, traded,
}
import ./rules/lineup { Edition }
import ./views/atlas

with test_tabs

test "the scoreboard adds up the juries' points, and ranks the countries" {
  tab = open_night(7)
  hear_rounds(tab, 2)
  expect shown(tab, ".points") == "17 | 7 | 7 | 5 | 8 | 24 | 12 | 7 | 5 | 4 | 3 | 17"
  expect shown(tab, ".place") == "2 | 6 | 7 | 9 | 5 | 1 | 4 | 8 | 10 | 11 | 12 | 3"
  expect shown(tab, ".board .award") == "+7 | +6 | +1 | +5 | +8 | +12 | +4 | +3 | +2 | +10"
  expect shown(tab, "#row-brisavia .stars") == "★★"
  expect tab.is_visible("2 of 12 juries")
  expect shown(tab, ".roll li")
    .starts_with("Elsinia has voted | Istrel has voted | Drumlia is still to vote")
}

test "a jury keeps its twelve for last, and prices move only when it has finished" {
  set_time_limit(120s)
  tab = open_night(7)
  opening_prices = shown(tab, ".price")
  tab.click("Call Elsinia’s jury")
  wait(5s)
  expect tab.is_visible("Ten to Aldmark. And twelve to…")
  expect shown(tab, ".points") == "10 | 1 | 6 | 0 | 0 | 0 | 8 | 4 | 5 | 2 | 3 | 7"
  expect shown(tab, ".price") == opening_prices
  wait(2s)
  expect tab.is_visible("Fjorland, douze points!") and shown(tab, "#row-fjorland .points") == "12"
  expect shown(tab, "#row-fjorland .change").starts_with("▲")
  expect shown(tab, "#row-drumlia .change").starts_with("▼")
}

test "a double click calls one jury, and skipping doesn't count it twice" {
  set_time_limit(120s)
  tab = open_night(7)
  tab.double_click(css("#call"))
  wait(3s)
  tab.click("Skip")
  wait(20s)
  expect tab.is_visible("1 of 12 juries") and shown(tab, "#row-galdova .points") == "8"
}

test "a new night cuts off the jury that was speaking" {
  set_time_limit(120s)
  tab = open_night(7)
  tab.click(css("#call"))
  wait(3s)
  start_night(tab, 8)
  wait(20s)
  expect tab.is_visible("Betting Night 8") and tab.texts(css(".points")).all(text => text == "0")
}

test "a bad night number is refused, and canceling keeps the night" {
  tab = open_night(7)
  hear_rounds(tab, 1)
  tab.click("New night")
  for number in ["", "0", "100000", "abc"] {
    tab.type("Night number", number)
    expect tab.is_disabled("Start")
  }

  tab.click("Cancel")
  expect tab.is_visible("Betting Night 7") and tab.is_visible("1 of 12 juries")
}

test "the map shows the friendships, and where the latest jury's points went" {
  tab = open_night(7)
  hear_rounds(tab, 2)
  expect shown(tab, ".given") == "7 | 6 | 1 | 5 | 8 | 12 | 4 | 3 | 2 | 10"
  expect tab.attribute(css(".voting"), "id") == "land-istrel"
  expect tab.attribute(css(".flight.douze"), "d") == atlas.flight(:istrel, :fjorland)
  friendly = atlas.written(atlas.crossing(:brisavia, :drumlia) else panic("they're neighbors"))
  expect tab.count(css(".heart")) == 8
  expect tab.count(css(".heart[transform='translate({friendly})']")) == 1
}

test "three rumors come at the start, and the leak after the sixth jury" {
  tab = open_night(7)
  hear_rounds(tab, 5)
  expect tab.texts(css(".whisper > *")) == [
    "Corvenna is underrated. That high note was live.",
    "A sound engineer · right 9 times in 10",
    "Galdova is underrated. I had a juror singing it in the back.",
    "A taxi driver · right 6 times in 10",
    "Drumlia is overrated. The jurors have read the lyrics.",
    "An interpreter · right 8 times in 10",
  ]
  hear_rounds(tab, 1)
  tab.click(css("q", text: "I saw the envelope. Kestria’s twelve goes to Elsinia."))
  expect shown(tab, ".song i") == "“To Be With You or Not”"
}

test "the rules are shown on the first visit, and afterward only on request" {
  tab = open_tab("/")
  tab.click("Let’s play")
  tab.reload()
  expect not tab.is_visible("Good evening, Melodia!")
  tab.click("Rules")
  expect tab.is_visible("Good evening, Melodia!")
}

test "the sound stays off after a reload" {
  tab = open_night(7)
  expect tab.attribute("Mute", "aria-pressed") == "false"
  tab.click("Mute")
  tab.reload()
  expect tab.attribute("Mute", "aria-pressed") == "true"
}

test "a row's line follows its price" {
  tab = open_second_edition(7)
  hear_rounds(tab, 2)

  // Fjorland's price goes from 16.30 to 46.15, and then to 75.99 at the top of the box.
  expect tab.attribute(css("#row-fjorland polyline"), "points") == "2,19.3 32,10.6 62,2.0"
}

test "a jury's award doesn't hide the tickets held on a narrow phone" {
  set_time_limit(120s)
  tab = open_night(7)
  tab.resize(320, 640)
  buy(tab, "Fjorland", 20)
  hear_rounds(tab, 1)
  wait(2s)
  award = tab.bounding_box(css("#row-fjorland .award"))
  expect not tab.bounding_box(css("#row-fjorland .held")).overlaps(award)
}

test "names, holdings, prices and the order of juries have room at every width" {
  set_time_limit(120s)
  tab = open_night(7)
  hear_rounds(tab, 2)
  buy(tab, "Drumlia", 100)  // It has five stars, which leave the least room.
  wait(2s)
  widths = [320, 340, 360, 379, 380, 459, 460, 819, 820, 1179, 1180, 1600]
  parts = ["html", ".entry", ".name", ".quote", ".roll", ".purse dd"]
  expect cramped_parts(tab, widths, parts) == []
}

test "clicking and typing at random breaks nothing" {
  set_time_limit(120s)
  tab = open_night(7)
  tab.run_random_steps(80)
}

test "the stage asks for a first bet only until it's been placed" {
  set_time_limit(120s)
  tab = open_night(7)
  expect shown(tab, ".caption h2") == "Place your first bet"
  buy(tab, "Fjorland", 20)
  expect shown(tab, ".caption h2") == "Over to the juries"
  tab.reload()
  expect shown(tab, ".caption h2") == "Over to the juries"
  expect shown(open_tab("/"), ".caption h2") == "Over to the juries"
  tab.click("Sell")
  tab.click("Sell 20 for ♪383.36")
  expect shown(tab, ".caption h2") == "Over to the juries"
  start_night(tab, 4242)
  expect shown(tab, ".caption h2") == "Place your first bet"
}

test "in every edition, the stage's headline follows the trades until a jury is called" {
  set_time_limit(120s)
  changes = [5, -2, -3].first_items(each(0..=3))
  trades = changes.map(change => traded(:fjorland, change))
  edition = Edition.all[each(0..Edition.all.size)]
  tab = open_on_save(save_of(7, edition, trades: trades))
  expected = if trades.is_empty() { "Place your first bet" } else { "Over to the juries" }
  expect shown(tab, ".caption h2") == expected
  tab.click(css("#call"))
  expect shown(tab, ".caption h2").ends_with(" calling!")
  tab.click("Skip")
  buy(tab, "Elsinia", 1)
  expect shown(tab, ".caption h2") == "Fjorland, douze points!"
}
