// Night 7's juries and viewers give these points, in the order in which the televote is read:
//            Jor  Hal  Kes  Dru  Bri  Cor  Lum  Ist  Gal  Ald  Els  Fjo
//   Juries    20   28   32   41   43   60   62   62   68   79   98  103
//   Viewers   10   40    0   70   30   80   50   60  120   20  100   90
import test_tabs { BrowserTab, css, open_tab, wait }
import ./playing {
  buy, cramped_parts, hear_rounds, open_night, open_third_edition, save_key, shown,
}

with test_tabs

const awards_left = ".prospects li:not(.gone)"
const market = ".quote, .result, .purse dd"

fn points(tab: BrowserTab) -> List<Int> {
  tab.texts(css(".points")).map(text => text.to_int() else panic("points are a number"))
}

test "the last jury leaves the race open, and brings the fifth rumor" {
  set_time_limit(120s)
  tab = open_third_edition(7, rounds: 11)
  tab.click(css("#call"))
  wait(5s)
  expect tab.count(css("q")) == 4 and tab.count(css(".prospects")) == 0
  expect shown(tab, ".awaited").ends_with("One more arrives after jury 12.")
  wait(2s)
  expect tab.texts(css(".whisper > *"))[8..] == [
    "Elsinia gets more from the viewers than Fjorland.",
    "A switchboard operator · right 7 times in 10",
  ]
  expect points(tab) == [79, 43, 60, 41, 98, 103, 68, 28, 62, 20, 32, 62]
  expect tab.is_visible("Istrel, douze points!") and tab.count(css(".out, .payout, .awaited")) == 0
  expect shown(tab, ".next") == "Next: Jorvania, which needs 83 points to lead. Then Halcyra."
  expect tab.count(css(awards_left)) == 12 and shown(tab, ".enough") == "90 | 100 | 120"
  buy(tab, "Elsinia", 5)
  expect shown(tab, ".held") == "5 tickets"
}

test "six calls read the countries in pairs, from the bottom to the top" {
  set_time_limit(120s)
  tab = open_third_edition(7, rounds: 12)
  var read = List<Text>()
  for calls in 0..6 {
    expect shown(tab, ".progress") == "{calls} of 6 calls"
    hear_rounds(tab, 1)
    read.push(shown(tab, ".envelope b, .envelope strong").replace(" | ", " "))
  }

  expect read == [
    "Jorvania +10 Halcyra +40", "Kestria +0 Drumlia +70", "Brisavia +30 Corvenna +80",
    "Lumeria +50 Istrel +60", "Galdova +120 Aldmark +20", "Elsinia +100 Fjorland +90",
  ]
  expect points(tab) == [99, 73, 140, 111, 198, 193, 188, 68, 122, 30, 32, 112]
  expect points(tab).sum() == 1366 and tab.count(css("#call, .prospects")) == 0
  expect tab.is_visible("90 points to Fjorland. Elsinia wins!")
}

test "a call is ticked off in the row of flags, and saved as one more round" {
  set_time_limit(120s)
  tab = open_night(7)
  buy(tab, "Fjorland", 20)
  hear_rounds(tab, 13)
  buy(tab, "Elsinia", 5)
  expect shown(tab, "#cash") == "♪416.22"
  to_come: List<Text> = [
    "Kestria", "Drumlia", "Brisavia", "Corvenna", "Lumeria", "Istrel", "Galdova", "Aldmark",
    "Elsinia", "Fjorland",
  ]
  statuses = tab.texts(css(".roll .sr-only"))
  expect statuses[..2] == ["Jorvania has had its televote", "Halcyra has had its televote"]
  expect statuses[2..] == to_come.map(name => "{name} is still to come")
  expect shown(tab, ".roll [aria-current=true]") == "Kestria is still to come"
  expect tab.stored(:local, save_key)
    == `{"number":7,"juries_called":13,"trades":[{"juries":0,"country":"fjorland","change":20},`
      + `{"juries":13,"country":"elsinia","change":5}],"edition":"fourth"}`
}

test "a call pauses before each award, and the market waits until it has finished" {
  set_time_limit(120s)
  tab = open_third_edition(7, rounds: 13)
  buy(tab, "Drumlia", 5)
  before = shown(tab, market)
  tab.click("Make the next call")
  wait(2s)
  expect tab.is_visible("The viewers give Kestria…") and shown(tab, ".envelope strong") == "? | ?"
  expect shown(tab, "#row-kestria .award") == "" and tab.count(css(awards_left)) == 10
  wait(1s)
  expect tab.is_visible("0 points to Kestria. And Drumlia…")
  expect shown(tab, ".board .award").replace(" from the viewers", "") == "+40 | +10 | +0"
  expect shown(tab, ".next") == "Next: Drumlia, which needs 62 points to lead."
  expect shown(tab, awards_left) == "20 | 30 | 50 | 60 | 70 | 80 | 90 | 100 | 120"
  expect shown(tab, market) == before

  tab.type("Tickets", "5")
  tab.fire_event(css(".slip form"), "submit")
  expect tab.is_visible("Betting is closed while a call is read.") and shown(tab, market) == before
  wait(2500ms)
  expect tab.is_visible("70 points to Drumlia, in the lead!") and shown(tab, market) != before
  expect shown(tab, ".envelope small") == "32 in all | 111 in all"
}

test "the last call has the longest pauses" {
  set_time_limit(120s)
  tab = open_third_edition(7, rounds: 17)
  expect shown(tab, ".next") == "Next: Elsinia, which needs 91 points to lead. Then Fjorland."
  tab.click("Make the last call")
  wait(5500ms)
  expect shown(tab, ".envelope strong") == "? | ?"
  wait(4s)
  expect shown(tab, ".envelope strong") == "+100 | ?" and tab.count(css(".payout")) == 0
  wait(1s)
  expect shown(tab, ".payout h3") == "Elsinia wins!"
}

test "a leader that's out is explained, and the chart, the slip and the hedge leave it out" {
  set_time_limit(120s)
  tab = open_third_edition(7, rounds: 16)
  buy(tab, "Elsinia", 6)
  buy(tab, "Galdova", 20)
  expect shown(tab, ".doomed").starts_with("Corvenna leads, but is out.")
  hear_rounds(tab, 1)
  expect shown(tab, ".doomed")
    == "Galdova leads, but is out. It has had its televote, and however the remaining awards fall, "
      + "someone finishes ahead of it."
  expect shown(tab, "#row-galdova .place, #row-galdova .price") == "1 | out"
  expect shown(tab, ".payoffs li:not(.out) .winner") == "Elsinia | Fjorland"
  expect tab.is_visible("Galdova can no longer win.")
  tab.click("Hedge")
  tab.type("How much to hedge", "100")
  tab.click(css("#deal"))
  expect shown(tab, "#worst") == shown(tab, "#best")
  expect shown(tab, "#row-galdova .held") == "20 tickets"
  tab.reload()
  expect tab.value("Country") != "galdova"
  hear_rounds(tab, 1)
  expect tab.count(css(".doomed")) == 0
}

test "a reload doesn't take back a call that has begun" {
  set_time_limit(120s)
  tab = open_third_edition(4242, rounds: 12)
  buy(tab, "Drumlia", 5)
  tab.click("Start the televote")
  wait(3s)
  expect shown(tab, "#row-corvenna .award, #row-elsinia .award") == "+0 from the viewers"
  tab.reload()
  expect shown(tab, "#row-corvenna .award, #row-elsinia .award")
    == "+0 from the viewers | +40 from the viewers"
  expect shown(tab, "#row-drumlia .held") == "5 tickets"
  expect shown(tab, "#row-fjorland .points, #row-halcyra .points") == "31 | 31"
  reloaded = shown(tab, market)
  hear_rounds(tab, 1)
  expect shown(tab, ".envelope b") == "Halcyra | Fjorland"

  tab.close()
  patient = open_third_edition(4242, rounds: 12)
  buy(patient, "Drumlia", 5)
  hear_rounds(patient, 1)
  expect shown(patient, market) == reloaded
}

test "a second tab can't bet at the old prices during a call, or make it twice" {
  set_time_limit(120s)
  first = open_third_edition(7, rounds: 16)
  second = open_tab("/")
  first.click(css("#call"))
  wait(3s)
  expect shown(first, "#row-galdova .price") != "out"
    and shown(second, "#row-galdova .price") == "out"
  buy(second, "Elsinia", 1)
  wait(20s)
  expect shown(first, ".progress, .held") == "5 of 6 calls | 1 tickets"
  expect shown(first, market) == shown(second, market)
}

test "the televote has room at every width" {
  set_time_limit(120s)
  tab = open_third_edition(7, rounds: 16)
  buy(tab, "Fjorland", 10)
  hear_rounds(tab, 1)
  wait(2s)
  widths = [320, 379, 380, 459, 460, 819, 820, 1179, 1180, 1600]
  parts = [
    "html", ".entry", ".name", ".award", ".board header", ".envelope", ".prospects li", ".rumor",
    ".stage footer",
  ]
  expect cramped_parts(tab, widths, parts) == []
}

test "on a phone, a call brings the stage into view" {
  set_time_limit(120s)
  tab = open_third_edition(7, rounds: each(12, 17))
  tab.resize(390, 700)
  each(tab.click(css("#row-jorvania button")), tab.focus("Rules"))
  tab.click(css("#call"))
  wait(1s)
  (bar, footer) = (tab.bounding_box(css(".top-bar")), tab.bounding_box(css(".stage footer")))
  (top, bottom) = (tab.bounding_box(css(".caption")), tab.bounding_box(css(".prospects")))
  expect top.y >= bar.y + bar.height and bottom.y + bottom.height <= footer.y
}

test "the Rules fit a small phone, from their heading to their button" {
  set_time_limit(120s)
  tab = each(open_third_edition(7), open_night(7))
  tab.resize(360, 640)
  tab.click("Rules")
  wait(1s)
  expect tab.bounding_box(css(".bunting")).y > tab.bounding_box(css("dialog")).y
}

test "clicking and typing at random in the televote breaks nothing" {
  set_time_limit(120s)
  open_third_edition(7, rounds: 15).run_random_steps(60)
}
