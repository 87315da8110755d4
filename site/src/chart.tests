import test_tabs { BoundingBox, BrowserTab, css, wait }
import ./playing { buy, hear_rounds, open_night, open_second_edition, shown }

with test_tabs

// An amount's box has more than a pixel of blank edge, into which rounding may put an outline.
fn ink(box: BoundingBox) -> BoundingBox {
  BoundingBox { x: box.x + 1.0, y: box.y + 1.0, width: box.width - 2.0, height: box.height - 2.0 }
}

fn crossed_amounts(tab: BrowserTab) -> Int {
  wait(1s)
  outlines = tab.bounding_boxes(css(".outline"))
  amounts = tab.bounding_boxes(css(".result"))
  amounts.count(amount => outlines.any(outline => outline.overlaps(ink(amount))))
}

test "the old bar's outline doesn't cross out a hedge's best case" {
  set_time_limit(120s)
  tab = open_second_edition(4242)
  buy(tab, "Kestria", 30)
  hear_rounds(tab, 7)
  tab.click("Hedge")
  expect shown(tab, ".slip dd b, #payoff-kestria .result") == "+♪473.37 | +♪1,973.37 | +1,973"
  expect crossed_amounts(tab) == 0
}

test "no outline crosses an amount, whether bars grow, shrink or change sides, at any width" {
  set_time_limit(120s)
  tab = open_night(7)
  buy(tab, "Fjorland", 20)
  hear_rounds(tab, 2)
  for width in [320, 699, 700, 1180, 1600] {
    tab.resize(width, 700)
    for (mode, count) in [("Buy", 1), ("Buy", 7), ("Sell", 1), ("Sell", 4), ("Sell", 20)] {
      tab.click(mode)
      tab.type("Tickets", "{count}")
      expect (width, mode, count, crossed_amounts(tab)) == (width, mode, count, 0)
      expect not tab.overflows_horizontally(css(".payoffs"))
    }
  }
}

test "on a phone, picking a country shows the slip and the top of the chart's preview" {
  set_time_limit(120s)
  tab = open_night(7)
  (width, height) = each((320, 568), (360, 640), (390, 844))
  tab.resize(width, height)
  tab.click(css(each("#row-aldmark button", "#land-fjorland", ".rumor:first-child")))
  wait(1s)
  (bar, footer) = (tab.bounding_box(css(".top-bar")), tab.bounding_box(css(".stage footer")))
  first_bar = tab.bounding_box(css(".preview li:first-child"))
  expect tab.bounding_box(css(".slip [role=tablist]")).y >= bar.y + bar.height
  expect first_bar.y + first_bar.height <= footer.y
}
