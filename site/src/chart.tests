import test_tabs { BoundingBox, BrowserTab, css, wait }
import ./playing { buy, hear_juries, open_night, shown }

with test_tabs

// An amount's box has more than a pixel of blank edge, into which rounding may put an outline.
fn ink(box: BoundingBox) -> BoundingBox {
  BoundingBox { x: box.x + 1.0, y: box.y + 1.0, width: box.width - 2.0, height: box.height - 2.0 }
}

fn crossed_amounts(tab: BrowserTab) -> Int {
  wait(1s)
  outlines = tab.bounding_boxes(css(".outline"))
  amounts = tab.bounding_boxes(css(".result"))
  amounts.count(amount => outlines.any(outline => outline.overlaps(ink(amount))))
}

test "the old bar's outline doesn't cross out a hedge's best case" {
  set_time_limit(120s)
  tab = open_night(4242)
  buy(tab, "Kestria", 30)
  hear_juries(tab, 7)
  tab.click("Hedge")
  expect shown(tab, ".slip dd b, #payoff-kestria .result") == "+♪473.37 | +♪1,973.37 | +1,973"
  expect crossed_amounts(tab) == 0
}
