// Phones that are held sideways, and other windows that are wider than they're tall.
import test_tabs { BrowserTab, css, open_blank_tab, wait }
import ./playing { buy, hear_rounds, open_night, shown, start_night }

with test_tabs

// The parts of the slip that are off the screen, cut short, or under a bar that stays on it.
fn hidden_parts(tab: BrowserTab, width: Int, height: Int) -> List<Text> {
  bars = tab.bounding_boxes(css(".top-bar, .stage footer"))
  parts: List<Text> = ["[aria-label=Country]", "[aria-label=Tickets]", "#deal"]
  parts.filter(part => {
    box = tab.bounding_box(css(part))
    is_on_screen = box.x >= 0.0
      and box.x + box.width <= F64(width)
      and box.y >= 0.0
      and box.y + box.height <= F64(height)
    not is_on_screen or bars.any(bar => bar.overlaps(box)) or tab.overflows_horizontally(css(part))
  })
}

test "on a phone held sideways, picking a country shows it, its tickets and the whole button" {
  set_time_limit(120s)
  (width, height) = each((568, 320), (667, 375), (740, 360), (844, 390))
  tab = open_night(7)
  tab.resize(width, height)
  tab.click(css("#row-fjorland button"))
  wait(1s)
  expect hidden_parts(tab, width, height) == []
  expect tab.value("Country") == "fjorland" and tab.value("Tickets") == "10"
  tab.click("Buy 10 for ♪192.60 usually ♪213.99")
  expect shown(tab, "#cash") == "♪807.40"
  hear_rounds(tab, 1)
  expect tab.is_visible("1 of 12 juries")
}

// Opens night 7. A touch screen has larger controls.
fn open_on_device(has_touch: Bool) -> BrowserTab {
  tab = open_blank_tab()
  if has_touch { tab.add_touch_screen() }
  tab.visit("/")
  tab.click("Let’s play")
  start_night(tab, 7)
  tab
}

// These are each side of every size at which the layout changes.
const widths = [568, 699, 700, 819, 820, 899, 900, 1179, 1180, 1600]
const heights = [320, 439, 440, 559, 560, 700]

test "on any sideways screen, a purchase or a sale is in view, with the offer or without" {
  set_time_limit(240s)
  tab = open_on_device(each(false, true))

  // This sale gives back a discount, so its terms are the longest.
  (held, mode) = each((0, "Buy"), (20, "Buy"), (20, "Sell"))
  if held > 0 { buy(tab, "Corvenna", held) }
  tab.click(mode)
  for width in widths {
    for height in heights.filter(height => height < width) {
      tab.resize(width, height)
      for picker in ["#row-corvenna button", ".rumor:first-child"] {
        tab.click(css(picker))
        wait(1s)
        expect (width, height, hidden_parts(tab, width, height)) == (width, height, [])
        expect shown(tab, "#deal").starts_with("{mode} {tab.value("Tickets")} for ♪")
      }
    }
  }
}

test "the longest cost, and each amount's button, fit the smallest sideways phone" {
  set_time_limit(120s)
  tab = open_on_device(true)
  tab.resize(568, 320)
  tab.click(css("#row-jorvania button"))
  tab.click("All in")
  expect hidden_parts(tab, 568, 320) == []
  for mode in ["Buy", "Sell"] {
    tab.click(mode)
    expect not tab.overflows_horizontally(css("html, .slip, .presets, .presets button"))
  }
}

test "a hedge's button is in view on the smallest sideways phone too" {
  set_time_limit(120s)
  tab = open_on_device(true)
  tab.resize(568, 320)
  buy(tab, "Fjorland", 20)
  tab.click(css("#row-fjorland button"))
  tab.click("Hedge")
  wait(1s)
  deal = tab.bounding_box(css("#deal"))
  expect deal.y + deal.height <= tab.bounding_box(css(".stage footer")).y
}
