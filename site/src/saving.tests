import test_tabs { css, open_tab, role, wait }
import ./playing {
  buy, figures, hear_rounds, open_night, open_on_save, open_second_edition, save_key, save_of,
  shown, start_night, traded,
}
import ./rules/countries { Country }
import ./rules/lineup { Edition }

with test_tabs

const lost_save = "Your saved night couldn’t be loaded, so a new one has begun."

test "a reload brings back the night as it was" {
  tab = open_night(7)
  buy(tab, "Fjorland", 20)
  hear_rounds(tab, 2)
  buy(tab, "Elsinia", 5)
  before = shown(tab, figures)
  tab.reload()
  expect shown(tab, figures) == before
}

test "a sale and a hedge each survive a reload, and so do the lines of prices" {
  set_time_limit(120s)
  tab = open_second_edition(7)
  buy(tab, "Fjorland", 20)
  hear_rounds(tab, 2)
  tab.click("Sell")
  tab.click("Half")
  tab.click(css("#deal"))
  tab.reload()
  expect shown(tab, "#cash, .held") == "♪1,408.68 | 10 tickets"

  hear_rounds(tab, 1)
  tab.click("Hedge")
  tab.click(css("#deal"))
  before = shown(tab, figures)
  line = tab.attribute(css("#row-fjorland polyline"), "points")
  tab.reload()
  expect shown(tab, figures) == before and tab.count(css(".held")) == 12
  expect tab.attribute(css("#row-fjorland polyline"), "points") == line
}

test "a reload doesn't take back a jury that has begun to speak" {
  set_time_limit(120s)
  tab = open_night(7)
  tab.click(css("#call"))
  wait(4s)
  tab.reload()
  expect tab.is_visible("1 of 12 juries") and shown(tab, "#row-fjorland .points") == "12"
}

test "two tabs share one purse, and hear each jury once" {
  set_time_limit(120s)
  first = open_second_edition(7)
  second = open_tab("/")
  buy(first, "Fjorland", 20)
  buy(second, "Elsinia", 5)
  first.click(css("#call"))
  wait(2s)
  second.click(css("#call"))
  wait(20s)
  expect shown(first, "#cash, .progress") == "♪615.36 | 2 of 12 juries"
  expect shown(first, figures) == shown(second, figures)
}

test "a second tab can't bet at the old prices while the first hears a jury" {
  set_time_limit(120s)
  first = open_second_edition(7)
  second = open_tab("/")
  first.click(css("#call"))
  wait(1s)
  expect shown(first, "#row-fjorland .price") == "♪16.30"
  expect shown(second, "#row-fjorland .price") == "♪46.15"

  // At 467 chances in 1,012, one ticket is worth 46.27, and its fee is 0.93.
  buy(second, "Fjorland", 1)
  wait(20s)
  expect shown(first, "#cash, .progress") == "♪952.80 | 1 of 12 juries"
}

test "a tab that slept through two juries can't bet at the old prices, or erase a bet" {
  tab = open_night(7)
  tab.type("Country", "Fjorland")
  later = save_of(7, :first, rounds: 2, trades: [traded(:elsinia, 5)])
  tab.store(:local, save_key, later, is_heard: false)
  tab.click(css("#deal"))
  expect shown(tab, "#cash, .progress") == "♪976.77 | 2 of 12 juries"
  expect tab.stored(:local, save_key) == later and tab.is_disabled(css("#deal"))
}

test "no move in a tab that slept overwrites what was saved meanwhile" {
  set_time_limit(120s)
  tab = open_night(7)
  buy(tab, "Fjorland", 20)
  bet = traded(:fjorland, 20)
  later = each(
    save_of(7, :first, trades: [bet, bet]),
    save_of(7, :first, rounds: 1, trades: [bet]),
    save_of(8, :first, trades: [bet]),
  )
  (rounds, opener, move) = each(
    (0, "Sell", css("#deal")),
    (0, "Hedge", css("#deal")),
    (0, "Buy", css("#call")),
    (0, "New night", Text("Start")),
    (18, "See how you did", Text("Play another night")),
  )
  hear_rounds(tab, rounds)
  tab.click(opener)
  tab.store(:local, save_key, later, is_heard: false)
  tab.click(move)
  expect tab.stored(:local, save_key) == later
  expect shown(tab, figures) == shown(open_tab("/"), figures)
}

test "with no room to save, the night goes on and the player is told" {
  tab = open_night(7)
  tab.set_storage_full(true)
  buy(tab, "Fjorland", 20)
  hear_rounds(tab, 2)
  tab.hide()
  tab.show()
  expect shown(tab, ".held, .progress") == "2 of 12 juries | 20 tickets"
  expect tab.has_text(role(:alert), "couldn't be saved")
  tab.set_storage_full(false)
  hear_rounds(tab, 1)
  tab.reload()
  expect shown(tab, ".held, .progress") == "3 of 12 juries | 20 tickets"
}

test "a tab catches up as soon as it's looked at" {
  tab = open_night(7)
  tab.hide()
  tab.store(:local, save_key, save_of(7, :first, rounds: 2), is_heard: false)
  tab.show()
  expect tab.is_visible("2 of 12 juries")
}

test "looking away and back doesn't cut a jury short" {
  tab = open_night(7)
  tab.click(css("#call"))
  tab.hide()
  tab.show()
  expect tab.is_visible("Elsinia is voting…")
}

test "a slip that was filled in at the old prices is cleared when another tab calls a jury" {
  first = open_night(7)
  second = open_tab("/")
  first.type("Country", "Fjorland")
  expect first.is_enabled(css("#deal"))
  hear_rounds(second, 1)
  expect first.is_disabled(css("#deal"))
}

test "a night from the first edition is played to its end at that edition's prices" {
  set_time_limit(120s)
  tab = open_night(7)

  // Today these tickets would cost far more than the stake.
  old_save =
    `{"number":54,"juries_called":11,"trades":[{"juries":11,"country":"drumlia","change":400}]}`
  tab.store(:local, save_key, old_save)
  tab.reload()
  expect shown(tab, "#cash, .held") == "♪468.47 | 400 tickets"
  hear_rounds(tab, 1)
  tab.reload()
  expect shown(tab, ".holding dd").ends_with("That was 400 tickets on Drumlia, for ♪531.53.")
}

test "a night saved before the televote finishes without one, and a fresh night has one" {
  set_time_limit(120s)
  tab = open_on_save(
    `{"number":7,"juries_called":7,"trades":[{"juries":0,"country":"fjorland","change":48}],`
      + `"edition":"second"}`
  )
  expect shown(tab, "#cash, #row-fjorland .price, #row-jorvania .price") == "♪23.69 | ♪95.02 | out"
  expect tab.count(css(".rumor")) == 4
  tab.click("Rules")
  expect tab.has_text(css("dialog"), "This night began before the televote")
  tab.click("Let’s play")
  hear_rounds(tab, 5)
  expect tab.count(css(".rumor")) == 4 and tab.count(css("#call, .prospects")) == 0
  tab.click("See how you did")
  expect tab.is_visible("Fjorland wins with 103 points")
  expect shown(tab, ".trading .figure") == "+♪3,823.69"
  expect tab.count(css(".rumor")) == 4 and tab.count(css(".sources, .call")) == 0

  // Fjorland now has 204 chances in 1,012, so 20 tickets are worth 436.63. Their fee is 8.74, and
  // the welcome offer takes off 44.53.
  start_night(tab, 7)
  buy(tab, "Fjorland", 20)
  expect shown(tab, "#cash") == "♪599.16"
  hear_rounds(tab, 12)
  expect tab.count(css("q")) == 5 and tab.is_enabled("Start the televote")
  tab.click("Rules")
  expect tab.has_text(css("dialog"), "Read the televote.")
  expect not tab.has_text(css("dialog"), "This night began before the televote")
}

test "a saved hedge comes back with the trades that it made, though there's a better one" {
  set_time_limit(120s)
  tab = open_night(7)
  trades = [traded(:fjorland, 48), traded(:fjorland, -48, rounds: 7)]
  tab.store(:local, save_key, save_of(7, :second, rounds: 7, trades: trades), is_heard: false)
  tab.reload()
  expect shown(tab, ".purse dd, .held") == "♪4,431.32 | +♪3,431.32 | +♪3,431.32"
}

test "a save that's damaged or breaks the rules gives a fresh night, and says so once" {
  set_time_limit(120s)
  tab = open_on_save(
    each(
      "nonsense",
      `{"number":7,"juries_called":13,"trades":[]}`,
      `{"number":7,"juries_called":13,"trades":[],"edition":"second"}`,
      `{"number":7,"juries_called":19,"trades":[],"edition":"third"}`,
      `{"number":7,"juries_called":18,"trades":[{"juries":18,"country":"elsinia","change":1}],`
        + `"edition":"third"}`,
      `{"number":7,"juries_called":72057594037927936,"trades":[]}`,
      `{"number":7,"juries_called":1,"trades":[{"juries":0,"country":"istrel","change":-5}]}`,
      `{"number":7,"juries_called":1,"trades":[{"juries":2,"country":"istrel","change":5}]}`,
    )
  )
  expect shown(tab, "#cash, .progress") == "♪1,000.00 | 0 of 12 juries"
  expect tab.has_text(role(:alert), lost_save)
  fresh = shown(tab, "h1, .rumor")
  tab.reload()
  expect shown(tab, "h1, .rumor") == fresh and not tab.is_visible(lost_save)
}

type Damage = cut_short | deleted | nine

test "however a save is damaged, the player is told just when it's replaced" (
  damage: Damage,
  place: u8,
) {
  set_time_limit(120s)
  whole = `{"number":7,"juries_called":1,"trades":[{"juries":0,"country":"fjorland","change":20}]}`
  at = Int(place) % whole.size
  damaged = match damage {
    :cut_short => Text(whole[..at])
    :deleted => "{whole[..at]}{whole[at + 1..]}"
    :nine => "{whole[..at]}9{whole[at + 1..]}"
  }

  tab = open_on_save(damaged)
  expect tab.is_visible(lost_save) == (tab.stored(:local, save_key) != damaged)
}

test "a save with nothing in it is lost too" {
  set_time_limit(120s)
  tab = open_on_save(each("", "null", `{}`))
  expect tab.is_visible(lost_save)
}

test "the alert lasts through play, until it's dismissed or another night starts" {
  set_time_limit(120s)
  tab = open_on_save("nonsense")
  other = open_tab("/")
  buy(tab, "Fjorland", 2)
  hear_rounds(tab, 1)
  hear_rounds(other, 1)
  wait(10m)
  expect shown(tab, ".held, .progress") == "2 of 12 juries | 2 tickets"
  expect tab.is_visible(lost_save)
  each(tab.click("Dismiss"), start_night(tab, 8), start_night(other, 8))
  expect not tab.is_visible(lost_save)
}

test "a first visit has no alert" {
  tab = open_tab("/")
  tab.click("Let’s play")
  expect tab.count(role(:alert)) == 0
}

test "after a reload the slip names the largest holding, or else the leader" {
  set_time_limit(120s)
  (tickets, expected) = each((5, "drumlia"), (0, "kestria"))
  tab = open_night(4242)
  if tickets > 0 { buy(tab, "Drumlia", tickets) }
  hear_rounds(tab, 7)
  tab.reload()
  expect tab.value("Country") == expected and tab.value("Tickets") == ""
}

test "the slip names the largest holding in the race, and of equals the highest placed" {
  set_time_limit(240s)

  // On night 4242, Corvenna is the first to go out.
  bets = each([Country.corvenna, :corvenna, :jorvania], [Country.aldmark, :drumlia, :jorvania])
  trades = bets.map(country => traded(country, 1))
  (edition, rounds) = each((Edition.second, 12), (Edition.third, 18))
  tab = open_on_save(save_of(4242, edition, rounds: each(0..rounds), trades: trades))
  in_the_race = Country.all.filter(country => shown(tab, "#row-{country.name} .price") != "out")
  expected = in_the_race.min_by(country => {
    place = shown(tab, "#row-{country.name} .place").to_int() else panic("a place is a number")
    (-bets.count(bet => bet == country), place)
  })

  expect tab.value("Country") == expected?.name and tab.value("Tickets") == ""
}

test "a jury, or another tab's move, leaves the country on the slip" {
  tab = open_on_save(save_of(4242, :first, rounds: 6))
  tab.type("Country", "Istrel")
  hear_rounds(tab, 1)
  buy(open_tab("/"), "Drumlia", 5)
  expect shown(tab, ".held") == "5 tickets" and tab.value("Country") == "istrel"
}

test "a reload before the first move keeps the same rumors" {
  tab = open_tab("/")
  tab.click("Let’s play")
  before = shown(tab, "h1, .rumor")
  tab.reload()
  expect shown(tab, "h1, .rumor") == before
}
