// The page's state, and all the ways in which it can change.
import ./chimes
import ./copies
import ./pace
import ./rules/ballots { awards }
import ./rules/broadcast
import ./rules/market { Order }
import ./rules/night { NightNumber }
import ./rules/rumors { Rumor }
import ./rules/scoreboard
import ./rules/shows { Show }

// This is private, so that no view can read a vote before it's announced.
var show = Show(random_number())
pub var is_reviewing = false

// Whether the page has opened its saved night, or begun a fresh one.
pub var is_loaded = false

// Whether this night replaced a save that couldn't be loaded, until the player dismisses the alert.
pub var has_lost_save = false

// How many times this tab has taken up another tab's save.
pub var times_resumed = 0

pub live number = @show.secrets.number
pub live play = @show.play
pub live speaking = @show.speaking
pub live is_offer_open = @show.is_offer_open()
pub live gossip = rumors.rumors_for(@show.secrets)
pub live latest = broadcast.latest(@play, @speaking)
pub live televotes = broadcast.televotes(@play, @speaking)
pub live calls_heard = @play.board.televotes.size / 2
pub live running_order = scoreboard.running_order(@play.board.ballots)

pub fn is_true(rumor: Rumor) -> Bool { rumor.is_true(@show.secrets) }

pub fn random_number() -> NightNumber { 1 + Random.below(99_999) }

pub fn start(number: NightNumber) {
  put_on(Show(number))
  dismiss_lost_save()
  copies.save(@show)
}

// Nothing is shown or saved until both copies of the night have been looked at.
task open_on_load {
  opened = await copies.open(@show)
  put_on(opened.show)
  @has_lost_save = opened.has_lost_save
  @is_loaded = true
}

pub fn dismiss_lost_save() { @has_lost_save = false }

task follow_other_tabs {
  run while @is_loaded and copies.has_missed_a_save

  _ = was_up_to_date()
}

// Takes up any save that this tab has missed. If there was one, the caller drops its move, since
// the player chose that without seeing it.
pub fn was_up_to_date() -> Bool {
  next = copies.take_missed() else return true
  if next.secrets.number != @number { dismiss_lost_save() }
  put_on(next)
  @times_resumed += 1
  false
}

fn put_on(take next: Show) {
  read_out.stop()
  @is_reviewing = next.play.board.is_final()
  @show = next
}

pub fn set_reviewing(is_shown: Bool) { @is_reviewing = is_shown }

// Makes all of the trades, or else none of them and returns false.
pub fn trade(orders: [Order]) -> Bool {
  claim after Show.trade(_, _) returned true { copies.save called }

  if not @show.trade(orders) { return false }
  copies.save(@show)
  true
}

pub fn call_next() {
  claim after Show.call_next(_) returned true { copies.save called }

  if not @show.call_next() { return }
  copies.save(@show)
  read_out()
}

pub fn skip_reading() {
  read_out.stop()
  @show.finish_reading()
}

action read_out() {
  restart if running

  if @speaking is some(:viewers(_)) {
    for _ in 0..2 {
      turn = @televotes.size
      await sleep(pace.before_viewer_award(turn))
      @show.read_next_award()
      chimes.ring(@televotes[turn].points / 10)
    }
  } else {
    for award in awards {
      await sleep(pace.before_jury_award(award))
      @show.read_next_award()
      chimes.ring(award)
    }
  }

  @show.finish_reading()
}
