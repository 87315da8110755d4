// The page's state, and all the ways in which it can change.
import storage
import ./backup { Fetched }
import ./chimes
import ./rules/ballots { awards }
import ./rules/broadcast
import ./rules/diary { Diary }
import ./rules/market { Order }
import ./rules/night { NightNumber }
import ./rules/rumors { Rumor }
import ./rules/scoreboard
import ./rules/shows { Show }

// This is private, so that no view can read a vote before it's announced.
var show = Show(random_number())
pub var is_reviewing = false

// Whether the page has opened its saved night, or begun a fresh one.
pub var is_loaded = false

// Whether this night replaced a save that couldn't be loaded, until the player dismisses the alert.
pub var has_lost_save = false

// How many times this tab has taken up another tab's save.
pub var times_resumed = 0

live saved = storage.slot<Diary?>("douze-points-night", none, on.outside_change: resume())

pub live number = @show.secrets.number
pub live play = @show.play
pub live speaking = @show.speaking
pub live is_offer_open = @show.is_offer_open()
pub live gossip = rumors.rumors_for(@show.secrets)
pub live latest = broadcast.latest(@play, @speaking)
pub live televotes = broadcast.televotes(@play, @speaking)
pub live calls_heard = @play.board.televotes.size / 2
pub live running_order = scoreboard.running_order(@play.board.ballots)

pub fn is_true(rumor: Rumor) -> Bool { rumor.is_true(@show.secrets) }

pub fn random_number() -> NightNumber { 1 + Random.below(99_999) }

pub fn start(number: NightNumber) {
  put_on(Show(number))
  dismiss_lost_save()
  save()
}

// Nothing is shown or saved until both copies of the night have been looked at.
task resume_on_load {
  fetched = await backup.fetch()
  @saved.read_again()
  open_latest(fetched)
  @is_loaded = true
}

fn open_latest(fetched: Fetched) {
  in_slot = saved_show()
  if fetched is :found(kept)
      and (in_slot is none or kept.is_later_than_slot())
      and Show.resumed(kept.night) is some(recovered) {
    put_on(recovered)
    save()
  } else if in_slot is some(earlier) {
    put_on(earlier)
    night = @show.to_diary()
    is_backed_up = fetched is :found(kept) and kept.night == night
    if not is_backed_up and fetched is not :unavailable { backup.keep(night, true) }
  } else {
    open_fresh(fetched)
  }
}

// A fresh night is saved at once, so that a reload doesn't deal new rumors.
fn open_fresh(fetched: Fetched) {
  had_backup = fetched is :found(_) | :damaged
  @has_lost_save = had_backup or @saved.is_unreadable or @saved.found is not none
  if fetched is :unavailable {
    // There may be a backup, which mustn't give way to this night unless it's played.
    backup.forget_slot_time()
    @saved.set(@show.to_diary())
  } else {
    save()
  }
}

pub fn dismiss_lost_save() { @has_lost_save = false }

// A tab isn't told of other tabs' saves while it's frozen, or in the back/forward cache.
task catch_up_on_waking {
  loop {
    await Window.wait_for(["visibilitychange", "pageshow"])
    @saved.read_again()
  }
}

// Takes up any save that this tab has missed. If there was one, the caller drops its move, since
// the player chose that without seeing it.
pub fn was_up_to_date() -> Bool {
  before = copy @times_resumed
  @saved.read_again()
  @times_resumed == before
}

// Takes up the saved night, which another tab has changed.
fn resume() {
  next = saved_show() else return
  if next.secrets.number != @number { dismiss_lost_save() }
  put_on(next)
  @times_resumed += 1
}

fn saved_show() -> Show? { Show.resumed(try @saved.value) }

fn put_on(take next: Show) {
  read_out.stop()
  @is_reviewing = next.play.board.is_final()
  @show = next
}

fn save() {
  claim backup.keep called

  night = @show.to_diary()
  @saved.set(copy night)
  backup.keep(night, not @saved.has_failed)
}

pub fn set_reviewing(is_shown: Bool) { @is_reviewing = is_shown }

// Makes all of the trades, or else none of them and returns false.
pub fn trade(orders: [Order]) -> Bool {
  claim after Show.trade(_, _) returned true { save called }

  if not @show.trade(orders) { return false }
  save()
  true
}

pub fn call_next() {
  claim after Show.call_next(_) returned true { save called }

  if not @show.call_next() { return }
  save()
  read_out()
}

pub fn skip_reading() {
  read_out.stop()
  @show.finish_reading()
}

action read_out() {
  restart if running

  if @speaking is some(:viewers(_)) {
    for _ in 0..2 {
      turn = @televotes.size
      await sleep(pause_before_televote(turn))
      @show.read_next_award()
      chimes.ring(@televotes[turn].points / 10)
    }
  } else {
    for award in awards {
      await sleep(pause_before(award))
      @show.read_next_award()
      chimes.ring(award)
    }
  }

  @show.finish_reading()
}

table pause_before(award: Int) -> Duration {
  1       => 1200ms
  8 or 10 => 900ms
  12      => 2s
  else    => 250ms
}

// The last call's first award decides the night, since it leaves only one other.
table pause_before_televote(turn: Int) -> Duration {
  10   => 6s
  11   => 4s
  else => 2500ms
}
