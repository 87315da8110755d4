// The page's state, and all the ways in which it can change.
import ./rules/ballots { awards }
import ./rules/broadcast { Reading }
import ./rules/game { Game }
import ./rules/market { Order }
import ./rules/night { Night, NightNumber }
import ./rules/rumors

pub var tonight = Night(random_number())
pub var play = Game(@tonight.opening)
pub var speaking: Reading? = none
pub var is_reviewing = false

pub live gossip = rumors.rumors_for(@tonight)
pub live latest = broadcast.latest(@play, @speaking)

pub fn random_number() -> NightNumber { 1 + Random.below(99_999) }

pub fn start(number: NightNumber) {
  read_out.stop()
  @speaking = none
  @is_reviewing = false
  @tonight = Night(number)
  @play = Game(@tonight.opening)
}

pub fn set_reviewing(is_shown: Bool) { @is_reviewing = is_shown }

// Makes all of the trades, or else none of them and returns false.
pub fn trade(orders: [Order]) -> Bool {
  if @speaking is not none { return false }
  @play = @play.after(orders) else return false
  true
}

pub fn call_jury() {
  if @speaking is not none { return }
  ballot = @tonight.ballots.get(@play.board.ballots.size) else return
  @speaking = Reading { ballot, count: 0 }
  read_out()
}

pub fn skip_reading() {
  read_out.stop()
  finish_reading()
}

action read_out() {
  restart if running

  for award in awards {
    await sleep(pause_before(award))
    if edit @speaking is some(reading) { reading.count += 1 }
  }

  finish_reading()
}

table pause_before(award: Int) -> Duration {
  1       => 1200ms
  8 or 10 => 900ms
  12      => 2s
  else    => 250ms
}

fn finish_reading() {
  reading = @speaking.take() else return
  @play.hear(reading.ballot)
}
