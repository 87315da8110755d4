// The page's state, and all the ways in which it can change.
import storage
import ./chimes
import ./rules/ballots { awards }
import ./rules/broadcast { Reading }
import ./rules/diary { Diary }
import ./rules/game { Game }
import ./rules/market { Order }
import ./rules/night { Night, NightNumber }
import ./rules/rumors

pub var tonight = Night(random_number())
pub var play = Game(@tonight.opening)
pub var speaking: Reading? = none
pub var is_reviewing = false

live saved = storage.slot<Diary?>("douze-points-night", none, on.outside_change: resume())

pub live gossip = rumors.rumors_for(@tonight)
pub live latest = broadcast.latest(@play, @speaking)

pub fn random_number() -> NightNumber { 1 + Random.below(99_999) }

pub fn start(number: NightNumber) {
  show(number, Game(Night(number).opening))
  save()
}

// A first night is saved at once, so that a reload doesn't deal new rumors.
task resume_on_load {
  if @saved.value is none { save() } else { resume() }
}

// Takes up the saved night, which another tab may have just changed.
fn resume() {
  diary = @saved.value else return
  show(diary.number, diary.replay() else return)
}

fn show(number: NightNumber, take played: Game) {
  read_out.stop()
  @speaking = none
  @tonight = Night(number)
  @is_reviewing = played.board.is_final()
  @play = played
}

fn save() {
  @saved.set(Diary(@tonight.number, @play, @speaking is not none))
}

pub fn set_reviewing(is_shown: Bool) { @is_reviewing = is_shown }

// Makes all of the trades, or else none of them and returns false.
pub fn trade(orders: [Order]) -> Bool {
  if @speaking is not none { return false }
  @play = @play.after(orders) else return false
  save()
  true
}

pub fn call_jury() {
  if @speaking is not none { return }
  ballot = @tonight.ballots.get(@play.board.ballots.size) else return
  @speaking = Reading { ballot, count: 0 }
  save()
  read_out()
}

pub fn skip_reading() {
  read_out.stop()
  finish_reading()
}

action read_out() {
  restart if running

  for award in awards {
    await sleep(pause_before(award))
    if edit @speaking is some(reading) { reading.count += 1 }
    chimes.ring(award)
  }

  finish_reading()
}

table pause_before(award: Int) -> Duration {
  1       => 1200ms
  8 or 10 => 900ms
  12      => 2s
  else    => 250ms
}

fn finish_reading() {
  reading = @speaking.take() else return
  @play.hear(reading.ballot)
}
