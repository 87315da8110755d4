// Keeps the night in the browser, and decides which copy of it wins.
//
// There are two copies, each with a date. The slot is shared by all tabs, but a crash can take back
// a minute of its writes. The backup outlasts a crash. A copy is sound if it can be read, and its
// moves follow the rules.
import storage
import time
import ./backup { Backup }
import ./rules/diary { Diary }
import ./rules/shows { Show }

// `has_lost_save` is whether a fresh night has replaced one that couldn't be loaded.
pub data Opened { show: Show, has_lost_save: Bool = false }

live slot = storage.slot<Diary?>("douze-points-night", none, on.outside_change: note_missed())

// A sound night that another tab has saved, until this tab takes it up.
var missed: Show? = none
pub live has_missed_a_save = @missed is not none

// The date of the last backup that this tab fetched or made.
var backup_date: Moment? = none

// Opens the later of the sound copies, or else `fresh`, and brings the other copy up to date. A
// backup that's unavailable may hold a later night, so only a move may write over it.
pub fn open(fresh: Show) -> Opened {
  fetched = await backup.fetch()
  if fetched is :found(kept) { @backup_date = kept.saved_at }
  @slot.read_again()
  @missed = none  // Whatever other tabs have saved so far is in the slot.
  in_slot = slot_show()

  // The backup wins, and is saved again as both copies.
  if fetched is :found(kept)
      and (in_slot is none or is_later_than_slot(kept))
      and Show.resumed(kept.night) is some(show) {
    save(show)
    return Opened { show }
  }

  // The slot wins, and stays as it is. A backup that doesn't match it is replaced.
  if in_slot is some(show) {
    night = show.to_diary()
    is_backed_up = fetched is :found(kept) and kept.night == night
    if not is_backed_up and fetched is not :unavailable {
      date = next_date()
      set_slot_date(date)
      back_up(night, date)
    }

    return Opened { show }
  }

  // Neither is sound. The fresh night is saved at once, so that a reload doesn't deal new rumors.
  has_lost_save = fetched is :found(_) | :damaged or @slot.is_unreadable or @slot.found is not none
  if fetched is :unavailable {
    set_slot_date(none)
    @slot.set(fresh.to_diary())
  } else {
    save(fresh)
  }

  Opened { show: fresh, has_lost_save }
}

// Writes both copies. A slot that couldn't be written keeps its old date, so the backup wins.
pub fn save(show: Show) {
  claim backup.write called

  night = show.to_diary()
  @slot.set(copy night)
  date = next_date()
  if not @slot.has_failed { set_slot_date(date) }
  back_up(night, date)
}

// Looks at the slot afresh, and hands over the night that this tab has missed, if there is one.
pub fn take_missed() -> Show? {
  @slot.read_again()
  @missed.take()
}

fn note_missed() { @missed = slot_show() else return }

// A tab isn't told of other tabs' saves while it's frozen, or in the back/forward cache.
task catch_up_on_waking {
  loop {
    await Window.wait_for(["visibilitychange", "pageshow"])
    @slot.read_again()
  }
}

fn slot_show() -> Show? { Show.resumed(try @slot.value) }

fn back_up(night: Diary, date: Moment) {
  @backup_date = date
  backup.write(Backup { night, saved_at: date })
}

// Each save counts as later than the last, even if the clock has been put back.
fn next_date() -> Moment {
  var date = Clock.now()
  for earlier in [slot_date(), @backup_date] { date = max(date, (earlier else continue) + 1ms) }
  date
}

// The slot's date lies beside it, and a crash takes the two back together. It isn't part of the
// night, since a tab with an earlier version of the page would drop it from there, and that tab's
// later save would then look older than the backup.
const date_key = "douze-points-saved-at"

fn slot_date() -> Moment? { time.parse(try Storage.get(:local, date_key)) }

fn set_slot_date(date: Moment?) {
  text = date.map(known => "{known}")
  _ = Storage.set(:local, date_key, text)
}

// A slot with no date counts as earlier than any backup.
fn is_later_than_slot(kept: Backup) -> Bool { kept.saved_at > (slot_date() else return true) }
