// A second copy of the saved night, in a file. A browser that's killed can lose a minute of what's
// saved in a slot, but it writes a file to disk at once.
//
// A slot in :unsent has such a copy too, but doesn't say when it has looked at it. Until then, a
// fresh night or a move on an older one would take the later save's place.
import browser
import json { Json }
import time
import ./rules/diary { Diary }

const file_key = "douze-points-backup"

// This holds the time when the night's slot was saved, and a crash takes the two back together. It
// isn't part of the night, since a tab with an earlier version of the page would drop it from
// there, and that tab's later save would then look older than the backup.
const time_key = "douze-points-saved-at"

pub data Backup { night: Diary, saved_at: Moment }
pub Backup is Json { is_saved = true }

// A backup that's unavailable may be there all the same.
pub type Fetched = found(Backup) | missing | damaged | unavailable

// The time of the last backup that this tab fetched or made.
var backed_up_at: Moment? = none

pub fn fetch() -> Fetched {
  file = match await Storage.get_file(file_key) {
    :found(stored) => stored
    :missing => return :missing
    :failed(_) => return :unavailable
  }

  bytes = await Files.read_bytes(file) else return :unavailable
  kept = json.try_decode<Backup>(bytes.utf8() else return :damaged) else return :damaged
  @backed_up_at = kept.saved_at
  :found(kept)
}

fn slot_saved_at() -> Moment? { time.parse(try Storage.get(:local, time_key)) }

pub fn Backup.is_later_than_slot(self) -> Bool { @saved_at > (slot_saved_at() else return true) }

pub fn keep(night: Diary, is_in_slot: Bool) {
  claim write called

  // Each save counts as later than the last, even if the clock has been put back.
  var saved_at = Clock.now()
  for earlier in [slot_saved_at(), @backed_up_at] {
    saved_at = max(saved_at, (earlier else continue) + 1ms)
  }

  if is_in_slot { _ = Storage.set(:local, time_key, "{saved_at}") }
  @backed_up_at = saved_at
  write(Backup { night, saved_at })
}

// Makes what's in the night's slot count as older than any backup.
pub fn forget_slot_time() { _ = Storage.set(:local, time_key, none) }

// The browser keeps these writes in order. If one fails, the slot still has the night, or else the
// player has been told that it doesn't.
action write(kept: Backup) {
  overlap if running

  _ = await Storage.set_file(file_key, File([json.encode(kept)], "night.json"))
}
