// Reads and writes the night's backup. It's a file, which the browser writes to disk at once.
// copies.stet decides when it's written, and when it's opened.
//
// A slot in :unsent has such a copy too, but doesn't say when it has looked at it. Until then, a
// fresh night or a move on an older one would take the later save's place.
import browser
import json { Json }
import ./rules/diary { Diary }

const file_key = "douze-points-backup"

pub data Backup { night: Diary, saved_at: Moment }
pub Backup is Json { is_saved = true }

// A backup that's unavailable may be there all the same.
pub type Fetched = found(Backup) | missing | damaged | unavailable

pub fn fetch() -> Fetched {
  file = match await Storage.get_file(file_key) {
    :found(stored) => stored
    :missing => return :missing
    :failed(_) => return :unavailable
  }

  bytes = await Files.read_bytes(file) else return :unavailable
  :found(json.try_decode<Backup>(bytes.utf8() else return :damaged) else return :damaged)
}

// The browser keeps these writes in order. If one fails, the slot still has the night, or else the
// player has been told that it doesn't.
pub action write(kept: Backup) {
  overlap if running

  _ = await Storage.set_file(file_key, File([json.encode(kept)], "night.json"))
}
