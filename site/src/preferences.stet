// What's remembered from one night to the next.
import storage

live rules_read = storage.slot("douze-points-rules-read", false)
live muted = storage.slot("douze-points-muted", false)

pub live has_read_rules = @rules_read.value
pub live is_muted = @muted.value

pub fn note_rules_read() { @rules_read.set(true) }

pub fn toggle_sound() { @muted.set(not @is_muted) }
