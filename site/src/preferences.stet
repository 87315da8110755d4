// What's remembered from one night to the next.
import storage

live rules_read = storage.slot("douze-points-rules-read", false)

pub live has_read_rules = @rules_read.value

pub fn note_rules_read() { @rules_read.set(true) }
