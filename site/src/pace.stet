// How long the reading pauses before each award.

pub table before_jury_award(award: Int) -> Duration {
  1       => 1200ms
  8 or 10 => 900ms
  12      => 2s
  else    => 250ms
}

// The last call's first award decides the night, since it leaves only one other.
pub table before_viewer_award(turn: Int) -> Duration {
  10   => 6s
  11   => 4s
  else => 2500ms
}
