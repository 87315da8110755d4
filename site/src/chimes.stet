// The notes that go with a jury's points. They climb a scale, and the twelve gets a chord. An
// award from the viewers gets the notes of a tenth of its points.
import browser
import ./preferences

// A browser allows sound only after a click, so this is made for the first note.
var audio: AudioContext? = none

// These are semitones above middle C.
table pitches(award: Int) -> List<Int> {
  0    => [-5]
  1    => [0]
  2    => [2]
  3    => [4]
  4    => [5]
  5    => [7]
  6    => [9]
  7    => [11]
  8    => [5, 12]
  9    => [7, 14]
  10   => [7, 11, 14]
  else => [0, 12, 16, 19, 24]
}

pub fn ring(award: Int) {
  if preferences.is_muted { return }
  if @audio is none and window.supports("AudioContext") { @audio = AudioContext() }
  context = @audio else return
  for index, pitch in pitches(award) {
    strike(context, pitch, context.current_time + 0.06 * F64(index), 0.2 + 0.12 * F64(award))
  }
}

fn strike(context: AudioContext, pitch: Int, at: F64, seconds: F64) {
  tone = OscillatorNode(context, frequency: 261.63 * (F64(pitch) / 12.0).exp2(), type: :triangle)
  volume = GainNode(context)
  volume.gain.set_value_at_time(0.09, at)
  volume.gain.exponential_ramp_to_value_at_time(0.001, at + seconds)
  tone.connect(volume)
  volume.connect(context.destination)
  tone.start(at)
  tone.stop(at + seconds)
}
