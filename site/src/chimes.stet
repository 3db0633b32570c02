// Small bells, on a scale in which any notes sound well together.
import browser
import storage

const lowest_hertz = 392.0
const pentatonic_semitones = [0, 2, 4, 7, 9]
const highest_note = 11

live setting = storage.slot("fairy-ring-sound", true, shows_notice: false)
pub live is_on = @setting.value

// A browser allows sound only after a press, so this is made for the first note.
var audio: AudioContext? = none

pub fn toggle() { @setting.set(not @is_on) }

// Each mushroom that a stroke touches rings a note higher, and from the top they come down again.
pub fn ring_for_mushroom(touched_before: Int) {
  ring(highest_note - (touched_before % (2 * highest_note) - highest_note).abs())
}

// A better score gets a longer flourish.
pub fn ring_for_score(score: Int) {
  for step in 0..=score / 18 { ring(2 * step, delay: 0.25 + 0.11 * F64(step)) }
}

fn ring(note: Int, delay: F64 = 0.0) {
  if not @is_on { return }

  // A finger's first stroke comes before the browser allows sound. Notes that were played then
  // would wait, and all ring at once.
  if window.supports("UserActivation") and not window.navigator.user_activation.has_been_active {
    return
  }

  if @audio is none and window.supports("AudioContext") { @audio = AudioContext() }
  context = @audio else return

  semitones = 12 * (note / 5) + pentatonic_semitones[note % 5]
  start = context.current_time + delay
  tone = OscillatorNode(context, frequency: lowest_hertz * (F64(semitones) / 12.0).exp2())
  volume = GainNode(context, gain: 0.0)
  volume.gain.set_value_at_time(0.0, start)
  volume.gain.linear_ramp_to_value_at_time(0.06, start + 0.008)
  volume.gain.exponential_ramp_to_value_at_time(0.0005, start + 1.1)
  tone.connect(volume)
  volume.connect(context.destination)
  tone.start(start)
  tone.stop(start + 1.1)
}
