// A soft pop for each beat of a wave, which climbs a pentatonic scale as the wave goes on.
import browser
import storage

const lowest_pitch = 262.0
const scale = [0, 2, 4, 7, 9]

pub live is_muted = storage.slot("tube-worms-muted", false)

// A browser allows sound only after a click or a key press, so this is made for the first pop.
var audio: AudioContext? = none

pub fn toggle() { @is_muted.set(not @is_muted.value) }

pub fn pop(beat: Int) {
  if @is_muted.value or not window.supports("AudioContext") { return }
  if @audio is none { @audio = AudioContext() }
  context = @audio else return
  now = context.current_time
  semitones = 12 * (beat / scale.size) + scale[beat % scale.size]
  pitch = lowest_pitch * (2.0).pow(F64(semitones) / 12.0)

  // Sliding up to its pitch makes a plain tone sound like a bubble.
  tone = OscillatorNode(context, type: :sine)
  tone.frequency.set_value_at_time(pitch * 0.6, now)
  tone.frequency.exponential_ramp_to_value_at_time(pitch, now + 0.05)
  volume = GainNode(context)
  volume.gain.set_value_at_time(0.001, now)
  volume.gain.exponential_ramp_to_value_at_time(0.16, now + 0.015)
  volume.gain.exponential_ramp_to_value_at_time(0.001, now + 0.5)
  tone.connect(volume)
  volume.connect(context.destination)
  tone.start(now)
  tone.stop(now + 0.5)
}
