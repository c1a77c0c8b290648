// The game's few sounds, which are made as they're needed.
import browser
import storage
import ./picture/film { Motion }

live muted = storage.slot("muted", false)
pub live is_muted = @muted.value

// A browser allows sound only after a click or a key press, so this is made for the first one.
var audio: AudioContext? = none

pub fn toggle() { @muted.set(not @is_muted) }

// A tone that slides from one pitch to another as it fades. Its times are in seconds.
data Tone { from: F64, to: F64, length: F64, volume: F64, delay: F64 = 0.0, is_rough: Bool = false }

pub fn accompany(motion: Motion) {
  match motion {
    :flight(_) => sound(Tone { from: 320.0, to: 900.0, length: 0.5, volume: 0.06 })
    :landing => sound(Tone { from: 190.0, to: 60.0, length: 0.16, volume: 0.35 })
    :dip(_) => sound(Tone { from: 75.0, to: 38.0, length: 0.6, volume: 0.07, is_rough: true })
    :fall => sound(Tone { from: 1000.0, to: 380.0, length: 0.45, volume: 0.05 })
    :gathering => {}
  }
}

pub fn finish(is_happy: Bool) {
  notes = if is_happy { [523.0, 659.0, 784.0, 1047.0] } else { [392.0, 349.0, 311.0, 262.0] }
  for beat, pitch in notes {
    sound(Tone { from: pitch, to: pitch, length: 0.5, volume: 0.14, delay: 0.14 * F64(beat) })
  }
}

fn sound(tone: Tone) {
  if @is_muted { return }

  // After a reload, a rival may throw before anyone has touched the page.
  if window.supports("UserActivation") and not navigator.user_activation.has_been_active { return }
  if @audio is none and window.supports("AudioContext") { @audio = AudioContext() }
  context = @audio else return
  start = context.current_time + tone.delay
  voice = OscillatorNode(context, type: if tone.is_rough { :sawtooth } else { :triangle })
  voice.frequency.set_value_at_time(tone.from, start)
  voice.frequency.exponential_ramp_to_value_at_time(tone.to, start + tone.length)
  fader = GainNode(context)
  fader.gain.set_value_at_time(tone.volume, start)
  fader.gain.exponential_ramp_to_value_at_time(0.001, start + tone.length)
  voice.connect(fader)
  fader.connect(context.destination)
  voice.start(start)
  voice.stop(start + tone.length)
}
