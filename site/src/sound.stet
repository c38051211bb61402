// The game's sounds: plucked strings, and the rasp of a skid.
import browser
import storage
import ./happening { Happening }

// A browser allows sound only after a key or a touch, so this is made for the first one.
var audio: AudioContext? = none

live is_muted = storage.slot("is-muted", false)
pub live is_on = not @is_muted.value

pub fn toggle() { @is_muted.set(@is_on) }

pub action wake() {
  restart if running

  if @audio is none and window.supports("AudioContext") { @audio = AudioContext() }
  if @audio is some(context) and context.state != :running {
    await context.resume() catch _ {}
  }
}

pub fn play(happening: Happening) {
  context = @audio else return
  if not @is_on or context.state != :running { return }
  match happening {
    :jumped => pluck(context, [0], volume: 0.05, ring: 0.18)
    :landed | :too_slow_to_skid => rasp(context, pitch: 500.0, seconds: 0.09)
    :skidded => rasp(context, pitch: 3400.0, seconds: 0.6)
    :gathered(layer) => pluck(context, [7, 12, 19].map(note => note + [0, 3, 7][layer.depth]))
    :won => pluck(context, [0, 7, 12, 14, 16, 19, 24, 28, 31], ring: 1.8)
  }
}

// Plays notes one after another. They're counted in semitones above the D by middle C.
fn pluck(context: AudioContext, notes: [Int], volume: F64 = 0.13, ring: F64 = 0.9) {
  for i, note in notes {
    start = context.current_time + 0.09 * F64(i)
    string = OscillatorNode(context, frequency: 293.66 * (F64(note) / 12.0).exp2(), type: :triangle)
    string.connect(fade_out(context, start, volume, ring))
    string.start(start)
    string.stop(start + ring)
  }
}

// Noise whose pitch drops as it fades.
fn rasp(context: AudioContext, pitch: F64, seconds: F64) {
  start = context.current_time
  filter = BiquadFilterNode(context, type: :bandpass, q: 1.2)
  filter.frequency.set_value_at_time(pitch, start)
  filter.frequency.exponential_ramp_to_value_at_time(pitch / 3.0, start + seconds)
  filter.connect(fade_out(context, start, 0.35, 1.6 * seconds))
  source = AudioBufferSourceNode(context, buffer: noise(context, 1.6 * seconds))
  source.connect(filter)
  source.start(start)
}

fn noise(context: AudioContext, seconds: F64) -> AudioBuffer {
  length = (context.sample_rate * seconds).to_int_clamped(1, 1_000_000)
  var seed: u32 = 1
  samples = List.filled_by(length, _ => {
    seed = seed *% 1664525 +% 1013904223
    F32(F64(seed) / F64(u32.max_value()) * 2.0 - 1.0)
  })

  buffer = AudioBuffer(length: length, sample_rate: context.sample_rate)
  buffer.copy_to_channel(Float32Array(samples), 0)
  buffer
}

fn fade_out(context: AudioContext, start: F64, volume: F64, seconds: F64) -> GainNode {
  fader = GainNode(context)
  fader.gain.set_value_at_time(volume, start)
  fader.gain.exponential_ramp_to_value_at_time(0.001, start + seconds)
  fader.connect(context.destination)
  fader
}
