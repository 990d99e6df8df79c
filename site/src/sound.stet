// The game's sounds, which are all made from tones and noise.
import browser
import random
import storage
import ./drawing/rockfall { drop_time }
import ./rules/game { Outcome }
import ./scene { Scene }

live muted = storage.slot("skylights-muted", false)
pub live is_on = not @muted.value

// A browser allows sound only after a click or a key press, so this is made for the first one.
var audio: AudioContext? = none

// Sounds are queued ahead of time, so while it's muted there mustn't be anything to play them.
tested claim @is_on or @audio is none

pub fn toggle() { @muted.set(@is_on) }

// This is a task since another tab can mute this one.
task fall_silent {
  run while not @is_on

  if @audio.take() is some(context) { await context.close() }
}

pub fn play_scene(scene: Scene) {
  context = speakers() else return
  if not scene.change.snapped.is_empty() { crash(context, 0.0, 2600.0, 0.3, 0.3) }
  if not scene.change.fallen.is_empty() {
    crash(context, drop_time, 420.0, min(0.5 + 0.04 * F64(scene.change.fallen.size), 1.0), 1.6)
  }
}

pub fn play_ending(outcome: Outcome) {
  context = speakers() else return
  (pitches, gap, length) = match outcome {
    :playing => return
    :won => ([392.0, 493.9, 587.3, 784.0, 987.8], 0.11, 1.6)
    :bats_woken => ([3100.0, 3700.0, 2900.0, 3900.0, 3300.0], 0.07, 0.07)
    :out_of_strikes => ([293.7, 261.6, 233.1, 220.0, 196.0], 0.09, 0.4)
  }

  for i, pitch in pitches {
    tone = OscillatorNode(context, frequency: pitch, type: :triangle)
    start = context.current_time + F64(i) * gap
    tone.connect(fader(context, start, 0.09, length))
    tone.start(start)
    tone.stop(start + length)
  }
}

fn speakers() -> AudioContext? {
  tested claim @is_on or result is none

  if not @is_on { return none }
  if @audio is none and window.supports("AudioContext") { @audio = AudioContext() }
  @audio
}

// Noise with its top cut off, which is a crack if the cutoff is high and a rumble if it's low.
fn crash(context: AudioContext, delay: F64, cutoff: F64, volume: F64, length: F64) {
  var rng = random.new(Random.below(1000))
  samples =
    List.filled_by((8000.0 * length).to_int_clamped(1, 80_000), _ => F32(2.0 * rng.float() - 1.0))
  buffer = AudioBuffer(length: samples.size, sample_rate: 8000)
  buffer.copy_to_channel(Float32Array(samples), 0)
  source = AudioBufferSourceNode(context, buffer: buffer)
  filter = BiquadFilterNode(context, type: :lowpass, frequency: cutoff)
  start = context.current_time + delay
  source.connect(filter)
  filter.connect(fader(context, start, volume, length))
  source.start(start)
}

fn fader(context: AudioContext, start: F64, volume: F64, length: F64) -> GainNode {
  node = GainNode(context)
  node.gain.set_value_at_time(volume, start)
  node.gain.exponential_ramp_to_value_at_time(0.001, start + length)
  node.connect(context.destination)
  node
}
