// Makes the sounds, all of which are synthesized.
import browser
import random
import storage
import ./soundtrack { Sound }

live setting = storage.slot("sound", true)
pub live is_on = @setting.value

var audio: AudioContext? = none

// The notes all go through this, so that they can be cut short.
var output: GainNode? = none

// The sound may be turned on in the middle of a film.
pub fn toggle() {
  @setting.set(not @is_on)
  wake()
}

// Call this in the handler of a click, a tap or a key, since some browsers allow sound only then.
// One that refuses may never answer, so the next call doesn't wait for this one.
pub action wake() {
  restart if running

  if not @is_on or not window.supports("AudioContext") { return }
  if @audio?.state != :running { cut_short() }
  if @audio?.state is none | some(:closed) {
    @audio = AudioContext() catch _ { return }
  }

  context = @audio else return
  await context.resume() catch _ { return }
}

// This is a task because another tab can turn the sound off too.
task fall_silent {
  run while not @is_on

  cut_short()
}

fn cut_short() {
  if @output.take() is some(node) { node.disconnect() }
}

pub fn play(sound: Sound) {
  claim if not old @is_on { tone never called }

  if not @is_on { return }
  context = @audio else return

  // A sleeping audio would save the sound up, and play it out of turn.
  if context.state != :running { return }
  match sound {
    :squeak => tone(context, from: 1500.0, to: 2300.0, seconds: 0.09, volume: 0.05)
    :whoosh => hiss(context, pitch: 700.0, seconds: 0.22)
    :thump => tone(context, from: 170.0, to: 60.0, seconds: 0.16, volume: 0.5)
    :whistle => for pitch in [2350.0, 2390.0] {
      tone(context, from: pitch, to: pitch, seconds: 0.6, volume: 0.06)
    }
    :buzzer => for pitch in [196.0, 208.0, 392.0, 590.0] {
      tone(context, from: pitch, to: pitch, seconds: 1.2, volume: 0.14)
    }
    :swish => hiss(context, pitch: 4200.0, seconds: 0.45)
    // This is the organ's "Charge!".
    :fanfare => for i, pitch in [392.0, 523.3, 659.3, 784.0, 659.3, 784.0] {
      (seconds, beat) = if i == 5 {
        (0.9, 6.0)
      } else if i == 4 {
        (0.2, 5.0)
      } else {
        (0.3, F64(i))
      }

      tone(context, from: pitch, to: pitch, seconds: seconds, volume: 0.18, delay: beat * 0.12)
    }
  }
}

fn tone(context: AudioContext, from: F64, to: F64, seconds: F64, volume: F64, delay: F64 = 0.0) {
  start = context.current_time + delay
  source = OscillatorNode(context, type: :triangle)
  source.frequency.set_value_at_time(from, start)
  source.frequency.exponential_ramp_to_value_at_time(to, start + seconds)
  source.connect(fade(context, volume, start, seconds))
  source.start(start)
  source.stop(start + seconds)
}

// A cluster of unrelated tones passes for a rush of air.
fn hiss(context: AudioContext, pitch: F64, seconds: F64) {
  var rng = random.new(1)
  for _ in 0..24 {
    from = pitch * (0.6 + rng.float())
    tone(context, from: from, to: pitch * (0.6 + rng.float()), seconds: seconds, volume: 0.012)
  }
}

fn fade(context: AudioContext, volume: F64, start: F64, seconds: F64) -> GainNode {
  node = GainNode(context)
  node.gain.set_value_at_time(volume, start)
  node.gain.exponential_ramp_to_value_at_time(0.001, start + seconds)
  node.connect(output_of(context))
  node
}

fn output_of(context: AudioContext) -> GainNode {
  if @output is some(node) { return node }
  node = GainNode(context)
  node.connect(context.destination)
  @output = node
  node
}
