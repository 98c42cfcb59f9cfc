// Makes the sounds, all of which are synthesized.
import browser
import random
import storage
import ./soundtrack { Sound }

live setting = storage.slot("sound", true)
pub live is_on = @setting.value

// A browser allows sound only after a click or a key press, so this is made for the first sound.
var audio: AudioContext? = none

pub fn toggle() { @setting.set(not @is_on) }

pub fn play(sound: Sound) {
  if not @is_on { return }
  if @audio is none and window.supports("AudioContext") { @audio = AudioContext() }
  context = @audio else return
  match sound {
    :squeak => tone(context, from: 1500.0, to: 2300.0, seconds: 0.09, volume: 0.05)
    :whoosh => hiss(context, pitch: 700.0, seconds: 0.22)
    :thump => tone(context, from: 170.0, to: 60.0, seconds: 0.16, volume: 0.5)
    :whistle => for pitch in [2350.0, 2390.0] {
      tone(context, from: pitch, to: pitch, seconds: 0.6, volume: 0.06)
    }
    :buzzer => for pitch in [196.0, 208.0, 392.0, 590.0] {
      tone(context, from: pitch, to: pitch, seconds: 1.2, volume: 0.14)
    }
    :swish => hiss(context, pitch: 4200.0, seconds: 0.45)
    // This is the organ's "Charge!".
    :fanfare => for i, pitch in [392.0, 523.3, 659.3, 784.0, 659.3, 784.0] {
      (seconds, beat) = if i == 5 {
        (0.9, 6.0)
      } else if i == 4 {
        (0.2, 5.0)
      } else {
        (0.3, F64(i))
      }

      tone(context, from: pitch, to: pitch, seconds: seconds, volume: 0.18, delay: beat * 0.12)
    }
  }
}

fn tone(context: AudioContext, from: F64, to: F64, seconds: F64, volume: F64, delay: F64 = 0.0) {
  start = context.current_time + delay
  source = OscillatorNode(context, type: :triangle)
  source.frequency.set_value_at_time(from, start)
  source.frequency.exponential_ramp_to_value_at_time(to, start + seconds)
  source.connect(fade(context, volume, start, seconds))
  source.start(start)
  source.stop(start + seconds)
}

// A cluster of unrelated tones passes for a rush of air.
fn hiss(context: AudioContext, pitch: F64, seconds: F64) {
  var rng = random.new(1)
  for _ in 0..24 {
    from = pitch * (0.6 + rng.float())
    tone(context, from: from, to: pitch * (0.6 + rng.float()), seconds: seconds, volume: 0.012)
  }
}

fn fade(context: AudioContext, volume: F64, start: F64, seconds: F64) -> GainNode {
  node = GainNode(context)
  node.gain.set_value_at_time(volume, start)
  node.gain.exponential_ramp_to_value_at_time(0.001, start + seconds)
  node.connect(context.destination)
  node
}
