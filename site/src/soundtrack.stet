// Which sounds go with the film, and when.
import ./film { Reel }
import ./pass { Pass }
import ./possession { clock }

pub type Sound = squeak | whoosh | thump | whistle | buzzer | swish | fanfare

// `at` is how far through its reel the sound comes, from 0 to 1.
pub data Cue { at: F64, sound: Sound }

pub fn cues(reel: Reel, passes: [Pass]) -> List<Cue> {
  match reel {
    :last_pass => pass_cues(passes, passes.size - 1)
    :replay => List.filled_by(passes.size, i => i).flat_map(i => {
      pass_cues(passes, i).map(cue => Cue { ..cue, at: (F64(i) + cue.at) / F64(passes.size) })
    })
    :shot => [Cue { at: film.swish_begins, sound: :swish }, Cue { at: 0.8, sound: :fanfare }]
    :open | :rewind => []
  }
}

fn pass_cues(passes: [Pass], index: Int) -> List<Cue> {
  pass = passes[index]
  ending: Sound = match pass.after() {
    none => :whistle
    some(next) if index + 1 == clock and not next.is_won() => :buzzer
    some(_) => :thump
  }

  var found: List<Cue> = [
    Cue { at: film.throw_begins, sound: :whoosh },
    Cue { at: 1.0, sound: ending },
  ]
  if pass.stepped != pass.before {
    found.insert(0, Cue { at: film.step_begins, sound: :squeak })
  }

  found
}
