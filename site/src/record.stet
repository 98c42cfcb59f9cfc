// The stars that someone has earned.
import json { Json }
import ./playbook

pub type Stars = Int where 0 <= it <= 3

// There's a star for scoring, one for making par, and one for doing without hints.
pub data Result { is_par: Bool, is_unaided: Bool }

pub fn Result.stars(self) -> Stars {
  claim (result == 3) == (@is_par and @is_unaided)
  claim (result == 2) == (@is_par != @is_unaided)
  claim (result == 1) == (not @is_par and not @is_unaided)

  1 + (if @is_par { 1 } else { 0 }) + (if @is_unaided { 1 } else { 0 })
}

// The stars are kept by the play's name, so that the playbook can be reordered.
pub type Record { best: Map<Text, Stars> = Map() }
pub Record is Json

pub fn Record.new() -> Record { Record {} }

pub fn Record.stars(self, name: Str) -> Stars { @best.get(name) else 0 }

pub fn Record.add(edit self, name: Str, stars: Stars) {
  claim @stars(name) == max(stars, old @stars(name))

  // A worse result never costs a star, on this play or on another.
  claim every other, earned in old @best { @stars(other) >= earned }

  // Nor does it earn one on another play.
  claim every other: Text { other == name or @stars(other) == old @stars(other) }

  @best[name] = max(stars, @stars(name))
}

pub fn Record.total(self) -> Int { playbook.entries.sum(entry => Int(@stars(entry.name))) }

// The number of the first play that's still to be won, or none if they've all been.
pub fn Record.first_unwon(self) -> Int? {
  (try playbook.entries.find_where(entry => @stars(entry.name) == 0)) + 1
}
