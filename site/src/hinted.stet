// The plays on which someone has taken a hint, and hasn't scored since.
import json { Json }

must only panic explicitly

pub type Hinted { plays: Set<Text> = Set() }
pub Hinted is Json

pub fn Hinted.new() -> Hinted { Hinted {} }

pub fn Hinted.has(self, play: Str) -> Bool { @plays.has(play) }

pub fn Hinted.add(edit self, play: Str) {
  claim every other: Text { @has(other) == (other == play or old @has(other)) }

  @plays.add(play)
}

pub fn Hinted.forget(edit self, play: Str) {
  claim every other: Text { @has(other) == (other != play and old @has(other)) }

  @plays.swap_remove(play)
}
