// Which play is on the court. It's kept in the page's address, so that a play can be shared.
// A play's spelling is what follows "?play=" there.
import ./drawing { Drawing }
import ./link
import ./pickup { Level }
import ./playbook { Entry }
import ./position { is_seasoned }
import ./verdict { DrawnPlay }

const rematch_prefix = "rematch-"

// The plays in the book are numbered from 1.
pub type Choice =
  | set_play(number: Int)
  | pickup(seed: u32, level: Level)
  | drawn(DrawnPlay)
  | rematch(Rematch)

pub type Rematch { pub readonly original: Choice, entry: Entry }
  // It starts exactly as its play does, except that everyone is a veteran.
  claim is_seasoned(@entry.play.start, @original.entry().play.start)

pub fn Choice.as_rematch(self) -> Choice? {
  claim (result is none) == (@entry().play.rematch() is none)
  claim if result is some(choice) { choice is :rematch(it) and it.original == self }
  claim if result is some(choice) { is_seasoned(choice.entry().play.start, @entry().play.start) }

  first = @entry()
  entry = Entry {
    name: first.name,
    tip: "They've all seen that trick now. Everyone is a veteran.",
    play: try first.play.rematch(),
  }

  :rematch(Rematch { original: self, entry })
}

// Reads the "7" of ?play=7, the "hard-42" of ?play=hard-42, or a drawn play's spelling, or one of
// those after "rematch-". It's none if there's no such play.
pub fn parse(text: Str) -> Choice? {
  // A drawn play is opened by its own spelling, and by nothing else.
  claim if result is some(:drawn(drawn)) { link.spells(text, drawn.drawing) }
  claim every drawing: Drawing {
    if link.spells(text, drawing) and verdict.is_playable(drawing) {
      result is some(:drawn(drawn)) and drawn.drawing == drawing
    }
  }

  // A rematch is opened by its play's address with the prefix, and by nothing else.
  claim (result is some(:rematch(_)))
    == (text.strip_prefix("rematch-") is some(own)
      and parse_original(own)?.as_rematch() is not none)
  claim if result is some(:rematch(it)) {
    text.strip_prefix("rematch-") is some(own) and parse_original(own) == it.original
  }

  rest = text.strip_prefix(rematch_prefix) else return parse_original(text)
  (try parse_original(rest)).as_rematch()
}

fn parse_original(text: Str) -> Choice? {
  if link.parse(text) is some(drawing) { return :drawn(try DrawnPlay.of(drawing)) }
  if text.cut('-') is (level, some(seed)) {
    return :pickup(try u32.of(try seed.to_int()), try Level.from_name(level))
  }

  number = try text.to_int()
  if 1 <= number <= playbook.entries.size { :set_play(number) } else { none }
}

pub fn Choice.address(self) -> Href { address_of(@spelling()) }

// A filed play is listed by its spelling, since making its Choice would mean solving it.
pub fn address_of(spelling: Str) -> Href { "?play={spelling}" }

pub fn Choice.spelling(self) -> Text {
  match self {
    :set_play(number) => "{number}"
    :pickup(seed, level) => "{level.name}-{seed}"
    :drawn(drawn) => link.spell(drawn.drawing)
    :rematch(rematch) => rematch_prefix + rematch.original.spelling()
  }
}

// What this play's hint is saved under, and a set play's stars too. It's the spelling, but with a
// set play's name in place of its number.
pub fn Choice.saved_name(self) -> Text {
  // So a rematch never shares a hint with a play that isn't one.
  claim result.starts_with("rematch-") == (self is :rematch(_))

  match self {
    :set_play(number) => playbook.entries[number - 1].name
    :pickup(_, _) | :drawn(_) => @spelling()
    :rematch(rematch) => rematch_prefix + rematch.original.saved_name()
  }
}

pub fn Choice.heading(self) -> Text {
  match self {
    :set_play(number) => "Play {number} of {playbook.entries.size}"
    :pickup(_, level) => "{level.label} pickup game"
    :drawn(_) => "Drawn play"
    :rematch(_) => "Rematch"
  }
}

pub fn Choice.entry(self) -> Entry {
  match self {
    :set_play(number) => playbook.entries[number - 1]
    :pickup(seed, level) => Entry {
      name: "Street Ball No. {seed}",
      tip: "Freshly dealt, and checked to have a solution. Send this page's address to challenge a friend.",
      play: pickup.deal(seed, level),
    }
    :drawn(drawn) => Entry {
      name: "From the Whiteboard",
      tip: "Drawn up by a fan, and checked to have a solution. Send this page's address to challenge a friend.",
      play: drawn.play,
    }
    :rematch(rematch) => rematch.entry
  }
}

expect parse("24") == :set_play(24)
expect parse("hard-42") == :pickup(42, :hard)
expect parse(each("0", "25", "", "-3", "hard-", "hard--1", "hard-99999999999", "tough-1")) is none
