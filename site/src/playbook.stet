// The set plays, in the order in which they teach the game.
import ./chapters/finals
import ./chapters/rookies
import ./chapters/sophomores
import ./chapters/veterans
import ./diagram
import ./play { Play }

pub data Entry { name: Text, tip: Text, play: Play }
pub data Chapter { title: Text, entries: List<Entry> }

// The chapters are constants, so each play is solved at build time, and one that has no solution
// stops the build.
pub fn entry(name: Str, tip: Str, diagram_text: Str) -> Entry {
  start = diagram.parse(diagram_text) else panic("a play's diagram has a mistake")
  Entry { name, tip, play: Play.of(start) else panic("a play has no solution") }
}

pub const chapters: List<Chapter> = [
  rookies.chapter,
  veterans.chapter,
  sophomores.chapter,
  finals.chapter,
]

pub const entries: List<Entry> = chapters.flat_map(chapter => chapter.entries)
