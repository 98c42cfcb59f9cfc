// Keeps the filed plays. Each has a record of its own, so two tabs can't save over each other's.
import storage
import ./filing { Card }
import ./link
import ./record { Stars }
import ./verdict { DrawnPlay }

live cards = storage.records<Card>("drawn")
pub live listed = filing.newest_first(@cards.all)

pub action file(drawn: DrawnPlay, stars: Stars) {
  queue if running

  // Until they've been read, a play that's filed would look new, and lose its place and its stars.
  await until not @cards.is_loading
  spelling = link.spell(drawn.drawing)
  @cards.set(spelling, filing.card_for(@cards.all, spelling, drawn.play.par(), stars))
}

pub fn remove(spelling: Str) { @cards.remove(spelling) }
