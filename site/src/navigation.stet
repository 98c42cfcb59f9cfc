// Moves from play to play, by way of the page's address.
import router
import ./cabinet
import ./choice { Choice }
import ./game
import ./pickup { Level }
import ./playbook
import ./scorebook
import ./verdict { DrawnPlay }

// The number of the open play, if it was opened in place of a broken link's.
var stand_in: Int? = none

// The page owns up to that until the person has begun the play.
pub live apology: Text? = if @stand_in is some(number) and not game.has_begun {
  "That link doesn't lead to a play, so here's play {number} instead."
} else {
  none
}

task follow_address {
  restart on router.url

  spelling = router.query("play") else ""
  if choice.parse(spelling) is some(wanted) {
    if wanted == game.chosen { return }
    game.set_up(wanted)
    @stand_in = none
  } else {
    number = scorebook.best.first_unwon() else 1
    if not spelling.is_empty() {
      game.set_up(:set_play(number))
      @stand_in = number
    }

    router.replace(Choice.set_play(number).address())
  }
}

pub fn deal(level: Level) {
  router.push(Choice.pickup(u32(Random.below(100000)), level).address())
}

// If it's open already, the address has nothing to change, so it's restarted.
pub fn file_and_open(drawn: DrawnPlay) {
  cabinet.file(drawn, 0)
  wanted = Choice.drawn(drawn)
  if wanted == game.chosen { game.rewind_to(0) } else { router.push(wanted.address()) }
}

pub fn go_to_next() { go_on_from(game.chosen) }

// After the last play in the book, there are always more pickup games.
fn go_on_from(choice: Choice) {
  match choice {
    :set_play(number) if number < playbook.entries.size =>
      router.push(Choice.set_play(number + 1).address())
    :set_play(_) => deal(:hard)
    :pickup(_, level) => deal(level)
    :drawn(_) if scorebook.best.first_unwon() is some(number) =>
      router.push(Choice.set_play(number).address())
    :drawn(_) => deal(:hard)
    :rematch(rematch) => go_on_from(rematch.original)
  }
}
