// What a score costs, and where it's kept.
import storage
import ./cabinet
import ./choice { Choice }
import ./hinted { Hinted }
import ./record { Record, Result }

live saved = storage.slot("record", Record())
pub live best = @saved.value

// A hint is owed until the next score on its play. That's saved, so that leaving first doesn't
// shake it off.
live owed = storage.slot("hinted", Hinted())

// Once a hint has been taken or paid for here, it counts against every score for the rest of the
// visit, which lasts until another play is set up or the page is reloaded.
var is_visit_aided = false

pub fn begin_visit() { @is_visit_aided = false }

pub fn note_hint(choice: Choice) {
  @is_visit_aided = true
  name = choice.saved_name()
  @owed.change(it => it.add(name))
}

// A hint costs the same on every kind of play, but only some kinds keep their stars.
pub fn score(choice: Choice, is_par: Bool) -> Result {
  name = choice.saved_name()
  result = Result { is_par, is_unaided: not charge_hint(name) }
  stars = result.stars()
  match choice {
    :set_play(_) => @saved.change(it => it.add(name, stars))
    :drawn(drawn) => cabinet.file(drawn, stars)
    // Their stars are shown, and not kept.
    :pickup(_, _) | :rematch(_) => {}
  }

  result
}

// Whether a hint counts against this score. If one was owed, it no longer is.
fn charge_hint(name: Text) -> Bool {
  if @owed.value.has(name) {
    @is_visit_aided = true
    @owed.change(it => it.forget(name))
  }

  @is_visit_aided
}
