// Tells one finger, which plays, from several, which only zoom. They count wherever they are on the
// screen.
import browser
import ./game

// Whether the latest touch has had a second finger. It stays true as they lift, until a new touch
// begins.
pub var are_several = false

// Whether this is one of those fingers. A mouse or a pen never is.
pub fn is_one_of_several(event: PointerEvent) -> Bool { event.touch and @are_several }

task watch {
  window.on_pointerdown(event => {
    if event.pointer_type == "touch" { land(is_alone: event.is_primary) }
  }, capture: true)

  // Fingers that the browser has taken over, to zoom or scroll, are no longer pointers.
  window.on_touchstart(event => {
    if event.touches.size > 1 { land(is_alone: false) }
  }, capture: true, passive: true)

  await until false
}

fn land(is_alone: Bool) {
  @are_several = not is_alone
  if @are_several { game.hover(none) }
}
