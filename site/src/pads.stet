// The two pads of arrows: one to look with, and one to pass with.
import icons { Icon }
import ./court { Direction }
import ./game { Gesture }
import ./keys
import ./picture/figure { Ball }
import ./point { Point }

const reading_order: [Direction] = [
  :up_left, :up, :up_right, :left, :right, :down_left, :down, :down_right,
]

pub view Pads() {
  <div class="pads">
    <fieldset class="pad look" class.current={game.look is none}>
      <legend>"1. Look"</legend>
      for direction in reading_order {
        <Arrow
          gesture={:look(direction)}
          direction={direction}
          aria-label="Look {direction.label}"
          aria-pressed={game.look == direction}
        />
      }
      <Icon name={icons.eye}/>
    </fieldset>
    <fieldset class="pad throw" class.current={game.look is not none}>
      <legend>"2. Pass"</legend>
      // These aren't really disabled, so that they keep the focus and can say why they won't work.
      for direction in reading_order {
        <Arrow
          gesture={:throw(direction)}
          direction={direction}
          aria-label="Pass {direction.label}"
          class.unavailable={game.look is none or game.look == direction}
        />
      }
      <svg viewBox="-19 -19 38 38" aria-hidden="true"><Ball at={Point {}} scale={1.0}/></svg>
    </fieldset>
  </div>
}

view Arrow(gesture: Gesture, direction: Direction, ...button) {
  <button
    on.click={game.make(gesture)}
    on.pointerenter={game.hover(gesture)}
    on.pointerleave={game.hover(none)}
    ...
  >
    <span style.rotate="{Int(direction) * 45}deg"><Icon name={icons.arrow_right}/></span>
    <kbd>{keys.key_for(gesture).upper_ascii()}</kbd>
  </button>
}
