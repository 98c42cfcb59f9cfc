// The picture of the play, and aiming on it with a mouse or a finger.
import ./aim
import ./banner_view { Banner }
import ./fingers
import ./game { Gesture }
import ./navigation
import ./picture/arena
import ./picture/chalk
import ./picture/figure { Ball, Figure }
import ./point { Point }
import ./projector
import ./words

// The first press on the court is the look, and the second is the throw.
fn gesture_at(event: PointerEvent) -> Gesture? {
  scale = arena.width / event.width
  place = Point { x: arena.left + event.x * scale, y: arena.top + event.y * scale }
  direction = try aim.direction_at(game.position.ball(), place)
  if game.look is none { :look(direction) } else { :throw(direction) }
}

// A pointer aims while it's on the picture, unless it's part of a pinch.
fn is_aim(event: PointerEvent) -> Bool {
  is_inside = 0.0 <= event.x <= event.width and 0.0 <= event.y <= event.height
  is_inside and not fingers.is_one_of_several(event)
}

pub fn bring_into_sight() { Window.scroll_into_view("court") }

pub view Stage() {
  // A gesture is made on release, so that a finger can slide around and preview it first.
  var pressed_by: Int? = none

  fn press(event: PointerEvent) {
    if event.button != 0 or not game.is_aiming { return }
    @pressed_by = event.id
    follow_pointer(event)
  }

  fn follow_pointer(event: PointerEvent) {
    game.hover(if is_aim(event) { gesture_at(event) } else { none })
  }

  fn release(event: PointerEvent) {
    if @pressed_by != event.id { return }
    cancel()
    if not is_aim(event) { return }
    if gesture_at(event) is some(gesture) { game.make(gesture) } else { game.clear_aim() }
  }

  fn cancel() {
    @pressed_by = none
    game.hover(none)
  }

  <div class="stage" class.aiming={game.is_aiming} class.celebrating={game.is_celebrating}>
    <svg
      id="court"
      viewBox="{arena.left} {arena.top} {arena.width} {arena.height}"
      role="group"
      aria-label="The court"
      on.pointerdown={press(event)}
      on.pointermove={follow_pointer(event)}
      on.pointerup={release(event)}
      on.pointercancel={cancel()}
      on.pointerleave={game.hover(none)}
    >
      <arena.Patterns/>
      <arena.Stands/>
      <arena.Floor/>
      <arena.Labels/>
      <arena.Backboard/>
      if game.is_aiming { <Preview/> }
      if projector.reel == :open { <chalk.ShootingRoom position={game.position}/> }
      <polyline class="trail" points={game.picture.trail.map(place => place.text()).join(" ")}/>
      for who, actor in game.picture.actors key who { <Figure actor={actor} who={who}/> }
      if game.shown_look is some(look) { <chalk.Steps position={game.position} look={look}/> }
      <g
        role="img"
        aria-label={
          if game.is_aiming {
            "The ball, on {words.square_name(game.position.ball())}"
          } else {
            "The ball"
          }
        }
      >
        <Ball at={game.picture.ball} scale={game.picture.ball_scale}/>
      </g>
      <arena.Net/>
      if game.is_celebrating { <arena.Confetti/> }
    </svg>
    if navigation.apology is some(text) { <p class="apology" role="alert">{text}</p> }
    if projector.reel is some(:rewind | :replay) {
      <p class="replay-tag">
        if projector.reel == :rewind { "Rewind" } else { "Full speed" }
      </p>
    }
    <Banner/>
  </div>
}

view Preview() {
  live now = game.position
  live stepped = if game.shown_look is some(look) { @now.after_glance(look) } else { @now }

  <g clip-path="url(#inbounds)">
    <chalk.Shadows position={@now} look={game.shown_look}/>
    if game.shown_look is some(look) { <chalk.Beam from={@now.ball()} look={look}/> }
    <chalk.ShootingRoom position={@stepped}/>
    if game.look is some(look) and game.shown_look == look {
      <chalk.Lanes from={@now.ball()} look={look} pointed={game.shown_throw}/>
    }
  </g>
}
