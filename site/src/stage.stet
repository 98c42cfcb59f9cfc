// The picture of the play.
import ./picture/arena
import ./picture/figure { Ball, Figure }
import ./scene { Scene }

pub view Stage(scene: Scene) {
  <div class="stage">
    <svg
      id="court"
      viewBox="{arena.left} {arena.top} {arena.width} {arena.height}"
      role="group"
      aria-label="The court"
    >
      <arena.Stands/>
      <arena.Floor/>
      <arena.Labels/>
      <arena.Backboard/>
      for who, actor in scene.actors key who { <Figure actor={actor} who={who}/> }
      <Ball at={scene.ball} scale={scene.ball_scale}/>
      <arena.Net/>
    </svg>
  </div>
}
