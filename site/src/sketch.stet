// The whiteboard's court. It's the game's own picture, with a button laid over each square.
import ./court { Square, columns, rows }
import ./picture/arena
import ./picture/chalk
import ./picture/figure { Ball, Figure }
import ./point { center_of, hoop }
import ./scene { Actor, hands_of }
import ./whiteboard
import ./words

pub view Sketch() {
  <div class="sketch">
    <Picture/>
    <div class="squares" role="grid" aria-label="The drawing">
      for row in 0..rows {
        <div role="row">
          for column in 0..columns { <Cell square={Square { column, row }}/> }
        </div>
      }
    </div>
  </div>
}

view Picture() {
  live ball = whiteboard.drawing.ball.map(square => center_of(square))

  <svg
    viewBox="{arena.left} {arena.top} {arena.width} {arena.height}"
    preserveAspectRatio="xMidYMax slice"
    aria-hidden="true"
  >
    <arena.Stands/>
    <arena.Floor/>
    <arena.Labels/>
    <arena.Backboard/>
    <arena.Net/>
    if whiteboard.drawing.position() is some(start) {
      <g clip-path="url(#inbounds)"><chalk.ShootingRoom position={start}/></g>
    }
    <g class="players">
      for player in whiteboard.drawing.players key player.square {
        at = center_of(player.square)
        // His skin goes by his square, so that it doesn't change when someone else is added.
        <Figure
          actor={Actor { player, at, gaze: at.heading_to(@ball else hoop) }}
          who={player.square.column + 2 * player.square.row}
        />
      }
    </g>
    if @ball is some(at) { <Ball at={hands_of(at)} scale={1.0}/> }
  </svg>
}

view Cell(square: Square) {
  live name = words.square_name(square)
  live player = whiteboard.drawing.player_at(square)
  live is_chosen = whiteboard.chosen == square
  live label = if @player is some(player) {
    "{words.describe(player)}{if whiteboard.drawing.ball == square { ", with the ball" } else { "" }}"
  } else {
    "{@name}, empty"
  }

  <button
    id="square-{@name}"
    class="plain"
    role="gridcell"
    aria-label={@label}
    aria-selected={@is_chosen}
    tabindex={if @is_chosen { 0 } else { -1 }}
    autofocus={@is_chosen}
    on.click={whiteboard.choose(square)}
  ></button>
}
