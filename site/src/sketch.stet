// The whiteboard's court. It's the game's own picture, with a button laid over each square.
import page
import extra/sortable/dragging
import ./aim
import ./court { Square, columns, rows }
import ./fingers
import ./picture/arena
import ./picture/chalk
import ./picture/figure { Ball, Figure }
import ./point { Point, cell, center_of, hoop }
import ./position { Player }
import ./scene { Actor, hands_of }
import ./whiteboard
import ./words

pub view Sketch() {
  live drag = dragging.drag<Square>(
    on.lift: {
      whiteboard.lift(value)
      follow()
    },
    on.follow: follow(),
    on.drop: {
      follow()
      whiteboard.put_down()
    },
    on.cancel: whiteboard.put_back(),
  )

  task give_way_to_a_pinch {
    run while fingers.are_several

    if @drag.is_lifted { whiteboard.put_back() }
    @drag.stop()
  }

  fn square_pointed_at() -> Square? {
    floor = try page.rect(".squares")
    scale = F64(columns) * cell / floor.width
    aim.square_at(Point {
      x: (@drag.pointer.x - floor.x) * scale,
      y: (@drag.pointer.y - floor.y) * scale,
    })
  }

  // Off the court, he's shown back where he came from, which is where a drop would leave him.
  fn follow() {
    from = whiteboard.lifted else return
    whiteboard.choose(square_pointed_at() else from)
  }

  fn press(square: Square, event: PointerEvent) {
    if fingers.is_one_of_several(event) { return }
    if whiteboard.lifted is none and whiteboard.drawing.player_at(square) is not none {
      @drag.begin(square, event.handle, on_handle: true)
    }
  }

  <div class="sketch" class.moving={whiteboard.lifted is not none}>
    <Picture/>
    <div class="squares" role="grid" aria-label="The drawing">
      for row in 0..rows {
        <div role="row">
          for column in 0..columns {
            square = Square { column, row }
            <Cell square={square} on.pointerdown={press(square, event)}/>
          }
        </div>
      }
    </div>
  </div>
}

view Picture() {
  <svg
    viewBox="{arena.left} {arena.top} {arena.width} {arena.height}"
    preserveAspectRatio="xMidYMax slice"
    aria-hidden="true"
  >
    <arena.Stands/>
    <arena.Floor/>
    <arena.Labels/>
    <arena.Backboard/>
    <arena.Net/>
    if whiteboard.drawing.position() is some(start) {
      <g clip-path="url(#inbounds)"><chalk.ShootingRoom position={start}/></g>
    }
    <g class="players">
      for player in whiteboard.drawing.players key player.square {
        <Piece player={player} at={center_of(player.square)}/>
      }
    </g>
    if whiteboard.drawing.ball is some(square) {
      <Ball at={hands_of(center_of(square))} scale={1.0}/>
    }
    if whiteboard.lifted is some(from) and whiteboard.drawing.player_at(from) is some(player) {
      <g class="ghost-figure"><Piece player={player} at={center_of(whiteboard.chosen)}/></g>
    }
  </svg>
}

// His skin goes by his square, so that it doesn't change when someone else is added.
view Piece(player: Player, at: Point) {
  live watched = whiteboard.drawing.ball.map(square => center_of(square)) else hoop

  <Figure
    actor={Actor { player, at, gaze: at.heading_to(@watched) }}
    who={player.square.column + 2 * player.square.row}
  />
}

view Cell(square: Square, ...button) {
  live name = words.square_name(square)
  live player = whiteboard.drawing.player_at(square)
  live is_chosen = whiteboard.chosen == square
  live label = if @player is some(player) {
    words.describe_drawn(player, whiteboard.drawing.ball)
  } else {
    "{@name}, empty"
  }

  // Enter on the chosen square is a click with no count. A pointer has dragging and Move instead.
  fn click(event: PointerEvent) {
    if event.click_count == 0 and @is_chosen { return whiteboard.apply(:move) }
    whiteboard.choose(square)
    whiteboard.put_down()
  }

  <button
    id="square-{@name}"
    class="plain"
    class.taken={@player is not none}
    role="gridcell"
    aria-label={@label}
    aria-selected={@is_chosen}
    tabindex={if @is_chosen { 0 } else { -1 }}
    autofocus={@is_chosen}
    on.click={click(event)}
    ...
  ></button>
}
