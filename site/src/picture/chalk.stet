// What the coach draws on the floor: who can see, who will step, and where the ball would go.
import ../court { Direction, Square, columns, rows }
import ../point { Point, cell, center_of, heading_of }
import ../position { Player, Position }
import ../words
import ./figure { emblem }

// A transform that puts a shape on a square, turned so that its x axis points that way.
fn pointing(from: Square, direction: Direction) -> Text {
  "translate({center_of(from).text()}) rotate({Int(direction) * 45})"
}

// Shades every square from which the passer's face can't be seen.
pub view Shadows(position: Position, look: Direction?) {
  <g class="shadows">
    for row in 0..rows {
      for column in 0..columns {
        square = Square { column, row }
        is_blind =
          look is some(way) and square != position.ball() and not position.shows_face(way, square)
        <rect
          class.blind={is_blind}
          data-square={words.square_name(square)}
          x={F64(column) * cell}
          y={F64(row) * cell}
          width={cell}
          height={cell}
        />
      }
    }
  </g>
}

pub view Beam(from: Square, look: Direction) {
  <linearGradient id="beam">
    <stop offset="0" stop-color="#fffbe0"/>
    <stop offset="0.45" stop-color="#fff07a" stop-opacity="0.75"/>
    <stop offset="1" stop-color="#fff07a" stop-opacity="0"/>
  </linearGradient>
  <g transform={pointing(from, look)}>
    <path d="M 0 -16 L 380 -34 V 34 L 0 16 Z" fill="url(#beam)"/>
    <path
      class="chevrons"
      d="M 66 -10 l 10 10 l -10 10 M 96 -10 l 10 10 l -10 10 M 126 -10 l 10 10 l -10 10"
    />
  </g>
}

// Outlines the squares around the shooter, which have to be free of defenders.
pub view ShootingRoom(position: Position) {
  for who, player in position.players key who {
    if player.role != :shooter { continue }
    <rect
      class="room {if position.is_open(player.square) { "open" } else { "guarded" }}"
      transform="translate({center_of(player.square).text()})"
      x="-146"
      y="-146"
      width="292"
      height="292"
      rx="26"
    />
  }
}

pub view Steps(position: Position, look: Direction) {
  live stepped = position.after_glance(look)

  for who, player in position.players key who {
    way = position.reaction_of(player, look) else continue
    <Step player={player} way={way} landing={@stepped.players[who].square}/>
  }
}

// An arrow to a marker on the square where he'll land, or a barred line if he's blocked.
view Step(player: Player, way: Direction, landing: Square) {
  live reach = if way.dx != 0 and way.dy != 0 { 112 } else { 72 }

  <g class="step {player.role.name}">
    if landing == player.square {
      <path
        class="blocked"
        d="M 32 -4 H 45 V -16 H 54 V 16 H 45 V 4 H 32 Z"
        transform={pointing(player.square, way)}
      />
    } else {
      <path
        class="arrow"
        d="M 42 0 H {@reach} m -12 -11 l 12 11 l -12 11"
        transform={pointing(player.square, way)}
      />
      <g
        class="landing"
        data-square={words.square_name(landing)}
        transform="translate({center_of(landing).text()})"
      >
        <circle r="22"/>
        <path class="emblem" d={emblem(player.role)} transform="translate(0 -19)"/>
      </g>
    }
  </g>
}

// The seven lines that the ball may be thrown along, with the one that's pointed at picked out.
pub view Lanes(from: Square, look: Direction, pointed: Direction?) {
  for direction in Direction.all if direction != look {
    <path
      class="lane"
      class.pointed={pointed == direction}
      data-direction={direction.label}
      d="M 45 0 H 1100"
      transform={pointing(from, direction)}
    />
  }
}
