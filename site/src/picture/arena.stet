// The parts of the picture that are the same in every play: the stands, the floor and the hoop.
import ../court { columns, rows }
import ../point { cell, hoop }
import ../words

// The picture has a margin around the court, which is deeper at the top for the stands.
pub const left = -30.0
pub const top = -120.0
pub const width = 960.0
pub const height = 850.0

const fans_in_a_row = 25

pub view Stands() {
  <rect class="stands" x={left} y={top} width={width} height="100"/>
  for tier in 0..3 {
    <g class="tier tier-{tier}">
      for seat in 0..fans_in_a_row {
        // These sums only scatter the colors and the heights.
        scatter = seat * seat * 5 + seat * 3 + tier * 11
        (x, y) = (seat * 40 - 30 + tier % 2 * 20, tier * 25 - 103 + scatter % 7)
        <g transform="translate({x} {y})">
          <g class="fan shirt-{scatter % 11 % 4} skin-{scatter % 13 % 4}">
            <rect class="shirt" x="-16" y="8" width="32" height="40" rx="12"/>
            <circle class="skin" r="10"/>
          </g>
        </g>
      }
    </g>
  }
}

// Each tile of the parquet is one square. These have ids, so the page draws them just once.
pub view Patterns() {
  <defs>
    <clipPath id="inbounds"><rect width="900" height="700"/></clipPath>
    <pattern id="parquet" width="200" height="200" patternUnits="userSpaceOnUse">
      <rect class="wood" width="200" height="200"/>
      <path class="dark-wood" d="M 0 0 h 100 v 200 h 100 v -100 h -200 Z"/>
      for i in 1..5 {
        at = i * 20
        <path class="seam" d="M {at} 0 v 100 m 100 0 v 100 M 100 {at} h 100 M 0 {at + 100} h 100"/>
      }
    </pattern>
  </defs>
}

pub view Floor() {
  <rect class="apron" x={left} y="-30" width={width} height="760"/>
  <rect width="900" height="700" fill="url(#parquet)"/>
  <path class="paint" d="M 300 0 V 300 H 600 V 0 Z"/>
  <path
    class="markings"
    d="M 0 0 H 900 V 700 H 0 Z M 300 0 V 300 H 600 V 0 M 350 300 a 100 100 0 0 0 200 0"
  />
  <path
    class="markings"
    d="M 100 0 V 150 a 350 350 0 0 0 700 0 V 0 M 350 700 a 100 100 0 0 1 200 0"
  />
}

pub view Labels() {
  <g class="labels" aria-hidden="true">
    for column in 0..columns {
      <text x={(F64(column) + 0.5) * cell} y="722">{words.column_name(column)}</text>
    }
    for row in 0..rows {
      <text x="-16" y={(F64(row) + 0.56) * cell}>"{row + 1}"</text>
    }
  </g>
}

pub view Backboard() {
  <g class="backboard" transform="translate({hoop.text()})">
    <rect x="-72" y="-70" width="144" height="82" rx="7"/>
    <path d="M -26 0 v -38 h 52 v 38"/>
  </g>
}

// This is drawn in front of the ball, so that a shot drops through it.
pub view Net() {
  <g class="net" transform="translate({hoop.text()})">
    <path
      class="mesh"
      d="M -27 2 L -16 44 M 27 2 L 16 44 M -27 2 L 5 44 M 27 2 L -5 44 M -9 2 L 16 36 M 9 2 L -16 36 M -9 2 L -22 20 M 9 2 L 22 20"
    />
    <path class="rim" d="M -30 0 H 30"/>
  </g>
}

// It bursts from the hoop. The sums only scatter the pieces.
pub view Confetti() {
  <g class="confetti" transform="translate({hoop.text()})">
    for i in 0..70 {
      <g class="shirt-{i % 4}" style.translate="{i * 137 % 900 - 450}px {i * i * 31 % 640 + 40}px">
        <rect class="shirt" width="16" height="9" transform="rotate({i * 47})"/>
      </g>
    }
  </g>
}
