// A player, and the ball. A player's jersey shows his role, and his face shows his habit.
import ../court { Square }
import ../point { Point }
import ../position { Habit, Player, Role }
import ../scene { Actor, Mood }
import ../words

pub table emblem(role: Role) -> Str {
  :teammate => "M -7 19 a 7 7 0 1 0 14 0 a 7 7 0 1 0 -14 0"
  :defender => "M -7 12 l 14 14 m 0 -14 l -14 14"
  :shooter  => "M 0 5 l 4 9 l 10 1 l -7.5 6.5 l 2.3 9.8 l -8.8 -5.3 l -8.8 5.3 l 2.3 -9.8 l -7.5 -6.5 l 10 -1 Z"
}

table mouth(mood: Mood) -> Str {
  :calm     => "M -4 12 h 8"
  :sly      => "M -6 12 q 7 3 12 -3"
  :fooled   => "M -3 13 a 3 3 0 1 0 6 0 a 3 3 0 1 0 -6 0"
  :cheering => "M -7 10 q 7 11 14 0 Z"
  :glum     => "M -6 15 q 6 -6 12 0"
}

fn arms(role: Role, mood: Mood) -> Str {
  if mood == :cheering { return "M -17 10 L -34 0 L -37 -22 M 17 10 L 34 0 L 37 -22" }
  if role == :defender and mood != :glum {
    return "M -17 10 L -33 13 L -39 -1 M 17 10 L 33 13 L 39 -1"
  }

  "M -17 10 L -27 19 L -26 29 M 17 10 L 27 19 L 26 29"
}

// `who` only varies the color of his skin.
pub view Figure(actor: Actor, who: Int) {
  live player = actor.player

  <g
    class="figure {@player.role.name} {@player.habit.name} skin-{who % 4}"
    transform="translate({actor.at.text()})"
    role="img"
    aria-label={words.describe(@player)}
  >
    <ellipse class="footing" cy="37" rx="32" ry="10"/>
    <g class="body">
      <path class="limb" d={arms(@player.role, actor.mood)}/>
      <path class="shoes" d="M -15 39 h 7 M 8 39 h 7"/>
      <path class="jersey" d="M -20 35 V 12 q 0 -11 11 -11 h 18 q 11 0 11 11 V 35 Z"/>
      <path class="emblem" d={emblem(@player.role)}/>
      <Head habit={@player.habit} gaze={actor.gaze} mood={actor.mood}/>
    </g>
  </g>
}

// A player by himself, for a legend or a button.
pub view Portrait(role: Role, habit: Habit) {
  live player = Player { role, habit, square: Square { column: 0, row: 0 } }

  <svg class="portrait" viewBox="-45 -50 90 100" aria-hidden="true">
    <Figure actor={Actor { player: @player, at: Point {}, gaze: Point { x: 1.0 } }} who={3}/>
  </svg>
}

// The whole face slides toward the gaze, and the pupils slide further.
view Head(habit: Habit, gaze: Point, mood: Mood) {
  <g transform="translate(0 -21)">
    <circle class="skin head" r="24"/>
    if habit != :veteran {
      <path class="hair" d="M -24 -5 a 24.5 24.5 0 0 1 48 0 q -24 -18 -48 0"/>
    }
    if habit == :sophomore {
      <path class="headband" d="M -25 -5 l 3 -11 q 22 -9 44 0 l 3 11 q -25 -9 -50 0 Z"/>
    }
    if habit == :veteran {
      <path class="beard" d="M -24 -3 q -3 29 24 33 q 27 -4 24 -33 q -4 10 -24 8 q -20 2 -24 -8 Z"/>
    }
    <g class="face" style.translate="{(gaze.x * 4.0).round_to(1)}px {(gaze.y * 3.0).round_to(1)}px">
      <circle class="eye" cx="-8.5" cy="-1" r="7.5"/>
      <circle class="eye" cx="8.5" cy="-1" r="7.5"/>
      <g
        class="pupils"
        style.translate="{(gaze.x * 3.8).round_to(1)}px {(gaze.y * 3.8).round_to(1)}px"
      >
        <circle cx="-8.5" cy="-1" r="3.6"/>
        <circle cx="8.5" cy="-1" r="3.6"/>
      </g>
      if habit == :veteran { <path class="brows" d="M -17 -10 l 13 3 M 17 -10 l -13 3"/> }
      <path class="mouth" d={mouth(mood)}/>
    </g>
  </g>
}

// It spins as it travels, since its angle comes from where it is.
pub view Ball(at: Point, scale: F64) {
  <g class="ball" transform="translate({at.text()})">
    <g transform="scale({scale.to_fixed(2)}) rotate({(at.x + at.y * 1.5).to_fixed(0)})">
      <circle r="17"/>
      <path d="M -17 0 H 17 M 0 -17 V 17 M -12 -12 q 9 12 0 24 M 12 -12 q -9 12 0 24"/>
    </g>
  </g>
}
