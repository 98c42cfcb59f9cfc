// Everything beside the court: the clock, the coach, the controls and the play-by-play.
import icons { Icon }
import ./game
import ./pads { Pads }
import ./possession { clock }
import ./result { ResultCard, TurnoverCard }
import ./words

pub view Scoreboard() {
  live left = game.possession.passes_left()

  <section class="scoreboard">
    <div>
      <p class="eyebrow">"{game.chosen.heading()} · Par {game.entry.play.par()}"</p>
      <h2>{game.entry.name}</h2>
    </div>
    <p class="clock" class.low={@left <= 1}>
      <strong>{@left}</strong>
      <span>
        if @left == 1 { "pass left" } else { "passes left" }
      </span>
    </p>
    <p class="tip">{game.entry.tip}</p>
  </section>
}

pub view Bench() {
  <section class="bench">
    <p class="coach" role="status" class.alarm={game.notice is not none}>{coach()}</p>
    if game.status == :live or game.is_ball_in_air {
      <Pads/>
    } else if game.result is some(result) {
      <ResultCard result={result}/>
    } else {
      <TurnoverCard/>
    }
    <div class="tools">
      <button class="ordinary" disabled={not game.can_undo} on.click={game.undo()}>
        <Icon name={icons.undo_2}/>"Undo"
      </button>
      <button class="ordinary" disabled={not game.can_undo} on.click={game.rewind_to(0)}>
        <Icon name={icons.rotate_ccw}/>"Restart"
      </button>
      <button class="ordinary" disabled={not game.can_hint} on.click={game.ask_for_hint()}>
        <Icon name={icons.lightbulb}/>"Hint"
      </button>
    </div>
    <PlayByPlay/>
  </section>
}

fn coach() -> Text {
  if game.is_ball_in_air { return "Everyone steps, and then the ball flies." }
  if game.notice is some(notice) {
    return match notice {
      :look_first => "Choose where to look first."
      :same_direction => "Never throw where you look. Pick another direction."
      :try_look(look) => "Try looking {look.label}. Ask again if you want the pass too."
      :try_move(move) => "Keep looking {move.look.label}, and pass {move.throw.label}."
      :dead_end(passes) =>
        "There's no way to score from here. Undo {passes.with_noun("pass", "passes")}."
    }
  }

  last = game.possession.passes.last() else return prompt()
  match game.status {
    :live => prompt()
    :scored => "The shooter is open with the ball."
    :out_of_time => "That was the last pass, and the shooter didn't get an open shot."
    :stolen | :out_of_bounds => words.explain_turnover(last)
  }
}

fn prompt() -> Text {
  if game.look is some(look) {
    return "Looking {look.label}. Now pass in any other direction."
  }

  if game.position.players[game.position.passer].role == :shooter {
    return "The shooter is guarded, so he has to pass. Choose where he looks."
  }

  "Choose where to look, on the court or on the pad."
}

view PlayByPlay() {
  <ol class="play-by-play" aria-label="Play-by-play">
    for i in 0..clock {
      <li>
        if game.possession.passes.get(i) is some(pass) {
          <span class="look">"Look {pass.move.look.arrow}"</span>
          <span class="throw">"Pass {pass.move.throw.arrow}"</span>
          is_in_air = game.is_ball_in_air and i == game.possession.passes.size - 1
          <span>
            if is_in_air { "…" } else { {words.outcome(pass)} }
          </span>
        }
      </li>
    }
  </ol>
}
