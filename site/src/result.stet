// What takes the place of the pads once a possession is over.
import icons { Icon }
import ./game
import ./navigation

pub view ResultCard() {
  <div class="result">
    <ul aria-label="{game.result.stars()} of 3 stars">
      <Award is_earned={true} label="Scored"/>
      <Award
        is_earned={game.result.is_par}
        label={if game.result.is_par { "Made par" } else { "Over par" }}
      />
      <Award
        is_earned={game.result.is_unaided}
        label={if game.result.is_unaided { "No hints" } else { "Took a hint" }}
      />
    </ul>
    <button on.click={game.replay()}><Icon name={icons.clapperboard}/>"Run it back"</button>
    <button class="primary" autofocus on.click={navigation.go_to_next()}>
      "Next play"<Icon name={icons.arrow_right}/>
    </button>
  </div>
}

view Award(is_earned: Bool, label: Str) {
  <li class.earned={is_earned}><Icon name={icons.star}/>{label}</li>
}

pub view TurnoverCard() {
  <div class="turnover">
    <p>"Turnover"</p>
    <button class="primary" autofocus on.click={game.undo()}>"Take back that pass"</button>
  </div>
}
