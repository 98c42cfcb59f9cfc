// What takes the place of the pads once a possession is over.
import icons { Icon }
import router
import ./game
import ./navigation
import ./record { Result }
import ./stage

pub view ResultCard(result: Result) {
  // It's worked out here, so that a play isn't solved a second time until it has been won.
  live rematch = game.chosen.as_rematch()

  <div class="result">
    <ul aria-label="{result.stars()} of 3 stars">
      <Award is_earned={true} label="Scored"/>
      <Award is_earned={result.is_par} label={if result.is_par { "Made par" } else { "Over par" }}/>
      <Award
        is_earned={result.is_unaided}
        label={if result.is_unaided { "No hints" } else { "Took a hint" }}
      />
    </ul>
    <div>
      <button
        class="ordinary"
        on.click={
          game.replay()
          stage.bring_into_sight()
        }
      >
        <Icon name={icons.clapperboard}/>"Run it back"
      </button>
      if @rematch is some(rematch) {
        <button class="ordinary" on.click={router.push(rematch.address())}>
          <Icon name={icons.swords}/>"Rematch"
        </button>
      }
      <NextStep on.click={navigation.go_to_next()}>
        "Next play"<Icon name={icons.arrow_right}/>
      </NextStep>
    </div>
  </div>
}

view Award(is_earned: Bool, label: Str) {
  <li class.earned={is_earned}><Icon name={icons.star}/>{label}</li>
}

pub view TurnoverCard() {
  <div class="turnover">
    <p>"Turnover"</p>
    <NextStep on.click={game.undo()}>"Take back that pass"</NextStep>
  </div>
}

// This takes the focus, so that Enter goes on. In a short window that scrolls the page down to it,
// and away from the court.
view NextStep(children: view(), ...button) {
  <button class="primary" autofocus on.mount={stage.bring_into_sight()} ...>children()</button>
}
