import ./bench { Bench, Scoreboard }
import ./game
import ./scene
import ./stage { Stage }

view Page() {
  <div class="app dark">
    <header class="masthead">
      <h1><span>"Look Left,"</span>" Pass Right"</h1>
    </header>
    <main>
      <Scoreboard/>
      <Stage scene={scene.still(game.position, game.shown_look)}/>
      <Bench/>
    </main>
  </div>
}
