import ./bench { Bench, Scoreboard }
import ./stage { Stage }

view Page() {
  <div class="app dark">
    <header class="masthead">
      <h1><span>"Look Left,"</span>" Pass Right"</h1>
    </header>
    <main>
      <Scoreboard/>
      <Stage/>
      <Bench/>
    </main>
  </div>
}
