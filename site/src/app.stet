import ./playbook
import ./scene
import ./stage { Stage }

view Page() {
  <div class="app dark">
    <header class="masthead">
      <h1><span>"Look Left,"</span>" Pass Right"</h1>
    </header>
    <main>
      <Stage scene={scene.still(playbook.entries[18].play.start, none)}/>
    </main>
  </div>
}
