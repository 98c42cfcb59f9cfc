import icons { Icon }
import ./bench { Bench, Scoreboard }
import ./chooser { Chooser }
import ./stage { Stage }

view Page() {
  var is_choosing = false

  <div class="app dark">
    <header class="masthead">
      <h1><span>"Look Left,"</span>" Pass Right"</h1>
      <button class="ghost" aria-label="Playbook" on.click={@is_choosing = true}>
        <Icon name={icons.clipboard_list}/><span>"Playbook"</span>
      </button>
    </header>
    <main>
      <Scoreboard/>
      <Stage/>
      <Bench/>
    </main>
    if @is_choosing { <Chooser on.close={@is_choosing = false}/> }
  </div>
}
