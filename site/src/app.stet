import icons { Icon }
import site
import ./bench { Bench, Scoreboard }
import ./chooser { Chooser }
import ./easel { Easel }
import ./help { Help, Legend }
import ./keys
import ./speaker
import ./stage { Stage }
import ./whiteboard

// The released site works in any folder.
const config = site.Config { base: "./" }

view Page() {
  var is_choosing = false
  var is_drawing = false
  var is_reading_help = false

  fn open_whiteboard() {
    whiteboard.start_afresh()
    @is_choosing = false
    @is_drawing = true
  }

  <div class="app dark" on.keydown={keys.press(event)}>
    <header class="masthead">
      <h1><span>"Look Left,"</span>" Pass Right"</h1>
      <button class="ghost" aria-label="Playbook" on.click={@is_choosing = true}>
        <Icon name={icons.clipboard_list}/><span>"Playbook"</span>
      </button>
      <button class="ghost" aria-label="How to play" on.click={@is_reading_help = true}>
        <Icon name={icons.circle_help}/><span>"How to play"</span>
      </button>
      <button
        class="ghost icon"
        aria-label="Sound"
        aria-pressed={speaker.is_on}
        on.click={speaker.toggle()}
      >
        <Icon name={if speaker.is_on { icons.volume_2 } else { icons.volume_x }}/>
      </button>
    </header>
    <main>
      <Scoreboard/>
      <Stage/>
      <Bench/>
      <Legend/>
    </main>
    if @is_choosing {
      <Chooser on.draw={open_whiteboard()} on.close={@is_choosing = false}/>
    }
    if @is_drawing { <Easel on.close={@is_drawing = false}/> }
    if @is_reading_help { <Help on.close={@is_reading_help = false}/> }
  </div>
}
