// The dialog in which to choose a play.
import icons { Icon }
import widgets/dialog
import ./choice { Choice }
import ./game
import ./navigation
import ./pickup { Level }
import ./playbook { Entry }
import ./point { center_of }

pub view Chooser(on.draw, on.close) {
  <dialog.Dialog class="chooser" aria-label="Playbook" on.close={on.close()}>
    <header>
      <h2>"Playbook"</h2>
      <p class="total">"{game.best.total()} of {3 * playbook.entries.size} stars"</p>
      <button class="ghost icon" aria-label="Close" on.click={on.close()}>
        <Icon name={icons.x}/>
      </button>
    </header>
    <div class="pickup">
      <p><strong>"Pickup game."</strong>" A new five-on-five play, every time."</p>
      for level in Level.all {
        <button
          on.click={
            navigation.deal(level)
            on.close()
          }
        >
          {level.label}
        </button>
      }
    </div>
    <div class="pickup">
      <p><strong>"Whiteboard."</strong>" Make your own play, and send it to a friend."</p>
      <button on.click={on.draw()}><Icon name={icons.pencil}/>"Draw up a play"</button>
    </div>
    for i, chapter in playbook.chapters key i {
      before = playbook.chapters[..i].sum(earlier => earlier.entries.size)
      <h3>{chapter.title}</h3>
      <div class="tiles">
        for j, entry in chapter.entries key j {
          <Tile entry={entry} number={before + j + 1} on.click={on.close()}/>
        }
      </div>
    }
  </dialog.Dialog>
}

view Tile(entry: Entry, number: Int, ...a) {
  live choice = Choice.set_play(number)
  live stars = game.best.stars(entry.name)

  <a class="tile" href={@choice.address()} aria-current={if game.chosen == @choice { "page" }} ...>
    <svg viewBox="-20 -20 940 740" aria-hidden="true">
      <path d="M 300 -20 V 300 H 600 V -20 M 100 -20 V 150 a 350 350 0 0 0 700 0 V -20"/>
      for who, player in entry.play.start.players key who {
        at = center_of(player.square)
        <circle class={player.role.name} cx={at.x} cy={at.y} r="42"/>
      }
    </svg>
    <span>"{number}. {entry.name}"</span>
    if @stars > 0 {
      <span class="stars" role="img" aria-label="{@stars} of 3 stars">
        "{"★".repeat(@stars)}{"☆".repeat(3 - @stars)}"
      </span>
    }
  </a>
}
