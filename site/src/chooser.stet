// The dialog in which to choose a play.
import icons { Icon }
import widgets/dialog
import ./cabinet
import ./choice { Choice }
import ./court { Square }
import ./filing { Card }
import ./game
import ./link
import ./navigation
import ./pickup { Level }
import ./playbook { Entry }
import ./point { center_of }
import ./position { Player }
import ./record { Stars }
import ./removal
import ./scorebook
import ./words

pub view Chooser(on.draw, on.close) {
  <dialog.Dialog class="chooser" aria-label="Playbook" on.close={on.close()}>
    <header>
      <h2>"Playbook"</h2>
      <p class="total">"{scorebook.best.total()} of {3 * playbook.entries.size} stars"</p>
      <button class="ghost icon" aria-label="Close" on.click={on.close()}>
        <Icon name={icons.x}/>
      </button>
    </header>
    <div class="invitation">
      <p><strong>"Pickup game."</strong>" A new five-on-five play, every time."</p>
      for level in Level.all {
        <button
          class="ordinary"
          on.click={
            navigation.deal(level)
            on.close()
          }
        >
          {level.label}
        </button>
      }
    </div>
    <div class="invitation">
      <p><strong>"Whiteboard."</strong>" Make your own play, and send it to a friend."</p>
      <button class="ordinary" on.click={on.draw()}>
        <Icon name={icons.pencil}/>"Draw up a play"
      </button>
    </div>
    <DrawnPlays on.open={on.close()}/>
    for i, chapter in playbook.chapters key i {
      before = playbook.chapters[..i].sum(earlier => earlier.entries.size)
      <h3>{chapter.title}</h3>
      <div class="tiles">
        for j, entry in chapter.entries key j {
          <Tile entry={entry} number={before + j + 1} on.click={on.close()}/>
        }
      </div>
    }
  </dialog.Dialog>
}

view Tile(entry: Entry, number: Int, ...a) {
  live set_play = Choice.set_play(number)

  <a
    class="tile"
    href={@set_play.address()}
    aria-current={if game.chosen == @set_play { "page" }}
    ...
  >
    <Thumbnail players={entry.play.start.players} ball={entry.play.start.ball()}/>
    <span>"{number}. {entry.name}"</span>
    <StarBadge stars={scorebook.best.stars(entry.name)}/>
  </a>
}

// The list has a tabindex so that it takes the focus from a play that's removed.
view DrawnPlays(on.open) {
  <div tabindex="-1" class="drawn">
    if not cabinet.listed.is_empty() {
      <h3>"Drawn plays"</h3>
      <ul class="tiles" aria-label="Drawn plays">
        for (spelling, card) in cabinet.listed key spelling {
          <DrawnTile spelling={spelling} card={card} on.click={on.open()}/>
        }
      </ul>
    }
  </div>
}

view DrawnTile(spelling: Str, card: Card, ...a) {
  var is_asking = false
  live parsed = link.parse(spelling)

  drawing = @parsed else return
  // These plays all have one name, so a screen reader tells them apart by their players.
  lineup = drawing.players.map(player => words.describe_drawn(player, drawing.ball)).join(", ")
  <li>
    <a
      class="tile"
      href={choice.address_of(spelling)}
      aria-current={if game.chosen.spelling() == spelling { "page" }}
      ...
    >
      <Thumbnail players={drawing.players} ball={drawing.ball}/>
      <span>"Par {card.par}"</span>
      <StarBadge stars={card.stars}/>
      <span class="sr-only">{lineup}</span>
    </a>
    <button
      id="bin-{spelling}"
      class="ghost icon"
      aria-label="Remove the play with {lineup}"
      on.click={@is_asking = true}
    >
      <Icon name={icons.trash_2}/>
    </button>
    if @is_asking {
      <removal.Question
        bin_id="bin-{spelling}"
        on.keep={@is_asking = false}
        on.remove={cabinet.remove(spelling)}
      >
        <div class="tile">
          <Thumbnail players={drawing.players} ball={drawing.ball}/>
          <StarBadge stars={card.stars}/>
        </div>
        <p>"Par {card.par}: {lineup}."</p>
      </removal.Question>
    }
  </li>
}

view Thumbnail(players: [Player], ball: Square?) {
  <svg viewBox="-20 -20 940 740" aria-hidden="true">
    <path d="M 300 -20 V 300 H 600 V -20 M 100 -20 V 150 a 350 350 0 0 0 700 0 V -20"/>
    for who, player in players key who {
      at = center_of(player.square)
      <circle class={player.role.name} cx={at.x} cy={at.y} r="42"/>
    }
    if ball is some(square) {
      <g class="holder" transform="translate({center_of(square).text()})">
        <circle r="52"/>
        <circle cx="-34" cy="32" r="30"/>
      </g>
    }
  </svg>
}

view StarBadge(stars: Stars) {
  if stars > 0 {
    <span class="stars" role="img" aria-label="{stars} of 3 stars">
      "{"★".repeat(stars)}{"☆".repeat(3 - stars)}"
    </span>
  }
}
