// The key to the figures, and the rules in full.
import icons { Icon }
import widgets/dialog
import widgets/shortcuts
import ./drawing_keys
import ./keys
import ./picture/figure { Portrait }
import ./position { Habit, Player, Role }

pub view Legend() {
  <ul class="legend" aria-label="Who's who">
    <Sample
      role={:shooter}
      habit={:rookie}
      name="Shooter"
      note="Get him the ball, with no red beside him"
    />
    <Sample role={:defender} habit={:rookie} name="Rookie" note="Steps the way you look"/>
    <Sample role={:defender} habit={:veteran} name="Veteran" note="Steps the other way"/>
    <Sample
      role={:defender}
      habit={:sophomore}
      name="Sophomore"
      note="Fooled once, then a veteran"
    />
  </ul>
}

view Sample(role: Role, habit: Habit, name: Str, note: Str) {
  <li>
    <Portrait role={role} habit={habit}/>
    <p><strong>{name}</strong>{note}</p>
  </li>
}

pub view Help(on.close) {
  <dialog.Dialog class="help" aria-label="How to play" on.close={on.close()}>
    <header>
      <h2>"How to play"</h2>
      <button class="ghost icon" aria-label="Close" on.click={on.close()}>
        <Icon name={icons.x}/>
      </button>
    </header>
    <p>
      "You're the blue team, with four passes on the clock. Get the ball to the shooter while no defender is on the eight squares around him. Par is the fewest passes that will do it."
    </p>
    <ol>
      <li>
        <strong>"Look one way. "</strong>
        "A player sees the passer's face unless he's behind the passer's head, or someone stands exactly in between. The squares that can't see it are shaded."
      </li>
      <li>
        <strong>"Everyone who sees it steps, "</strong>
        "on both teams, as his habit says. He stays put if that square is off the court, has someone on it now, or is wanted by another player. A black bar marks a step that's blocked."
      </li>
      <li>
        <strong>"Pass another way. "</strong>
        "The first player on that line takes the ball, whichever team he's on."
      </li>
    </ol>
    <Legend/>
    <p>
      "After you score, "
      <strong>"Rematch"</strong>
      " opens the same play with everyone a veteran. It isn't offered if they all were already, or if there'd be no way to score. A rematch has its own address and its own hints, and its stars aren't kept."
    </p>
    <h3>"Controls"</h3>
    <p>
      "Click or tap the court once to look, and again to pass. To look somewhere else, click the passer. You can also use the pads, or the keys around S to look and the keys around K to pass."
    </p>
    <p>
      "The letters here and on the pads name places on a QWERTY keyboard. On any other, press the key that's in the same place, whatever it types."
    </p>
    <shortcuts.Sheet commands={keys.tools}/>
    <h3>"The whiteboard"</h3>
    <p>
      "To make a play of your own, open the Playbook and press "
      <strong>"Draw up a play"</strong>
      ". Choose a square, and pick a role to put a player there. Choose a player to change his role or his habit, give him the ball or remove him. To move him, drag him, or press Move and choose where he goes. It's five a side at most, with one shooter."
    </p>
    <p>
      "After each change, the whiteboard says whether there's a way to score, but never what it is. Once there is, "
      <strong>"Play it"</strong>
      " opens your play and files it in the Playbook, and "
      <strong>"Copy link"</strong>
      " gives you its address to send to a friend. A drawn play earns its own stars."
    </p>
    <p>{drawing_keys.guide}</p>
  </dialog.Dialog>
}
