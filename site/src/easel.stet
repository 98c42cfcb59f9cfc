// The dialog in which to draw up a play.
import browser
import icons { Icon }
import widgets/dialog
import ./drawing_keys
import ./game
import ./navigation
import ./picture/figure { Ball, Portrait }
import ./point { Point }
import ./position { Habit, Role }
import ./sketch { Sketch }
import ./verdict { DrawnPlay, Verdict, judge }
import ./whiteboard { Notice, Tool }
import ./words

pub view Easel(on.close) {
  // It's worked out here, so that a drawing costs nothing while the whiteboard is closed.
  live verdict = judge(whiteboard.drawing)

  <dialog.Dialog
    class="whiteboard"
    aria-label="Whiteboard"
    on.keydown={drawing_keys.press(event)}
    on.close={on.close()}
  >
    <div class="easel">
      <header>
        <h2>"Whiteboard"</h2>
        <div class="edits">
          <button
            class="ordinary"
            aria-disabled={not whiteboard.can_undo}
            on.click={whiteboard.take_back()}
          >
            <Icon name={icons.undo_2}/>"Undo"
          </button>
          <button class="ordinary" on.click={whiteboard.copy_play(game.entry.play.start)}>
            <Icon name={icons.copy_plus}/>"Copy this play"
          </button>
          <button class="ordinary" on.click={whiteboard.clear()}>
            <Icon name={icons.trash_2}/>"Clear"
          </button>
        </div>
        <button class="ghost icon" aria-label="Close" on.click={on.close()}>
          <Icon name={icons.x}/>
        </button>
      </header>
      <Outcome verdict={@verdict} on.play={on.close()}/>
      <Sketch/>
      <Advice/>
      <Tray/>
      <p class="key-guide">{drawing_keys.guide}</p>
    </div>
  </dialog.Dialog>
}

// The buttons keep the focus when a change takes the play away, so they aren't really disabled.
view Outcome(verdict: Verdict, on.play) {
  live drawn: DrawnPlay? = if verdict is :playable(play, _) { play } else { none }

  <div class="outcome">
    <p class="verdict" role="status" class.good={@drawn is not none}>
      <span key={whiteboard.changes}>{verdict.text()}</span>
    </p>
    <button
      class="primary"
      aria-disabled={@drawn is none}
      on.click={
        navigation.file_and_open(@drawn else return)
        on.play()
      }
    >
      <Icon name={icons.play}/>"Play it"
    </button>
    <button
      class="ordinary"
      aria-disabled={@drawn is none}
      on.click={whiteboard.copy_link(@drawn else return)}
    >
      <Icon name={icons.link}/>"Copy link"
    </button>
  </div>
}

// The plain prompt isn't announced, since the chosen square says as much.
view Advice() {
  <p class="advice">
    <span role="status">
      if whiteboard.notice is some(notice) {
        <strong key={whiteboard.notices}>{explain(notice)}</strong>
      } else if whiteboard.lifted is some(from) {
        <strong>"Moving from {words.square_name(from)}. Choose an empty square."</strong>
      }
    </span>
    if whiteboard.notice is some(:not_copied(address)) {
      <textarea
        readonly
        autofocus
        aria-label="Link"
        value={address}
        on.mount={select_all(element)}
      ></textarea>
    } else if whiteboard.notice is none and whiteboard.lifted is none {
      {prompt()}
    }
  </p>
}

fn select_all(element: Element) {
  if element.as<HTMLTextAreaElement>() is some(field) { field.select() }
}

fn explain(notice: Notice) -> Str {
  match notice {
    :refused(:side_is_full) => "Five a side is the limit."
    :refused(:square_is_taken) => "That square is taken."
    :refused(:nobody_there) => "Choose a player first."
    :refused(:not_one_of_ours) => "Only one of ours can have the ball."
    :copied => "Link copied. Send it to a friend."
    :not_copied(_) => "The browser wouldn't copy the link, so here it is."
  }
}

fn prompt() -> Text {
  square = words.square_name(whiteboard.chosen)
  if whiteboard.player is none { return "Choose a square, or pick a role for {square}." }
  "Change the player on {square}, or drag him."
}

// Each role and habit shows what the chosen player would look like with it.
view Tray() {
  live role = whiteboard.player?.role
  live habit = whiteboard.player?.habit
  live has_ball = whiteboard.drawing.ball == whiteboard.chosen

  <div class="tray">
    <div role="group" aria-label="Role">
      for role in [Role.shooter, Role.teammate, Role.defender] {
        <ToolButton tool={:role(role)} aria-pressed={@role == role}>
          <Portrait role={role} habit={@habit else :rookie}/>
        </ToolButton>
      }
    </div>
    <div role="group" aria-label="Habit">
      for habit in Habit.all {
        <ToolButton
          tool={:habit(habit)}
          aria-pressed={@habit == habit}
          class.unavailable={@habit is none}
        >
          <Portrait role={@role else :teammate} habit={habit}/>
        </ToolButton>
      }
    </div>
    <div>
      <ToolButton
        tool={:ball}
        aria-pressed={@has_ball}
        class.unavailable={@role is none | some(:defender)}
      >
        <svg viewBox="-19 -19 38 38" aria-hidden="true"><Ball at={Point {}} scale={1.0}/></svg>
      </ToolButton>
      <ToolButton
        tool={:move}
        aria-pressed={whiteboard.lifted is not none}
        class.unavailable={@role is none and whiteboard.lifted is none}
      >
        <Icon name={icons.move}/>
      </ToolButton>
      <ToolButton tool={:remove} class.unavailable={@role is none}>
        <Icon name={icons.eraser}/>
      </ToolButton>
    </div>
  </div>
}

// Like the pads, these aren't ever disabled, so that they can say why they won't work.
view ToolButton(tool: Tool, children: view(), ...button) {
  live shortcut = drawing_keys.key_for(tool)

  <button
    class="ordinary"
    aria-label={label(tool)}
    aria-keyshortcuts={@shortcut}
    on.click={drawing_keys.apply(tool)}
    ...
  >
    children()
    <span>{label(tool)}</span>
    <kbd>{@shortcut}</kbd>
  </button>
}

table label(tool: Tool) -> Str {
  :role(:shooter)    => "Shooter"
  :role(:teammate)   => "Teammate"
  :role(:defender)   => "Defender"
  :habit(:rookie)    => "Rookie"
  :habit(:sophomore) => "Sophomore"
  :habit(:veteran)   => "Veteran"
  :ball              => "Give ball"
  :move              => "Move"
  :remove            => "Remove"
}
