// The question that's asked before a drawn play is removed.
import browser
import page { Rect }
import widgets/dialog

// Where the question goes. `zoom` is how far a pinch has enlarged the page.
data Room { area: Rect, zoom: F64 }

// The larger of the parts of the screen above and below the bin, so that pressing there again can't
// answer. It's all in sight, or a zoomed page would slide to show Keep, and bring Remove with it.
fn room_beside(bin_id: Str) -> Room {
  bin = page.rect(page.id_selector(bin_id)) else panic("the bin stays while its question is open")
  screen = window.visual_viewport else panic("a page that's showing has a viewport")
  (top, bottom) = (screen.offset_top, screen.offset_top + screen.height)
  (from, to) = if bin.y - top > bottom - (bin.y + bin.height) {
    (top, min(bin.y, bottom))
  } else {
    (max(bin.y + bin.height, top), bottom)
  }

  area = Rect { x: screen.offset_left, y: from, width: screen.width, height: to - from }
  Room { area, zoom: screen.scale }
}

// The children show which play is meant. The dialog itself is an invisible frame that fills the
// room, and undoes the zoom for the card inside it.
pub view Question(bin_id: Str, children: view(), on.keep, on.remove) {
  var room = room_beside(bin_id)

  task follow_window {
    loop {
      await Window.wait_for(["resize"])
      @room = room_beside(bin_id)
    }
  }

  <dialog.AlertDialog
    class="removal"
    aria-labelledby="removal-title"
    aria-describedby="removal-play"
    style.left="{@room.area.x}px"
    style.top="{@room.area.y}px"
    style.width="{@room.area.width * @room.zoom}px"
    style.height="{@room.area.height * @room.zoom}px"
    style.scale="{1.0 / @room.zoom}"
    // A stray press outside the card would take the focus from Keep.
    on.mousedown={if event.target_is_self { event.prevent_default() }}
    on.close={on.keep()}
  >
    <div>
      <h2 id="removal-title">"Remove this play and its stars?"</h2>
      <div id="removal-play">children()</div>
      <footer>
        <button class="ordinary" autofocus on.click={on.keep()}>"Keep"</button>
        <button class="danger" on.click={on.remove()}>"Remove"</button>
      </footer>
    </div>
  </dialog.AlertDialog>
}
