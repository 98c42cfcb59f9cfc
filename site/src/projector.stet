// Runs the film. The game has already moved on by then, so stopping a film loses nothing.
import ./film { Reel }

// What's showing, if anything is, and how far through it we are.
pub var reel: Reel? = none
pub var progress = 0.0

pub action show(reels: List<Reel>, passes: Size) {
  restart if running

  for next in reels { await run(next, next.seconds(passes)) }
  @reel = none
}

pub fn stop() {
  show.stop()
  @reel = none
}

fn run(next: Reel, seconds: F64) {
  @reel = next
  @progress = 0.0
  var last_frame = await Window.next_frame()
  while @progress < 1.0 {
    now = await Window.next_frame()

    // A hidden tab gets no frames, so a long gap counts as a short one.
    @progress = min(@progress + min(now - last_frame, 100.0) / 1000.0 / seconds, 1.0)
    last_frame = now
  }
}
