// Runs the film. The game has already moved on by then, so stopping a film loses nothing.
import ./film { Reel }
import ./pass { Pass }
import ./soundtrack
import ./speaker

// What's showing, if anything is, and how far through it we are.
pub var reel: Reel? = none
pub var progress = 0.0

pub action show(reels: List<Reel>, passes: List<Pass>) {
  restart if running

  for next in reels { await run(next, passes) }
  @reel = none
}

pub fn stop() {
  show.stop()
  @reel = none
}

fn run(next: Reel, passes: [Pass]) {
  (seconds, cues) = (next.seconds(passes.size), soundtrack.cues(next, passes))
  @reel = next
  @progress = 0.0
  var last_frame = await Window.next_frame()
  while @progress < 1.0 {
    now = await Window.next_frame()

    reached = copy @progress

    // A hidden tab gets no frames, so a long gap counts as a short one.
    @progress = min(@progress + min(now - last_frame, 100.0) / 1000.0 / seconds, 1.0)
    last_frame = now
    for cue in cues {
      if reached < cue.at <= @progress { speaker.play(cue.sound) }
    }
  }
}
