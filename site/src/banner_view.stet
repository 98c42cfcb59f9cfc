// The banner that lies over the picture, to announce how a possession has ended.
import ./banner { News }
import ./game
import ./picture/arena
import ./projector

pub view Banner() {
  if current_news() is some(news) {
    // The key plays the animation again for each new banner.
    <p
      class="banner"
      class.good={news.is_good}
      class.long={news.is_long()}
      style.top="{percent_down()}%"
      key={news.words}
    >
      {news.words}
    </p>
  }
}

fn current_news() -> News? {
  if game.is_ball_in_air { return none }
  match game.status {
    :scored if game.is_celebrating => :swish
    :scored if projector.reel == :open => :open
    :scored | :live => none
    :stolen => :stolen
    :out_of_bounds => :out_of_bounds
    :out_of_time => :out_of_time
  }
}

// How far down the picture the banner's middle is.
fn percent_down() -> F64 {
  taker = game.possession.passes.last()?.taker.map(who => game.position.players[who].square)
  (F64(banner.middle(taker)) - arena.top) / arena.height * 100.0
}
