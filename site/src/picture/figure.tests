// A player's step follows his displayed habit, so each figure has to look like what he is. These
// tests read the shapes, and test/colors.py reads the colors that the styles give them.
import test_tabs { BrowserTab, css, open_tab }
import ../page_helpers { make_move, place_of, play_solution, play_spelled }
import ../playbook
import ../position { Player, Position }
import ../possession { Possession }

with test_tabs

const parts: [Str] = ["hair", "headband", "beard", "brows"]

table parts_worn(habit: Habit) -> Str {
  :rookie    => "hair"
  :sophomore => "hair headband"
  :veteran   => "beard brows"
}

// A ring is drawn with arcs, a cross with two strokes, and a star with one closed outline.
fn shape_of(path: Str) -> Str {
  if path.has('a') {
    "ring"
  } else if path.has('m') {
    "cross"
  } else if path.has('Z') {
    "star"
  } else {
    path
  }
}

table emblem_worn(role: Role) -> Str {
  :teammate => "ring"
  :defender => "cross"
  :shooter  => "star"
}

fn expect_look(tab: BrowserTab, figure: Str, role: Role, habit: Habit) {
  expect (tab.attribute(css(figure), "class") else "").starts_with(
    "figure {role.name} {habit.name} "
  )
  expect parts.filter(part => tab.count(css("{figure} .{part}")) == 1).join(" ")
    == parts_worn(habit)
  expect shape_of(tab.attribute(css("{figure} .emblem"), "d") else "") == emblem_worn(role)
}

// Each figure is found by where he's drawn, and not by his label.
fn expect_court(tab: BrowserTab, position: Position) {
  expect tab.count(css("#court .figure")) == position.players.size
  for player in position.players {
    (x, y) = (player.square.column * 100 + 50, player.square.row * 100 + 50)
    figure = "#court .figure[transform='translate({x}.0 {y}.0)']"
    expect_look(tab, figure, player.role, player.habit)
    expect tab.attribute(css(figure), "aria-label") == words.describe(player)
  }
}

test "in every set play, each figure wears the look of his own habit and team" {
  set_time_limit(120s)
  tab = open_tab("/")
  for i, entry in playbook.entries {
    tab.click("Playbook")
    tab.click(css(".tile[href='?play={i + 1}']"))
    expect_court(tab, entry.play.start)
  }
}

// These plays are full of sophomores, who change their look as they learn.
test "each figure's look keeps up with his habit after every pass, and after a restart" {
  set_time_limit(120s)
  spelling = each("16", "21", "hard-42")
  play = play_spelled(spelling)
  tab = open_tab("/?play={spelling}")
  var possession = Possession(play.start)
  play_solution(tab, play, after_each: move => {
    expect possession.make(move)
    expect_court(tab, possession.position() else panic("a solution keeps the ball"))
  })

  tab.click("Restart")
  expect_court(tab, play.start)
}

test "a sophomore who has been fooled is drawn as a veteran, until that's undone" {
  tab = open_tab("/?play=13")
  make_move(tab, "left", "up-left")
  expect place_of(tab, "veteran defender on C6") == "translate(250.0 550.0)"
  expect tab.count(css("#court .headband")) == 0 and tab.count(css("#court .beard")) == 2
  tab.click("Undo")
  expect tab.count(css("#court .headband")) == 2 and tab.count(css("#court .beard")) == 0
}

test "the legend shows each look beside its own name" {
  tab = open_tab("/")
  expect tab.texts(css(".legend strong")) == ["Shooter", "Rookie", "Veteran", "Sophomore"]
  expect_look(tab, ".legend li:nth-child(1) .figure", :shooter, :rookie)
  expect_look(tab, ".legend li:nth-child(2) .figure", :defender, :rookie)
  expect_look(tab, ".legend li:nth-child(3) .figure", :defender, :veteran)
  expect_look(tab, ".legend li:nth-child(4) .figure", :defender, :sophomore)
}
