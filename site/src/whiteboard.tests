import test_tabs { BrowserTab, css, open_blank_tab }
import ./whiteboard_helpers {
  cell, notice, open_whiteboard, pictured, verdict, whiteboard_at, work_on,
}

with test_tabs

test "the whiteboard starts empty, and gives a verdict after each change" {
  tab = whiteboard_at("/")
  expect pictured(tab) == "" and verdict(tab) == "Add a shooter."
  work_on(tab, "H3", ["Shooter"])
  expect pictured(tab) == "H3sr" and verdict(tab) == "Give someone the ball."
  tab.click("Give ball")
  expect verdict(tab) == "The shooter is already open with the ball."
  work_on(tab, "E6", ["Teammate", "Give ball"])
  expect verdict(tab) == "Par 1, with 3 ways to make it."
  work_on(tab, "F5", ["Defender"])
  expect pictured(tab) == "H3sr F5dr E6tr E6" and verdict(tab) == "Par 1, with 4 ways to make it."
}

test "the tray shows what the chosen player is, and says why a tool won't work" {
  tab = whiteboard_at("/")
  pressed = css(".tray [aria-pressed=true] span")
  work_on(tab, "A7", [each("Veteran", "Give ball", "Remove")])
  expect notice(tab) == "Choose a player first." and tab.texts(pressed) == []
  work_on(tab, "A7", ["Teammate", "Sophomore", "Give ball"])
  expect notice(tab) == "" and tab.texts(pressed) == ["Teammate", "Sophomore", "Give ball"]
  tab.click("Defender")
  expect pictured(tab) == "A7ds" and tab.texts(pressed) == ["Defender", "Sophomore"]
}

test "the drawing is kept through a reload, and is the same in every tab" {
  (one, other) = (whiteboard_at("/"), whiteboard_at("/"))
  work_on(one, "H3", ["Shooter", "Veteran"])
  work_on(other, "E6", ["Teammate", "Give ball"])
  expect pictured(one) == "H3sv E6tr E6" and verdict(one) == "Par 1, with 3 ways to make it."
  one.reload()
  open_whiteboard(one)
  expect pictured(one) == "H3sv E6tr E6" and verdict(one) == "Par 1, with 3 ways to make it."
}

test "a saved drawing that breaks the rules isn't shown" {
  (second, shown) = each((`"defender"`, "A1sr B1dr"), (`"shooter"`, ""), ("7", ""))
  players = [(`"shooter"`, 0), (second, 1)].map(
    ((role, column)) => `{"role":ROLE,"habit":"rookie","square":{"column":COLUMN,"row":0}}`
      .replace("ROLE", role)
      .replace("COLUMN", "{column}")
  )
  tab = open_blank_tab()
  tab.store(:local, "whiteboard", "\{\"players\":[{players.join(",")}]}")
  tab.visit("/")
  open_whiteboard(tab)
  expect pictured(tab) == shown
}

test "a play can still be drawn when nothing can be saved" {
  tab = whiteboard_at("/")
  tab.set_storage_full(true)
  work_on(tab, "H3", ["Shooter"])
  work_on(tab, "E6", ["Teammate", "Give ball"])
  expect pictured(tab) == "H3sr E6tr E6" and verdict(tab) == "Par 1, with 3 ways to make it."
}
