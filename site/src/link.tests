import ./helpers { Seed, copy_of_play, crowded }

test "a link lists the players by row and then by column, and ends with the ball" {
  expect spell(copy_of_play(1)) == "own-C3dr-H3sr-C4tr-F5dr-E6tr-E6"
  expect spell(copy_of_play(24)) == "own-A1dv-B1ts-B4tv-C4ds-H4dv-I4tr-G6ss-H6ds-H7ds-I7ts-B4"
}

test "a link reads back, and doesn't if it's cut short or has more at either end" (seed: Seed) {
  drawing = Drawing.copy_of(crowded(seed)) else panic("it's five on five")
  text = spell(drawing)
  expect parse(text) == drawing
  for size in 0..text.size { expect parse(text[..size]) is none }
  for more in ["-", ".", " ", "-I7", "tr-I7", "é"] {
    expect parse(text + more) is none and parse(more + text) is none
  }
}
