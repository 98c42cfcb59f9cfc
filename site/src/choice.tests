test "a rematch's address is its play's with a prefix, and reads back" {
  own = each("1", "24", "easy-3", "hard-42", "own-H3sr-F5dr-E6tr-E6")
  rematch = parse(own)?.as_rematch() else panic("it has a rematch")
  expect rematch.address() == "?play=rematch-{own}" and parse("rematch-{own}") == rematch
}

test "no two plays or rematches share a hint" {
  owns = List.filled_by(24, i => "{i + 1}")
    + ["easy-3", "medium-3", "easy-33", "own-H3sr-F5dr-E6tr-E6", "own-H3ss-F5dr-E6tr-E6"]
  spellings = owns + owns.map(own => "rematch-{own}") + ["own-H3sv-F5dv-E6tv-E6"]
  expect Set.of(spellings.filter_map(spelling => parse(spelling)?.saved_name())).size
    == spellings.size
}

expect parse("rematch-".repeat(100000) + "7") is none
