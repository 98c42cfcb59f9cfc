import test_tabs { open_tab }
import ./helpers { from_diagram }
import ./pass { Move }

fn heard(diagram: Str, move: Move, times: Int) -> List<Sound> {
  cues(:last_pass, List.filled(times, Pass(from_diagram(diagram), move))).map(cue => cue.sound)
}

test "a pass ends with a thump, a whistle or the buzzer" {
  expect heard("Br .. Or", Move { look: :left, throw: :right }, 1) == [:whoosh, :thump]
  expect heard("Br .. Or", Move { look: :left, throw: :right }, 4) == [:whoosh, :buzzer]
  expect heard("Br .. Sr", Move { look: :left, throw: :right }, 4) == [:whoosh, :thump]
  expect heard("Br .. Or", Move { look: :down, throw: :right }, 1) == [:squeak, :whoosh, :whistle]
}

test "the sound stays off once it has been turned off" with test_tabs {
  tab = open_tab("/")
  expect tab.attribute("Sound", "aria-pressed") == "true"
  tab.click("Sound")
  tab.reload()
  expect tab.attribute("Sound", "aria-pressed") == "false"
}
