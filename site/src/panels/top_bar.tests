import test_tabs { css }
import ../playing { open_game }

with test_tabs

test "the rules can be opened on a small phone that's held on its side" {
  set_time_limit(120s)
  tab = open_game("/?day=wednesday")
  tab.resize(568, 320)
  button = tab.bounding_box("How to play")
  expect button.x + button.width <= 568.0
}
