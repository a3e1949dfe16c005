import test_tabs { css }
import ../playing { open_game }

with test_tabs

test "the rules can be opened on a small phone that's held on its side" {
  set_time_limit(120s)
  tab = open_game("/?day=wednesday")
  tab.resize(568, 320)
  button = tab.bounding_box("How to play")
  expect button.x + button.width <= 568.0
}

test "the score and every button are whole and on the screen, at any width from 320" {
  set_time_limit(120s)

  // This is the longest that a town's name can be.
  tab = open_game("/?day=wednesday&town={Int.min_value()}&season={each("autumn", "winter")}")
  height = each(300, 1100)
  for width in 320..=1080 by 20 {
    tab.resize(width, height)
    boxes = tab.bounding_boxes(css("header button, .score"))
    expect boxes.size == 7
    for index, box in boxes {
      expect 0.0 <= box.x and box.x + box.width <= F64(width) and box.width >= 36.0
      expect not boxes[..index].any(other => other.overlaps(box))
    }
  }
}
