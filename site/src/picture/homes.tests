// Monday's town is mapped in scene.tests.
import test_tabs { BoundingBox, css, wait }
import ../playing { open_game, tap_lamps }

with test_tabs

fn middle(box: BoundingBox) -> (F64, F64) { (box.x + box.width / 2.0, box.y + box.height / 2.0) }

test "a child who's still out hasn't yet reached the middle of his garden path" {
  set_time_limit(120s)
  tab = open_game()
  tab.set_frame_rate(50)
  tap_lamps(tab, "C2")
  wait(3s)

  // Ben walks west, and his lamp is put out a moment too soon.
  tap_lamps(tab, "C2 B2")
  wait(1200ms)
  tap_lamps(tab, "B2")
  wait(1s)
  expect tab.texts(css(".score")) == ["0 of 2 warm"]
  (ben_x, _) = middle(tab.bounding_box(css(".sky .shadow")))
  (path_x, _) = middle(tab.bounding_box(css(".sky .garden-path")))
  expect ben_x > path_x
}
