import test_tabs { BrowserTab, css, wait }
import ../playing { bring_ben_in, lead_ada_home, open_game, tap_lamps }

with test_tabs

fn coach_says(tab: BrowserTab) -> Text { tab.texts(css(".coach"))[0] }

test "the coach explains a tie, a blown fuse and a supper that's going cold" {
  tab = open_game()
  expect coach_says(tab).starts_with("Supper's ready!")
  tap_lamps(tab, "C3 B3")
  expect coach_says(tab) == "2 children are still out."
  wait(2s)
  expect coach_says(tab) == "Ben can't choose between equally bright lamps. Put one out."
  tap_lamps(tab, "A2 A3")
  expect coach_says(tab) == "Pop! The round fuse allows only 3 lamps at a time. It's being mended."
  wait(12s)
  expect coach_says(tab) == "Ada's supper is nearly cold!"
  lead_ada_home(tab)
  expect coach_says(tab) == "1 child is still out."
}

test "the coach says when no supper is left to save, and the evening goes on until night" {
  tab = open_game()
  bring_ben_in(tab)
  wait(17s)
  expect coach_says(tab) == "Ada's supper is nearly cold!"
  wait(2s)
  expect coach_says(tab) == "No suppers are left to save. Bring the others in, or start over."
  wait(27s)
  expect coach_says(tab) == "No suppers are left to save. Bring the others in, or start over."
  expect tab.count(css(".result")) == 0
  wait(2s)
  expect tab.is_visible("Night fell before everyone was in")
}

const ben_is_near = "Ben is nearly home. Light a lamp beyond the door."

// Ben sets off for B2, twenty paces from his door, and the lamp is put out after this long.
fn stop_ben_short(time: Duration) -> BrowserTab {
  tab = open_game()
  tab.set_frame_rate(50)
  tap_lamps(tab, "C2")
  wait(3s)
  tap_lamps(tab, "C2 B2")
  wait(time)
  tap_lamps(tab, "B2")
  tab
}

test "the coach says how to bring in a child who has stopped just short of his door" {
  tab = stop_ben_short(1200ms)
  expect coach_says(tab) == ben_is_near
  wait(10_800ms)
  expect tab.texts(css(".suppers .urgent b")) == ["Ada"] and coach_says(tab) == ben_is_near
  tap_lamps(tab, "B2")
  wait(1s)
  expect tab.texts(css(".score")) == ["1 of 2 warm"]
  expect coach_says(tab) == "Ada's supper is nearly cold!"
}

test "doing what Monday's hints say wins the evening, and Tuesday has none" {
  tab = open_game()
  var said = List<Text>()
  while tab.count(css(".lamp .hint")) == 1 {
    said.extend(tab.texts(css(".hint")))
    tab.click(css(".hint"))
    wait(3s)
  }

  expect said[..3] == ["Light me", "Put me out", "Light me"]
  expect tab.is_visible("2 of 2 suppers were still warm.")
  tab.click("On to Tuesday")
  expect tab.count(css(".hint")) == 0
}
