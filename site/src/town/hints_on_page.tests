// Where Monday's hints show. These are apart from hints.tests, which is quicker without the page.
import test_tabs { css, wait }
import ../playing { open_game, pause_after_lighting, tap_lamps }

with test_tabs

test "doing what Monday's hints say wins the evening, and Tuesday has none" {
  tab = open_game()
  var said = List<Text>()
  while tab.count(css(".lamp .hint")) == 1 {
    said.extend(tab.texts(css(".hint")))
    tab.click(css(".hint"))
    wait(3s)
  }

  expect said[..3] == ["Light me", "Put me out", "Light me"]
  expect tab.is_visible("2 of 2 suppers were still warm.")
  tab.click("On to Tuesday")
  expect tab.count(css(".hint")) == 0
}

test "Monday points out no taps during a pause, and does again after it" {
  tab = pause_after_lighting("B1")
  expect tab.count(css(".hint")) == 0
  tab.click("Resume")
  expect tab.texts(css(".hint")) == ["Put me out"]
}

test "winter points out no taps, even on Monday" {
  tab = open_game("/?season=winter")
  expect tab.count(css(".hint")) == 0
  tap_lamps(tab, "B1")
  wait(3s)
  expect tab.count(css(".hint")) == 0
}
