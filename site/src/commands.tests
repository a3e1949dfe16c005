import test_tabs { css, role, wait }
import ./playing {
  coach_says, count_lit_lamps, open_game, read_suppers, read_week, tap_lamps, win_monday,
}

with test_tabs

test "Monday can be won, and Tuesday begun, by the keyboard alone" {
  tab = open_game()
  for keys in ["right space", "space down enter", "space right space", "space left space"] {
    for key in keys.split(' ') { tab.press(key) }
    wait(3s)
  }

  // This was meant for the last lamp, and mustn't skip the result.
  tab.press("space")
  expect tab.is_visible("2 of 2 suppers were still warm.")
  for key in ["tab", "tab", "enter"] { tab.press(key) }
  expect tab.texts(css(".today")) == ["Tuesday"]
}

test "the arrows stop at the town's edge, and start again in a smaller town" {
  tab = open_game("/?day=sunday")
  tab.press_in("Lamp G4", "right")
  expect tab.is_focused("Lamp G4")
  tab.press("e")
  tab.click("Monday")
  tab.press("down")
  expect tab.is_focused("Lamp A2")
}

test "each arrow goes the way it points, even when the town is turned upright" {
  (width, height, lamps) =
    each((1280, 800, ["C2", "C3", "B3", "B2"]), (390, 844, ["B3", "C3", "C2", "B2"]))
  tab = open_game()
  tab.resize(width, height)
  tab.focus("Lamp B2")
  for index, key in ["right", "down", "left", "up"] {
    tab.press(key)
    expect tab.is_focused("Lamp {lamps[index]}")
  }

  // These belong to the browser.
  for key in ["alt+right", "ctrl+right", "meta+right"] { tab.press(key) }
  expect tab.is_focused("Lamp B2")
}

test "holding Space switches a lamp just once" {
  tab = open_game()
  tab.focus("Lamp A1")
  tab.key_down("space")
  tab.key_repeat("space")
  tab.key_up("space")
  expect count_lit_lamps(tab) == 1
}

test "P pauses and resumes, and R starts over" {
  tab = open_game()
  tap_lamps(tab, "A1")
  tab.press("p")
  expect tab.is_visible("Resume")
  tab.press("p")
  expect tab.is_enabled("Pause")
  tab.press("r")
  expect count_lit_lamps(tab) == 0
}

test "the game stays paused if P is held a little too long" {
  tab = open_game()
  tap_lamps(tab, "A1")
  tab.key_down("p")
  tab.key_repeat("p")
  tab.key_up("p")
  wait(60s)
  expect read_suppers(tab) == ["Ada 23s", "Ben 42s"]
}

// What the page shows after a key is held down in the middle of an evening.
fn screen_after_holding(key: Str, repeats: Int) -> Text {
  tab = open_game()
  tap_lamps(tab, "A1")
  tab.key_down(key)
  wait(1400ms)
  for _ in 0..repeats { tab.key_repeat(key) }
  tab.key_up(key)
  wait(1s)
  tab.screen()
}

test "holding any key but an arrow does just what pressing it once does" {
  set_time_limit(120s)
  keys: List<Text> = all.map(command => Text(command.keys)) + ["space", "enter"]
  key = keys[each(0..keys.size)]
  expect screen_after_holding(key, 1) == screen_after_holding(key, 0)
}

test "P doesn't start the clock before the first tap, or hide the result" {
  tab = open_game()
  for _ in 0..2 { tab.press("p") }
  wait(3s)
  expect read_suppers(tab) == ["Ada 23s", "Ben 42s"]
  win_monday(tab)
  tab.press("p")
  expect tab.is_visible("2 of 2 suppers were still warm.")
}

test "L calls the lamplighter, and ? opens the rules" {
  tab = open_game()
  tab.press("l")
  expect coach_says(tab).starts_with("This is how the old lamplighter does it.")
  tab.press("?")
  expect tab.is_visible(role(:dialog, "The rules"))
}

test "suppers keep while the rules are being read" {
  tab = open_game()
  tap_lamps(tab, "A1")
  tab.click("How to play")
  expect tab.is_visible(role(:dialog, "The rules"))
  tab.press("p")
  wait(60s)
  tab.click("Got it")
  expect read_suppers(tab) == ["Ada 23s", "Ben 42s"]
}

test "the lamplighter waits while the rules are read, and P sends him on" {
  tab = open_game()
  tab.set_frame_rate(50)
  tab.press("l")
  wait(2020ms)
  tab.click("How to play")
  wait(30s)
  tab.click("Got it")
  expect read_suppers(tab) == ["Ada 21s", "Ben 40s"]
  expect coach_says(tab) == "Paused, and the suppers will keep. Tap a lamp or Resume to carry on."
  tab.set_frame_rate(10)
  tab.press("p")
  wait(15s)
  expect tab.is_visible("2 of 2 suppers were still warm.")
  expect read_week(tab, ".day small")[0] == "2 children"
}
