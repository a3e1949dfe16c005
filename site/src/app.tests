// Whole evenings, played on the page. Monday's town is mapped in playing.tests.
import test_tabs { css, wait }
import ./playing {
  count_lit_lamps, lead_ada_home, lead_ben_home, open_game, read_suppers, tap_lamps, win_monday,
}
import ./town/week { Day }

with test_tabs

test "README.md's example wins Monday, for a quick player or an unhurried one" {
  tab = open_game("/?day=monday")
  tap_lamps(tab, "B1 C2")
  wait(each(3s, 15s))
  tap_lamps(tab, "B1 C2 B2")
  wait(2s)
  expect tab.is_visible("Every window is glowing")
  expect tab.is_visible("2 of 2 suppers were still warm.")
}

test "the score counts each child who comes in to a warm supper" {
  tab = open_game()
  expect tab.texts(css(".score")) == ["0 of 2 warm"]
  expect read_suppers(tab) == ["Ada 23s", "Ben 42s"]
  lead_ada_home(tab)
  wait(500ms)
  expect tab.texts(css(".score")) == ["1 of 2 warm"]
  expect read_suppers(tab) == ["Ada warm", "Ben 37s"]
  lead_ben_home(tab)
  expect tab.is_visible("Every window is glowing")
  expect tab.is_visible("2 of 2 suppers were still warm.")
}

test "a late child still goes in, but her supper doesn't count" {
  tab = open_game()
  tap_lamps(tab, "A1 A1")
  wait(14s)
  expect tab.texts(css(".suppers .urgent b")) == ["Ada"]
  wait(9500ms)
  expect read_suppers(tab) == ["Ada cold", "Ben 19s"]
  expect tab.count(css(".urgent")) == 0
  win_monday(tab)
  expect tab.is_visible("Everyone is home at last")
  expect tab.is_visible("1 of 2 suppers was still warm.") and tab.count(css(".bowls .warm")) == 1
  expect tab.texts(css(".sign")) == ["Ada cold", "Ben ✓"]
  expect tab.count(css(".house.seated")) == 2 and tab.name_of(css(".house.warm")) == "Ben's house"
}

test "a supper's bar shows how much of its heat is left" {
  tab = open_game()
  tap_lamps(tab, "A1")
  wait(10_400ms)
  expect tab.attribute(css(".sky .heat"), "style") == "width: 75%;"
}

test "night ends the evening, and the lamps then do nothing until the next try" {
  tab = open_game()
  tap_lamps(tab, "A1")
  wait(51s)
  expect tab.count(css(".result")) == 0
  wait(2s)
  expect tab.is_visible("Night fell before everyone was in")
  expect tab.is_visible("0 of 2 suppers were still warm.")
  tap_lamps(tab, "B2")
  expect count_lit_lamps(tab) == 1
  tab.click("Try again")
  wait(5s)
  expect count_lit_lamps(tab) == 0 and read_suppers(tab) == ["Ada 23s", "Ben 42s"]
}

test "the clock keeps time on a screen whose frames don't line up with its ticks" {
  tab = open_game()
  tab.set_frame_rate(each(7, 30, 60, 144))
  tap_lamps(tab, "A1")
  wait(4900ms)
  expect read_suppers(tab) == ["Ada 19s", "Ben 38s"]
  wait(500ms)
  expect read_suppers(tab) == ["Ada 18s", "Ben 37s"]
}

test "suppers keep during a pause, even if a lamp is tapped, and cool again after it" {
  tab = open_game()
  tap_lamps(tab, "A1")
  wait(1500ms)
  tab.click("Pause")
  wait(60s)
  expect read_suppers(tab) == ["Ada 22s", "Ben 41s"]
  tap_lamps(tab, "A1")
  wait(2s)
  expect read_suppers(tab) == ["Ada 22s", "Ben 41s"]
  tab.click("Resume")
  wait(2s)
  expect read_suppers(tab) == ["Ada 20s", "Ben 39s"]
}

test "suppers keep while the tab is hidden" {
  tab = open_game()
  tap_lamps(tab, "A1")
  wait(1300ms)
  tab.hide()
  wait(60s)
  tab.show()
  wait(200ms)
  expect read_suppers(tab) == ["Ada 22s", "Ben 41s"]
}

test "the lamplighter has every supper warm despite stray taps, and it isn't the player's score" {
  set_time_limit(120s)
  day = Day.all[each(0..7)]
  tab = open_game("/?day={day.name}")
  tap_lamps(tab, "A1")
  wait(2s)
  tab.click("Watch the lamplighter")
  tap_lamps(tab, "A1 A2 A3 B1")
  wait(90s)
  expect tab.is_visible("That's the lamplighter's way")
  expect tab.is_visible("{day.children} of {day.children} suppers were still warm.")
  tab.click("Your turn")
  tap_lamps(tab, "A1")
  expect count_lit_lamps(tab) == 1
  tab.click(css(".today"))
  expect tab.texts(css(".day small"))[Int(day)] == "{day.children} children"
}

test "clicking about at random breaks nothing" {
  set_time_limit(120s)
  open_game(each("/", "/?day=friday", "/?day=friday&season=winter")).run_random_steps(60)
}
