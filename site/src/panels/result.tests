import test_tabs { css, wait }
import ../playing { coach_says, count_lit_lamps, open_game, tap_lamps }

with test_tabs

test "Winter Sunday, and any town outside the weeks, leads on to a new town that's just as hard" {
  set_time_limit(120s)
  (address, day) = each(
    ("/?day=sunday&season=winter", "Winter Sunday"),
    ("/?day=sunday&town=2", "Sunday"),
    ("/?day=monday&town=2", "Monday"),
    ("/?day=monday&town=2&season=winter", "Winter Monday"),
  )

  tab = open_game(address)
  tab.set_frame_rate(4)
  tab.click("Watch the lamplighter")
  expect tab.count(css(".hint")) == 0
  wait(70s)
  expect tab.texts(css(".result .primary")) == ["Your turn"]
  tab.click("Another town")
  title = tab.texts(css(".today"))[0]
  expect title.strip_prefix("{day} no. ") is some(number) and number.size == 5
  tap_lamps(tab, "A1")
  expect count_lit_lamps(tab) == 1
}

test "the autumn week's Sunday leads on to winter" {
  set_time_limit(120s)
  tab = open_game("/?day=sunday")
  tab.set_frame_rate(4)
  tab.click("Watch the lamplighter")
  wait(70s)
  expect tab.texts(css(".result button")) == ["Your turn", "On to winter"]
  tab.click("On to winter")
  expect tab.texts(css(".today")) == ["Winter Monday"]
  expect tab.address() == "/?day=monday&town=1&season=winter"
}

test "the lamplighter's Winter Saturday leads on to a fresh Winter Sunday" {
  set_time_limit(120s)
  tab = open_game("/?day=saturday&season=winter")
  tab.set_frame_rate(4)
  tab.click("Watch the lamplighter")
  wait(90s)
  expect tab.is_visible("7 of 7 suppers were still warm.")
  expect tab.texts(css(".result button")) == ["Your turn", "On to Sunday"]
  tab.click("On to Sunday")
  expect tab.address() == "/?day=sunday&town=1&season=winter" and count_lit_lamps(tab) == 0
  expect coach_says(tab).starts_with("It's the longest night")
}
