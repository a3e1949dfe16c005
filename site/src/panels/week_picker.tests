import test_tabs { css, role, wait }
import ../playing { count_lit_lamps, open_game, read_suppers, tap_lamps }

with test_tabs

test "the picker pauses the game, and choosing a day midway starts it afresh" {
  tab = open_game("/?day=sunday")
  tap_lamps(tab, "G4")
  wait(1500ms)
  tab.click(css(".today"))
  wait(60s)
  tab.click("Close")
  expect read_suppers(tab)[..3] == ["Hana 19s", "Ada 22s", "Esi 33s"]
  tab.click(css(".today"))
  tab.click("Monday")
  expect tab.count(css(".lamp")) == 9 and count_lit_lamps(tab) == 0
  expect read_suppers(tab) == ["Ada 23s", "Ben 42s"]
}

test "the picker opens on the season being played, and looking at the other changes nothing" {
  (query, playing, other) =
    each(("day=friday", "Autumn", "Winter"), ("day=friday&season=winter", "Winter", "Autumn"))
  tab = open_game("/?{query}")
  tap_lamps(tab, "A1")
  wait(1s)
  tab.click("Pause")
  before = tab.screen()
  for _ in 0..2 {
    tab.click(css(".today"))
    expect tab.texts(css("[role=tab][aria-selected=true]")) == [playing]
    expect tab.texts(css(".day[aria-current=true] b")) == ["Friday"]
    tab.click(role(:tab, other))
    expect tab.count(css(".day[aria-current=true]")) == 0
    tab.click("Copy a link to this town")
    expect (tab.copied() else "").ends_with("&season=winter") == (playing == "Winter")
    tab.click("Close")
  }

  // The toasts have to go first.
  wait(30s)
  expect tab.screen() == before
}

test "a card opens a town in the season that's being looked at" {
  (query, season, name) =
    each(("day=friday", "Winter", "Winter "), ("day=friday&season=winter", "Autumn", ""))
  (card, title) = each(("Tuesday", "Tuesday"), ("Somewhere new", "Friday no. "))
  tab = open_game("/?{query}")
  tab.click(css(".today"))
  tab.click(role(:tab, season))
  expect tab.texts(css(".day small")).last() == "As hard as {name}Friday"
  tab.click(card)
  chosen = tab.texts(css(".today"))
  expect chosen[0].starts_with("{name}{title}")
  tab.click("Start over")
  expect tab.texts(css(".today")) == chosen
  tab.reload()
  expect tab.texts(css(".today")) == chosen
}

test "the arrow keys go from season to season, and today's card doesn't take the focus" {
  set_time_limit(120s)
  tab = open_game()
  tab.click(css(".today"))
  expect tab.is_focused("Monday")
  tab.focus(role(:tab, "Autumn"))
  for season in ["Winter", "Autumn"] {
    tab.press("right")
    expect tab.is_focused(role(:tab, season))
  }
}

test "choosing a day from another town goes back to the week's own" {
  tab = open_game("/?day=monday&town=2")
  tab.click(css(".today"))
  tab.click("Tuesday")
  expect tab.texts(css(".today")) == ["Tuesday"] and tab.address() == "/?day=tuesday&town=1"
}
