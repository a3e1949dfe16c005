import test_tabs { BrowserTab, css, role, wait }
import ../playing { count_lit_lamps, open_game, read_suppers, tap_lamps, win_monday }

with test_tabs

fn roads(tab: BrowserTab) -> Text? { tab.attribute(css(".road"), "d") }

test "a perfect evening leads on to the next, which is where a later visit begins" {
  tab = open_game()
  win_monday(tab)
  tab.click("On to Tuesday")
  expect tab.texts(css(".today, .score")) == ["Tuesday", "0 of 3 warm"]
  tab.visit("/")
  expect tab.texts(css(".today")) == ["Tuesday"]
  tab.click(css(".today"))
  expect tab.texts(css(".day small"))[..2] == ["Best: 2 of 2", "3 children"]
}

test "a worse evening, played at the same time in another tab, leaves the best score alone" {
  set_time_limit(120s)
  (tab, other) = (open_game(), open_game())
  tap_lamps(other, "A1")
  win_monday(tab)
  wait(50s)
  expect other.is_visible("0 of 2 suppers were still warm.")
  other.click(css(".today"))
  expect other.texts(css(".day small"))[0] == "Best: 2 of 2"
}

test "the picker pauses the game, and choosing a day midway starts it afresh" {
  tab = open_game("/?day=sunday")
  tap_lamps(tab, "G4")
  wait(1500ms)
  tab.click(css(".today"))
  wait(60s)
  tab.click("Close")
  expect read_suppers(tab)[..3] == ["Hana 19s", "Ada 22s", "Esi 33s"]
  tab.click(css(".today"))
  tab.click("Monday")
  expect tab.count(css(".lamp")) == 9 and count_lit_lamps(tab) == 0
  expect read_suppers(tab) == ["Ada 23s", "Ben 42s"]
}

test "the picker opens on the season being played, and looking at the other changes nothing" {
  (query, playing, other) =
    each(("day=friday", "Autumn", "Winter"), ("day=friday&season=winter", "Winter", "Autumn"))
  tab = open_game("/?{query}")
  tap_lamps(tab, "A1")
  wait(1s)
  tab.click("Pause")
  before = tab.screen()
  for _ in 0..2 {
    tab.click(css(".today"))
    expect tab.texts(css("[role=tab][aria-selected=true]")) == [playing]
    expect tab.texts(css(".day[aria-current=true] b")) == ["Friday"]
    tab.click(role(:tab, other))
    expect tab.count(css(".day[aria-current=true]")) == 0
    tab.click("Copy a link to this town")
    expect (tab.copied() else "").ends_with("&season=winter") == (playing == "Winter")
    tab.click("Close")
  }

  // The toasts have to go first.
  wait(30s)
  expect tab.screen() == before
}

test "a card opens a town in the season that's being looked at" {
  (query, season, name) =
    each(("day=friday", "Winter", "Winter "), ("day=friday&season=winter", "Autumn", ""))
  (card, title) = each(("Tuesday", "Tuesday"), ("Somewhere new", "Friday no. "))
  tab = open_game("/?{query}")
  tab.click(css(".today"))
  tab.click(role(:tab, season))
  expect tab.texts(css(".day small")).last() == "As hard as {name}Friday"
  tab.click(card)
  chosen = tab.texts(css(".today"))
  expect chosen[0].starts_with("{name}{title}")
  tab.click("Start over")
  expect tab.texts(css(".today")) == chosen
  tab.reload()
  expect tab.texts(css(".today")) == chosen
}

test "the arrow keys go from season to season, and today's card doesn't take the focus" {
  set_time_limit(120s)
  tab = open_game()
  tab.click(css(".today"))
  expect tab.is_focused("Monday")
  tab.focus(role(:tab, "Autumn"))
  for season in ["Winter", "Autumn"] {
    tab.press("right")
    expect tab.is_focused(role(:tab, season))
  }
}

test "a new town outlasts a reload, and its link shows a friend the same streets" {
  tab = open_game("/?day=friday")
  usual = roads(tab)
  tab.click(css(".today"))
  tab.click("Somewhere new")
  fresh = roads(tab)
  expect fresh != usual
  title = tab.texts(css(".today"))[0]
  number = title.strip_prefix("Friday no. ") else panic("it isn't a Friday")
  expect number.size == 5
  tab.reload()
  expect roads(tab) == fresh

  tab.click(css(".today"))
  tab.click("Copy a link to this town")
  link = tab.copied() else panic("nothing was copied")
  expect link.ends_with("/?day=friday&town={number}")
  expect roads(open_game("/?{link.cut('?').1 else ""}")) == fresh
}

// Like the fingerprints in town/town.tests, this was recorded from the first version of the game.
test "a link that was shared long ago opens the same town, with the same suppers" {
  tab = open_game("/?day=friday&town=70001")
  expect tab.texts(css(".today")) == ["Friday no. 70001"]
  expect roads(tab)
    == "M0 0L480 0M640 0L800 0M0 0L0 160M160 0L160 480M160 160L800 160M320 0L320 480"
      + "M480 0L480 320M640 0L640 320M320 320L800 320M800 160L800 480M0 320L0 480M0 480L640 480"
  expect tab.texts(css(".sign")) == ["Ada 83", "Ben 59", "Cleo 48", "Dev 31", "Esi 54", "Finn 72"]
}

test "another town's score isn't counted as the week's" {
  tab = open_game("/?day=monday&town=2")
  tap_lamps(tab, "A1 A1")
  wait(70s)
  expect tab.is_visible("Another town")
  tab.click(css(".today"))
  expect tab.texts(css(".day small"))[0] == "2 children"
}

test "choosing a day from another town goes back to the week's own" {
  tab = open_game("/?day=monday&town=2")
  tab.click(css(".today"))
  tab.click("Tuesday")
  expect tab.texts(css(".today")) == ["Tuesday"] and tab.address() == "/?day=tuesday&town=1"
}

test "a winter link opens the autumn town of that day and number, and is copied with its season" {
  set_time_limit(120s)
  autumn = open_game("/?day=sunday&town=48213")
  winter = open_game("/?day=sunday&town=48213&season=winter")
  expect winter.texts(css(".today")) == ["Winter Sunday no. 48213"]
  expect roads(winter) == roads(autumn)
    and winter.texts(css(".limit")) == autumn.texts(css(".limit"))
  expect winter.texts(css(".sign")) != autumn.texts(css(".sign"))

  // A screen's first line is its address.
  spring = open_game("/?day=sunday&town=48213&season=spring")
  expect spring.screen().lines()[1..] == autumn.screen().lines()[1..]

  first_seen = winter.screen()
  winter.click(css(".today"))
  winter.click("Copy a link to this town")
  link = winter.copied() else panic("nothing was copied")
  expect link.ends_with("/?day=sunday&town=48213&season=winter")
  expect open_game("/?{link.cut('?').1 else ""}").screen() == first_seen
}

test "a link with a season but no day opens its Monday" {
  (query, title) = each(
    ("season=winter", "Winter Monday"),
    ("season=winter&town=42", "Winter Monday no. 42"),
    ("season=autumn", "Monday"),
    ("season=Winter", "Monday"),
  )

  expect open_game("/?{query}").texts(css(".today")) == [title]
}

test "a broken link opens Monday" {
  tab = open_game(each("/?day=someday&town=x", "/?town=99999999999999999999999", "/?day=&town="))
  expect tab.texts(css(".today")) == ["Monday"]
}

test "any whole number names a town" {
  number = each(0, -7, Int.max_value())
  expect open_game("/?town={number}").texts(css(".today")) == ["Monday no. {number}"]
}
