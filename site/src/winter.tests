// Winter evenings, played on the page. Monday's town is mapped in playing.tests, and in
// winter Ada's supper starts with 20 seconds and Ben's with 35.
import test_tabs { BrowserTab, css, role, wait }
import ./picture/lamps { name_of }
import ./playing { coach_says, open_game, read_suppers, read_week, tap_lamps }
import ./town/families { Family }
import ./town/puzzle { Puzzle }
import ./town/week { Day, home_town }

with test_tabs

// A frame for each tick lets a test stop at any of them.
fn open_winter(day: Str = "monday") -> BrowserTab {
  tab = open_game("/?day={day}&season=winter")
  tab.set_frame_rate(50)
  tab
}

// The children who are shown in the dark. The list, their house and they themselves have to agree.
fn chilled(tab: BrowserTab) -> List<Text> {
  var names = List<Text>()
  for family in Family.all {
    is_listed = tab.texts(css("li.{family.name} strong")) == ["×3"]
    expect (tab.texts(css(".{family.name} .chill")) == ["×3"]) == is_listed
    expect (tab.count(css(".{family.name} .open-door")) == 1) == is_listed
    expect (tab.count(css(".{family.name}.shivering .shivers")) == 1) == is_listed
    if is_listed { names.push(family.child) }
  }

  names
}

test "the dark costs three seconds for one, but not before the first tap or during a pause" {
  tab = open_winter()
  wait(5s)
  expect read_suppers(tab) == ["Ada 20s ×3", "Ben 35s ×3"]
  tap_lamps(tab, "A1 A1")
  wait(2020ms)
  expect read_suppers(tab) == ["Ada 14s ×3", "Ben 29s ×3"] and chilled(tab) == ["Ada", "Ben"]
  expect tab.texts(css(".sign")) == ["Ada 14", "Ben 29"]
  expect coach_says(tab) == "Ada is in the dark, and supper is cooling fast."
  tab.click("Pause")
  wait(5s)
  expect read_suppers(tab) == ["Ada 14s ×3", "Ben 29s ×3"]
}

test "in autumn, the dark costs nothing extra" {
  tab = open_game()
  tab.set_frame_rate(50)
  tap_lamps(tab, "A1 A1")
  wait(2020ms)
  expect read_suppers(tab) == ["Ada 21s", "Ben 40s"] and chilled(tab).is_empty()
}

test "a child who's under a lamp or in a tie is in the light" {
  (lamps, activity, remark) = each(
    ("B1", "under_a_lamp", "Ben is in the dark, and supper is cooling fast."),
    ("A1 C1", "torn", "Ada can't choose between equally bright lamps. Put one out."),
  )

  tab = open_winter()
  tap_lamps(tab, lamps)
  wait(3060ms)
  expect read_suppers(tab) == ["Ada 16s", "Ben 26s ×3"] and chilled(tab) == ["Ben"]
  expect tab.count(css(".child.coral.{activity}")) == 1 and coach_says(tab) == remark
}

test "a lamp doesn't help for its first half second, and a blown fuse leaves everyone in the dark" {
  tab = open_winter()
  tap_lamps(tab, "B1 C2")
  wait(480ms)
  expect chilled(tab) == ["Ada", "Ben"]
  wait(2020ms)
  expect read_suppers(tab) == ["Ada 17s", "Ben 32s"] and chilled(tab).is_empty()
  tap_lamps(tab, "A3 A2")
  wait(2s)
  expect read_suppers(tab) == ["Ada 11s ×3", "Ben 26s ×3"] and coach_says(tab).starts_with("Pop!")
}

test "winning Winter Monday leads on to Winter Tuesday, and is winter's best score alone" {
  tab = open_winter()
  tap_lamps(tab, "B1 C2")
  wait(3s)
  tap_lamps(tab, "B1 C2 B2")
  wait(1200ms)
  expect tab.texts(css(".score")) == ["0 of 2 warm"]
  wait(100ms)
  expect tab.is_visible("2 of 2 suppers were still warm.") and chilled(tab).is_empty()
  tab.click("On to Tuesday")
  expect tab.texts(css(".today")) == ["Winter Tuesday"]
  tab.click(css(".today"))
  expect tab.texts(css(".day small"))[0] == "Best: 2 of 2"
  tab.click(role(:tab, "Autumn"))
  expect tab.texts(css(".day small"))[0] == "2 children"
}

test "in the dark a supper lasts a third of its time, and night falls ten seconds after the last" {
  set_time_limit(120s)
  tab = open_winter()
  tap_lamps(tab, "A1 A1")
  wait(6600ms)
  expect read_suppers(tab) == ["Ada 1s ×3", "Ben 16s ×3"]
  wait(200ms)
  expect read_suppers(tab) == ["Ada cold", "Ben 15s ×3"] and chilled(tab) == ["Ben"]
  expect coach_says(tab) == "Ben is in the dark, and supper is cooling fast."
  wait(4800ms)
  expect read_suppers(tab) == ["Ada cold", "Ben 1s ×3"]
  wait(200ms)
  expect coach_says(tab) == "No suppers are left to save. Bring the others in, or start over."
  expect read_week(tab, ".day small")[0] == "Best: 0 of 2" and chilled(tab).is_empty()
  tab.click("Resume")
  wait(9800ms)
  expect tab.count(css(".result")) == 0
  wait(200ms)
  expect tab.is_visible("Night fell before everyone was in")
}

test "the lamplighter has every supper warm in a linked winter town, and no card changes" {
  set_time_limit(120s)
  tab = open_game("/?day=sunday&town=48213&season=winter")
  tab.set_frame_rate(4)
  tab.click("Watch the lamplighter")
  wait(90s)
  expect tab.is_visible("8 of 8 suppers were still warm.")
  expect tab.texts(css(".today")) == ["Winter Sunday no. 48213"]
  tab.click(css(".today"))
  for season in ["Winter", "Autumn"] {
    tab.click(role(:tab, season))
    expect tab.texts(css(".day small"))[..7] == [2, 3, 4, 5, 6, 7, 8].map(size => "{size} children")
  }
}

test "one lamp on Winter Sunday shelters five children, and leaves three in the dark" {
  set_time_limit(120s)
  tab = open_winter(day: "sunday")
  expect tab.texts(css(".sign"))
    == ["Ada 37", "Ben 58", "Cleo 40", "Dev 62", "Esi 33", "Finn 53", "Gus 110", "Hana 20"]
  tap_lamps(tab, "D2")
  wait(5060ms)
  expect tab.texts(css(".sign"))
    == ["Ada 22", "Ben 52", "Cleo 34", "Dev 47", "Esi 27", "Finn 47", "Gus 104", "Hana 5"]
  expect tab.count(css(".child.under_a_lamp")) == 5 and chilled(tab) == ["Ada", "Dev", "Hana"]
}

// The page shows whole seconds, so this plays by the rules alone. A number in the script is a wait,
// in tenths of a second, and the result is how many tenths each supper has lost.
fn tenths_lost(day: Day, script: Str) -> List<Int> {
  puzzle = Puzzle(:winter, day, home_town)
  var evening = puzzle.dusk(), lost = List<Int>()
  for word in script.split(' ') {
    if word.to_int() is some(tenths) {
      for _ in 0..5 * tenths { evening.tick() }
    } else {
      lamp =
        puzzle.town.lamps.find_where(it => name_of(it) == "Lamp {word}") else panic("no such lamp")
      _ = evening.tap(lamp)
    }
  }

  for index, child in evening.children {
    lost.push((puzzle.supper_ticks[index] - child.supper_ticks + 2) / 5)
  }

  lost
}

test tenths_lost {
  :monday, "A1 A1 20"             => [60, 60]
  :monday, "B1 30"                => [40, 90]
  :monday, "A1 C1 30"             => [40, 90]
  :monday, "B1 C2 25"             => [35, 35]
  :monday, "B1 C2 25 A3 A2 20"    => [95, 95]
  :monday, "B1 C2 30 B1 C2 B2 13" => [62, 62]
  :sunday, "D2 50"                => [150, 60, 60, 150, 60, 60, 60, 150]
}
