// Marking lamps in a pause, on the page. Monday's town is mapped in playing.tests.
import test_tabs { BrowserTab, css, wait }
import ./playing {
  coach_says, count_lit_lamps, marks_on, only_lit_lamp, open_game, pause_after_lighting,
  read_suppers, read_week, tap_lamps,
}

with test_tabs

const nothing_marked = "Paused. Tap lamps to mark them, then Resume."

// Each mark, as in "B1 Off". What the lamp shows and what a screen reader says have to agree.
fn marks(tab: BrowserTab) -> List<Text> {
  var found = List<Text>()
  for name in "A1 B1 C1 A2 B2 C2 A3 B3 C3".split(' ') {
    spoken = tab.attribute("Lamp {name}", "aria-description")
    if marks_on(tab, name).first() is some(word) {
      expect spoken == "Marked {word}, plain lamp on the round fuse"
      found.push("{name} {word}")
    } else {
      expect spoken == "plain lamp on the round fuse"
    }
  }

  found
}

test "marked lamps stay as they were until Resume, and then switch together" {
  tab = pause_after_lighting("B1")
  tap_lamps(tab, "B1 B2")
  wait(5s)
  expect tab.is_visible("Resume") and read_suppers(tab) == ["Ada 20s", "Ben 39s"]
  expect only_lit_lamp(tab) == "Lamp B1" and tab.count(css(".ray")) == 3
  expect coach_says(tab) == "2 lamps will switch when you resume." and tab.count(css(".hint")) == 0
  expect marks(tab) == ["B1 Off", "B2 On"]
  tab.click("Resume")
  expect only_lit_lamp(tab) == "Lamp B2" and tab.count(css(".ray")) == 0 and marks(tab).is_empty()
  wait(1200ms)
  expect tab.texts(css(".score")) == ["0 of 2 warm"]
  wait(200ms)
  expect tab.texts(css(".score")) == ["1 of 2 warm"]
}

test "a second tap removes a mark, and the lamp keeps its warmth" {
  tab = pause_after_lighting("B1")
  expect coach_says(tab) == nothing_marked
  tap_lamps(tab, "B1")
  expect coach_says(tab) == "1 lamp will switch when you resume." and marks(tab) == ["B1 Off"]
  tap_lamps(tab, "B1")
  expect coach_says(tab) == nothing_marked and marks(tab).is_empty()
  tab.click("Resume")
  expect only_lit_lamp(tab) == "Lamp B1" and tab.count(css(".ray")) == 3
}

test "marks cost no supper in winter, and the evening counts toward the best score" {
  tab = pause_after_lighting("B1 C2", address: "/?season=winter")
  tap_lamps(tab, "B2 B1 C2")
  wait(10s)
  expect read_suppers(tab) == ["Ada 17s", "Ben 32s"] and tab.count(css(".chill")) == 0
  tab.click("Resume")
  expect tab.count(css(".chill")) == 2
  wait(1200ms)
  expect tab.texts(css(".score")) == ["0 of 2 warm"] and read_suppers(tab) == ["Ada 14s", "Ben 29s"]
  wait(200ms)
  expect tab.is_visible("2 of 2 suppers were still warm.")
  expect read_week(tab, ".day small")[0] == "Best: 2 of 2"
}

test "lamps that are marked by Space and Enter, seconds apart, come on in a tie at P" {
  tab = open_game()
  tap_lamps(tab, "B2 B2")
  tab.click("Pause")
  tab.press_in("Lamp A1", "space")
  wait(2s)
  tab.press_in("Lamp C1", "enter")
  expect count_lit_lamps(tab) == 0 and marks(tab) == ["A1 On", "C1 On"]
  tab.press("p")
  wait(3s)
  expect tab.attribute(css(".child.coral"), "style") == "transform: translate(0px, 0px);"
  expect coach_says(tab) == "Ada can't choose between equally bright lamps. Put one out."
}

test "marks last through the picker and the rules, but not through starting over" {
  tab = pause_after_lighting("B1")
  tap_lamps(tab, "B2")
  for button in [css(".today"), css("[aria-label='How to play']")] {
    tab.click(button)
    tab.press("p")
    tab.press("escape")
    expect tab.count(css("dialog")) == 0 and only_lit_lamp(tab) == "Lamp B1"
    expect tab.is_visible("Resume") and coach_says(tab) == "1 lamp will switch when you resume."
    expect marks(tab) == ["B2 On"]
  }

  tab.click("Start over")
  expect marks(tab).is_empty()
  tap_lamps(tab, "C2")
  tab.click("Pause")
  tab.click("Resume")
  expect only_lit_lamp(tab) == "Lamp C2"
}

test "watching the lamplighter, or opening a town, clears the marks" {
  tab = pause_after_lighting("A1", address: "/?day=sunday")
  tap_lamps(tab, "B1 G4")
  choice = each("Watch the lamplighter", "Monday", "Sunday", "Somewhere new")
  if choice != "Watch the lamplighter" { tab.click(css(".today")) }
  expect tab.count(css(".switch-mark")) == 2
  tab.click(choice)
  expect tab.count(css(".switch-mark")) == 0
  tap_lamps(tab, "A1 A1")
  tab.click("Pause")
  tab.click("Resume")
  expect count_lit_lamps(tab) == 0 and tab.count(css(".fuse.blown")) == 0
}

test "in the lamplighter's round a tap marks nothing, and ends the pause" {
  tab = open_game()
  tab.click("Watch the lamplighter")
  wait(1s)
  tab.click("Pause")
  expect coach_says(tab) == "Paused, and the suppers will keep. Tap a lamp or Resume to carry on."
  tap_lamps(tab, "A3")
  expect tab.is_enabled("Pause") and tab.attribute("Lamp A3", "aria-pressed") == "false"
  expect marks(tab).is_empty()
  wait(20s)
  expect tab.is_visible("That's the lamplighter's way")
  expect tab.texts(css(".score")) == ["2 of 2 warm"]
}

test "a fuse goes by what's lit after Resume, and not by the order of the marks" {
  (marked, fuse) = each(("A2 A1", "3 of 3 lit"), ("A1 A2", "3 of 3 lit"), ("A2 A3 A1", "blown"))
  tab = pause_after_lighting("A1 B1 C1")
  tap_lamps(tab, marked)
  expect tab.name_of(css(".fuse")) == "The round fuse: 3 of 3 lit"
  tab.click("Resume")
  expect tab.name_of(css(".fuse")) == "The round fuse: {fuse}"
}

test "a blown fuse isn't mended in a pause, and its marked lamp stays out" {
  tab = pause_after_lighting("A1 B1 C1 A2")
  tap_lamps(tab, "B2")
  wait(10s)
  expect marks(tab) == ["B2 On"]
  tab.click("Resume")
  expect tab.texts(css(".repair")) == ["2s"]
  wait(3s)
  expect tab.name_of(css(".fuse")) == "The round fuse: 0 of 3 lit"
}

fn will_blow(fuse: Str, lamps: Str = "1 lamp") -> Text {
  "The {fuse} fuse will blow when you resume. It allows only {lamps} at a time."
}

fn being_mended(fuse: Str) -> Text {
  "The {fuse} fuse is being mended, so its lamps will stay out."
}

test "the coach warns of the first fuse that Resume would blow, until the marks fit" {
  tab = pause_after_lighting("D2", address: "/?day=sunday&season=winter")
  tap_lamps(tab, "D3")
  expect coach_says(tab) == will_blow("diamond")
  tap_lamps(tab, "A1 B1")
  expect coach_says(tab) == will_blow("round")
  tap_lamps(tab, "A1 B1 D2")
  expect coach_says(tab) == "2 lamps will switch when you resume."
  tab.click("Resume")
  expect only_lit_lamp(tab) == "Lamp D3" and tab.count(css(".fuse.blown")) == 0
}

test "the coach's warning gives that fuse's own number" {
  tab = pause_after_lighting("A2 B2", address: "/?day=thursday")
  tap_lamps(tab, "C2")
  expect coach_says(tab) == will_blow("diamond", lamps: "2 lamps")
}

test "the coach says that marks on a blown fuse will stay out, unless another is about to blow" {
  tab = open_game("/?day=sunday&season=winter")
  tap_lamps(tab, "A1 B1")
  wait(1s)
  tab.click("Pause")
  expect coach_says(tab) == nothing_marked
  tap_lamps(tab, "A2 B2")
  expect coach_says(tab) == being_mended("round")
  tap_lamps(tab, "D2")
  expect coach_says(tab) == being_mended("round")
  tap_lamps(tab, "D3")
  expect coach_says(tab) == will_blow("diamond")
  tap_lamps(tab, "D3 A2 B2")
  expect coach_says(tab) == "1 lamp will switch when you resume."
  tab.click("Resume")
  expect only_lit_lamp(tab) == "Lamp D2"
}

test "a grand lamp's mark is spoken, and Resume blows the fuse that the coach warned of" {
  tab = open_game("/?day=saturday")
  tap_lamps(tab, "G1")
  wait(1s)
  tab.click("Pause")
  tap_lamps(tab, "F3")
  expect tab.attribute("Lamp F3", "aria-description")
    == "Marked On, grand lamp on the triangle fuse"
  expect coach_says(tab) == will_blow("triangle")
  tab.click("Resume")
  expect count_lit_lamps(tab) == 0
  expect coach_says(tab)
    == "Pop! The triangle fuse allows only 1 lamp at a time. It's being mended."
}

test "of two blown fuses, the coach names the first, or in a pause the first that has a mark" {
  tab = open_game("/?day=sunday&season=winter")
  tap_lamps(tab, "D2 D3")
  wait(1s)
  tap_lamps(tab, "A1 B1")
  expect coach_says(tab).starts_with("Pop! The round fuse")
  wait(1s)
  tab.click("Pause")
  tap_lamps(tab, "D2")
  expect coach_says(tab) == being_mended("diamond")
  tap_lamps(tab, "A1 G4")
  expect coach_says(tab) == being_mended("round")
  tab.click("Resume")
  expect only_lit_lamp(tab) == "Lamp G4"
}

test "How to play explains marking, and still has room for its button" {
  set_time_limit(120s)
  (width, height) = each((390, 844), (1280, 800))
  tab = open_game()
  tab.resize(width, height)
  tab.click("How to play")
  expect tab.has_text(css(".rules"), "During a pause, tap a lamp to mark it On or Off")
  (dialog, button) = (tab.bounding_box(css("dialog")), tab.bounding_box("Got it"))
  expect button.y + button.height <= dialog.y + dialog.height
}

test "every lamp's mark is on the screen and clear of the signs, and a tap on it removes it" {
  set_time_limit(120s)
  (width, height) = each((390, 844), (667, 375), (1280, 800))
  tab = open_game("/?day=sunday&season=winter")
  tab.resize(width, height)
  tap_lamps(tab, "D2 D2")
  tab.click("Pause")
  for column in "ABCDEFG".chars {
    for row in 1..=4 { tap_lamps(tab, "{column}{row}") }
  }

  (room, boxes) = (tab.bounding_box(css(".scene")), tab.bounding_boxes(css(".switch-mark text")))
  keep_clear = tab.bounding_boxes(css(".sign, .chill, .cabinet, .raised-badge, .initial"))
  expect boxes.size == 28 and coach_says(tab) == will_blow("round")
  for box in boxes {
    expect room.x <= box.x and box.x + box.width <= room.x + room.width
    expect room.y <= box.y and box.y + box.height <= room.y + room.height
    expect not keep_clear.any(other => other.overlaps(box))
  }

  // A child stands under this lamp, so its mark is above the lantern.
  tab.tap(css("[aria-label='Lamp C2'] .switch-mark"))
  expect tab.count(css(".switch-mark")) == 27
  tab.click("Resume")
  expect tab.count(css(".fuse.blown")) == 3 and tab.count(css(".switch-mark")) == 0
}
