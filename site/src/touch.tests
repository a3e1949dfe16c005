// Playing with several fingers on a phone. test/gestures.py has the ones that move.
import random
import test_tabs { BrowserTab, css, open_blank_tab, wait }
import ./playing { count_lit_lamps, is_lit, marks_on, open_phone }

with test_tabs

fn put_finger(tab: BrowserTab, finger: Int, target: Str) {
  (box, page) = (tab.bounding_box(target), tab.bounding_box(css("main")))
  (x, y) = (box.x + box.width / 2.0 - page.x, box.y + box.height / 2.0 - page.y)
  tab.finger_down(css("main"), x, y, finger: finger)
}

fn lamp(name: Str) -> Text { css("[aria-label='Lamp {name}'] .target") }

fn tap_with_two_thumbs(tab: BrowserTab, first: Str, second: Str) {
  put_finger(tab, 1, lamp(first))
  wait(30ms)
  put_finger(tab, 2, lamp(second))
  wait(60ms)
  tab.finger_up(finger: 1)
  wait(30ms)
  tab.finger_up(finger: 2)
}

test "two thumbs at once light two lamps or mark them, and a resting finger costs no tap" {
  set_time_limit(120s)
  tab = open_phone("/?day=monday&season=winter")
  tap_with_two_thumbs(tab, "B1", "C2")
  expect is_lit(tab, "B1") and is_lit(tab, "C2") and tab.is_enabled("Pause")
  wait(3s)
  tab.tap("Pause")
  tap_with_two_thumbs(tab, "B1", "C2")
  expect marks_on(tab, "B1") == ["Off"] and marks_on(tab, "C2") == ["Off"]
  put_finger(tab, 1, css(".sun"))
  put_finger(tab, 2, lamp("B2"))
  tab.finger_up(finger: 2)
  expect marks_on(tab, "B2") == ["On"]

  // The first finger is still resting.
  put_finger(tab, 2, "Resume")
  tab.finger_up(finger: 2)
  wait(2s)
  expect tab.is_visible("2 of 2 suppers were still warm.")
}

test "taps count in the order that the fingers lift" {
  set_time_limit(120s)
  tab = open_phone("/?day=sunday&season=winter")
  for (lifts, is_blown) in [([2, 1], false), ([1, 2], true)] {
    tab.tap("Start over")
    tab.tap("Lamp D2")
    put_finger(tab, 1, lamp("D3"))
    put_finger(tab, 2, lamp("D2"))
    for finger in lifts { tab.finger_up(finger: finger) }
    expect tab.count(css(".fuse.diamond.blown")) == tab.count(css(".fuse.blown"))
    expect (tab.count(css(".fuse.blown")) == 1) == is_blown
    expect is_lit(tab, "D3") != is_blown and count_lit_lamps(tab) == (if is_blown { 0 } else { 1 })
  }
}

// There are two lamps on each of two of Winter Sunday's fuses, so the order of taps matters.
type Place = a1 | b1 | d2 | d3 | pause | scenery

// `finger` lands that finger on the place, or lifts it if it's down.
type Move = finger(Int, Place) | click(Place) | key(Place)

fn Place.target(self) -> Text {
  match self {
    :scenery => css(".violet .sign")
    :pause => css(".tools button:first-child")
    else => lamp(@name.upper_ascii())
  }
}

fn Place.press_key(self, tab: BrowserTab) {
  match self {
    :scenery => {}
    :pause => tab.press("p")
    else => tab.press_in("Lamp {@name.upper_ascii()}", "enter")
  }
}

fn what_was_done(tab: BrowserTab) -> List<Text> {
  var seen = [tab.name_of(Place.pause.target())] + tab.texts(css(".coach, .repair"))
  for name in "A1 B1 D2 D3".split(' ') {
    seen.push("{name} {is_lit(tab, name)} {marks_on(tab, name).join(" ")}")
  }

  seen
}

// Returns the places that were tapped, in order. Every finger has lifted by the end.
fn play(tab: BrowserTab, moves: [Move]) -> List<Place> {
  var held = Map<Int, Place>(), taps = List<Place>()
  for move in moves {
    match move {
      :finger(finger, place) => if held.swap_remove(finger) is some(left) {
        tab.finger_up(finger: finger)
        taps.push(left)
      } else {
        put_finger(tab, finger, place.target())
        held[finger] = place
      }
      :click(:scenery | :pause) => {}
      :click(place) => {
        tab.click("Lamp {place.name.upper_ascii()}")
        taps.push(place)
      }
      :key(place) => {
        place.press_key(tab)
        taps.push(place)
      }
    }
  }

  for finger, place in held {
    tab.finger_up(finger: finger)
    taps.push(place)
  }

  taps
}

// The moves come from a few seeds, since each run has to start Chromium.
test "however fingers, mouse and keys overlap, each tap counts once, as it ends" {
  set_time_limit(120s)
  var rng = random.new(each(0..6))
  tab = open_phone("/?day=sunday&season=winter")

  // The second round begins in a pause.
  for opening in [List<Move>(), [:key(:d2), :key(:pause)]] {
    var moves = copy opening
    for _ in 0..12 {
      place = Place.all[rng.below(Place.all.size)]
      moves.push(match rng.below(6) {
        0 => :click(place)
        1 => :key(place)
        else => :finger(1 + rng.below(3), place)
      })
    }

    tab.press("r")
    taps = play(tab, moves)
    overlapped = what_was_done(tab)

    // The same taps are made again, one at a time.
    tab.press("r")
    for place in taps { place.press_key(tab) }
    expect overlapped == what_was_done(tab)
  }
}

test "a touch that's interrupted switches nothing, and nor does one that a dialog has covered" {
  set_time_limit(120s)
  tab = open_phone("/?day=sunday")
  put_finger(tab, 1, lamp("A1"))
  put_finger(tab, 2, lamp("G4"))
  tab.cancel_touch()
  put_finger(tab, 1, lamp("A1"))
  put_finger(tab, 2, lamp("G4"))
  tab.press("e")
  tab.finger_up(finger: 1)
  expect count_lit_lamps(tab) == 0

  // Monday has no G4.
  tab.press_in("Monday", "enter")
  tab.finger_up(finger: 2)
  expect count_lit_lamps(tab) == 0 and tab.is_disabled("Pause")
  tap_with_two_thumbs(tab, "B1", "C2")
  expect count_lit_lamps(tab) == 2
}

test "a thumb that waits on Pause pauses as it lifts, once the other has started the clock" {
  set_time_limit(120s)
  tab = open_phone("/")
  put_finger(tab, 1, "Pause")
  put_finger(tab, 2, lamp("B1"))
  tab.finger_up(finger: 2)
  tab.finger_up(finger: 1)
  expect is_lit(tab, "B1") and tab.is_visible("Resume")
}
