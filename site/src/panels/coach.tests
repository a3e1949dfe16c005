// What the coach says of the marks in a pause is tested with them, in ../marks.tests.
import test_tabs { BrowserTab, css, wait }
import ../playing {
  coach_says, lead_ada_home, lead_ben_home, open_game, read_suppers, stop_ben_short, tap_lamps,
}
import ../rules/children { Child }
import ../rules/seasons { Season }
import ../rules/streets { Spot }
import ../town/town { generate, unhurried_dusk }

with test_tabs

test "the coach explains a tie, a blown fuse and a supper that's going cold" {
  tab = open_game()
  expect coach_says(tab).starts_with("Supper's ready!")
  tap_lamps(tab, "C3 B3")
  expect coach_says(tab) == "2 children are still out."
  wait(2s)
  expect coach_says(tab) == "Ben can't choose between equally bright lamps. Put one out."
  tap_lamps(tab, "A2 A3")
  expect coach_says(tab) == "Pop! The round fuse allows only 3 lamps at a time. It's being mended."
  wait(12s)
  expect coach_says(tab) == "Ada's supper is nearly cold!"
  lead_ada_home(tab)
  expect coach_says(tab) == "1 child is still out."
}

test "the coach says when no supper is left to save, and the evening goes on until night" {
  tab = open_game()
  lead_ben_home(tab)
  wait(17s)
  expect coach_says(tab) == "Ada's supper is nearly cold!"
  wait(2s)
  expect coach_says(tab) == "No suppers are left to save. Bring the others in, or start over."
  wait(27s)
  expect coach_says(tab) == "No suppers are left to save. Bring the others in, or start over."
  expect tab.count(css(".result")) == 0
  wait(2s)
  expect tab.is_visible("Night fell before everyone was in")
}

const ben_is_near = "Ben is nearly home. Light a lamp beyond the door."

test "the coach says how to bring in a child who has stopped just short of his door" {
  tab = stop_ben_short(1200ms)
  expect coach_says(tab) == ben_is_near
  wait(10_800ms)
  expect tab.texts(css(".suppers .urgent b")) == ["Ada"] and coach_says(tab) == ben_is_near
  tap_lamps(tab, "B2")
  wait(1s)
  expect tab.texts(css(".score")) == ["1 of 2 warm"]
  expect coach_says(tab) == "Ada's supper is nearly cold!"
}

test "twelve paces from the door is nearly home, and thirteen isn't" {
  set_time_limit(120s)
  (time, paces, remark) = each((800ms, 12, ben_is_near), (760ms, 13, "2 children are still out."))
  tab = stop_ben_short(time)

  // His door is at 240, and a pace is 4.
  style = "transform: translate({240 + 4 * paces}px, 160px);"
  expect tab.attribute(css(".child.sky"), "style") == style and coach_says(tab) == remark
}

// A child has stopped this far along their own street, to one side of their door or the other.
type Paces = Int where -20 <= it <= 20
type Supper = warm | nearly_cold | cold
type Stops = List<(Paces, Supper)> where 1 <= it.size <= 8
type Taps = List<u8> where it.size <= 4

// Every lamp that's lit has had time to warm up.
fn sunday_with(number: Int, stops: Stops, taps: Taps, season: Season) -> Evening {
  dusk = unhurried_dusk(generate(:sunday, number))
  var grid = dusk.grid, children = List<Child>()
  for lamp in taps { _ = grid.toggle(lamp % grid.lamps.size) }
  for _ in 0..150 { grid.tick() }
  for index, (paces, supper) in stops {
    door = dusk.children[index].door
    (east, south) = if door.y % 40 == 0 { (paces, 0) } else { (0, paces) }
    spot = Spot { x: door.x + east, y: door.y + south }
    children.push(Child { ..dusk.children[index], spot, supper_ticks: [2000, 100, 0][Int(supper)] })
  }

  Evening(dusk.streets, grid, children, season)
}

test "wherever children stop, the coach makes the most pressing remark that's true" (
  number: u16,
  stops: Stops,
  taps: Taps,
  season: Season,
) {
  evening = sunday_with(number, stops, taps, season)

  // Even a toddler takes a pace in three ticks, if there's a lamp to walk to.
  var later = copy evening, near = List<Text>(), warm = List<Supper>(), chilled = List<Text>()
  for _ in 0..3 { later.tick() }
  for index, (paces, supper) in stops {
    is_still = later.children[index].spot == evening.children[index].spot
    if is_still and 1 <= paces.abs() <= 12 { near.push(Family.all[index].child) }
    if paces != 0 and supper != :cold { warm.push(supper) }
    ticks_lost = evening.children[index].supper_ticks - later.children[index].supper_ticks
    if ticks_lost == 9 { chilled.push(Family.all[index].child) }
  }

  remark = commentary(evening)
  if evening.grid.fuses.any(fuse => fuse.is_blown()) {
    expect remark.starts_with("Pop!")
  } else if evening.children.any(child => evening.activity_of(child) == :torn) {
    expect remark.ends_with("Put one out.")
  } else if near.min() is some(name) {
    expect remark == "{name} is nearly home. Light a lamp beyond the door."
  } else if warm.has(:nearly_cold) {
    expect remark.ends_with("supper is nearly cold!")
  } else if chilled.min() is some(name) {
    expect remark == "{name} is in the dark, and supper is cooling fast."
  } else if warm.is_empty() {
    expect remark.starts_with("No suppers are left to save.")
  } else {
    expect remark.ends_with("still out.")
  }
}

test "a blown fuse and a tie come before a child who's nearly home, and cold suppers after" {
  set_time_limit(120s)
  tab = stop_ben_short(1200ms)
  tab.set_frame_rate(10)
  tap_lamps(tab, "A1 B1")
  wait(2s)
  expect coach_says(tab).starts_with("Ada can't choose")
  tap_lamps(tab, "C1 A3")
  expect coach_says(tab).starts_with("Pop!")
  wait(37s)
  expect read_suppers(tab) == ["Ada cold", "Ben cold"]
  expect coach_says(tab) == ben_is_near
}

test "each of the fourteen evenings has its own opening remark" {
  remarks = Season.all.flat_map(season => Day.all.map(day => Text(briefing(season, day))))
  expect Set.of(remarks).size == 14
}

test "Winter Monday's opening remark explains the dark, and so do the rules" {
  rule = "no glowing lamp, their parent holds the door open, and supper cools three times as fast."
  tab = open_game("/?season=winter")
  expect coach_says(tab).ends_with(rule)
  tab.click("How to play")
  expect tab.has_text(css(".rules"), rule)
}

test "a supper that's nearly cold comes before one that's cooling fast" {
  tab = open_game("/?season=winter")
  tap_lamps(tab, "A1")
  wait(8s)
  expect coach_says(tab) == "Ben is in the dark, and supper is cooling fast."
  wait(1500ms)
  expect coach_says(tab) == "Ada's supper is nearly cold!"
}
