// Monday's town is mapped in ../playing.tests.
import test_tabs { BoundingBox, BrowserTab, css, wait }
import ../playing { open_game, stop_ben_short, tap_lamps }
import ./frame { Point }
import ../town/town { generate }
import ../town/week { Day, home_town }

with test_tabs

fn middle(box: BoundingBox) -> (F64, F64) { (box.x + box.width / 2.0, box.y + box.height / 2.0) }

// Where the picture is on the screen, and how many pixels there are to one of its units.
data Scale { west: F64, north: F64, unit: F64 }

// This is read from two lamps, whose targets are centered 24 units above the road.
fn scale_of(tab: BrowserTab) -> Scale {
  (west, north) = middle(tab.bounding_box(css("#lamp-0 .target")))
  (east, south) = middle(tab.bounding_box(css("#lamp-1 .target")))
  unit = (east - west + south - north) / F64(block)
  Scale { west, north: north + 24.0 * unit, unit }
}

fn Scale.place(self, point: Point) -> (F64, F64) {
  (@west + F64(point.x) * @unit, @north + F64(point.y) * @unit)
}

test "a child who's still out hasn't yet reached the middle of his garden path" {
  set_time_limit(120s)
  tab = stop_ben_short(1200ms)
  wait(1s)
  expect tab.texts(css(".score")) == ["0 of 2 warm"]
  (ben_x, _) = middle(tab.bounding_box(css(".sky .shadow")))
  (path_x, _) = middle(tab.bounding_box(css(".sky .garden-path")))
  expect ben_x > path_x
}

test "every garden path crosses the road just where its child goes in, whichever way up it is" {
  set_time_limit(120s)
  (width, height, is_upright) = each((1280, 800, false), (820, 1180, true))
  day = each(Day.monday, Day.sunday)
  tab = open_game("/?day={day.name}")
  tab.resize(width, height)
  scale = scale_of(tab)
  unit = scale.unit
  paths = tab.bounding_boxes(css(".garden-path"))
  for index, child in generate(day, home_town).residents {
    (door_x, door_y) = scale.place(Frame { day, is_upright }.point(child.door))
    path = paths[index]
    (path_x, path_y) = middle(path)
    if path.height > path.width {
      expect (path_x - door_x).abs() < unit and path.y < door_y < path.y + path.height
    } else {
      expect (path_y - door_y).abs() < unit and path.x < door_x < path.x + path.width
    }
  }
}

test "no parent's bubble lies over a sign, or over a child who's walking down any street" {
  set_time_limit(120s)
  (width, height, is_upright) = each((1280, 800, false), (390, 844, true))
  number = each(home_town, 42)
  (season, bubble_count) = each(("autumn", 8), ("winter", 16))
  tab = open_game("/?day=sunday&town={number}&season={season}")
  tab.set_reduced_motion(true)
  tab.resize(width, height)
  (frame, scale) = (Frame { day: :sunday, is_upright }, scale_of(tab))

  // A child reaches this far from their spot, with a scooter, a balloon or a question mark.
  var keep_clear = tab.bounding_boxes(css(".sign"))
  for street in generate(:sunday, number).streets {
    (x, y) = scale.place(frame.point(street.start).moved(-22, -59))
    (right, bottom) = scale.place(frame.point(street.end).moved(22, 11))
    keep_clear.push(BoundingBox { x, y, width: right - x, height: bottom - y })
  }

  // In winter, each house has "×3" beside its bubble, which has to keep clear too.
  bubbles = tab.bounding_boxes(css(".call, .chill"))
  expect bubbles.size == bubble_count
  for bubble in bubbles { expect not keep_clear.any(box => box.overlaps(bubble)) }
}

test "on a phone, each sign holds its longest words, on the screen and clear of the others" {
  set_time_limit(120s)

  // Monday's town is as wide as the screen, and Sunday's is the most crowded.
  (address, time) = each(("/?day=monday", 43s), ("/?day=sunday", 74s))
  tab = open_game(address)
  tab.resize(390, 844)
  tab.set_frame_rate(4)
  tap_lamps(tab, "A1 A1")
  wait(time)
  expect tab.texts(css(".sign")).all(sign => sign.ends_with(" cold"))
  (signs, words) = (tab.bounding_boxes(css(".sign rect")), tab.bounding_boxes(css(".sign text")))
  for index, sign in signs {
    expect 0.0 <= sign.x and sign.x + sign.width <= 390.0
    expect sign.x < words[index].x and words[index].x + words[index].width < sign.x + sign.width
    expect not signs[..index].any(other => other.overlaps(sign))
  }
}
