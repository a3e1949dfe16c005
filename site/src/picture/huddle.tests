import ../rules/streets { Spot }
import ../town/puzzle { Puzzle }

// Everyone lives at 20.
fn places(xs: [Int]) -> List<Point> {
  children =
    xs.map(x => Child { spot: Spot { x, y: 0 }, door: Spot { x: 20, y: 0 }, supper_ticks: 1 })
  spread_out(children, Frame { day: :sunday })
}

test "a pair stand side by side, and nobody makes room for a child who has gone in" {
  expect places([0, 40, 0]).map(place => place.x) == [-11, 0, 11]
  expect places([20, 21])[1] == Point { x: 0, y: 0 }
}

test "no two of a crowd are drawn in the same place" {
  size = each(1..=8)
  expect Set.of(places(List.filled(size, 40))).size == size
}

test "in a crowd of any size, nobody's hat or coat reaches another's initial" {
  crowd = places(List.filled(each(1..=8), 40))
  for index, place in crowd {
    expect crowd[..index].all(
      other => (other.x - place.x).abs() >= 22 or (other.y - place.y).abs() >= 40
    )
  }
}

// A coat is 22 units wide, and a head 15 high. So this means that half of one child is covered.
fn is_anyone_hidden(children: [Child], frame: Frame) -> Bool {
  var drawn = List<Point>()
  for index, place in spread_out(children, frame) {
    child = children[index]
    if child.is_home() { continue }
    at = frame.point(child.spot).moved(place.x, place.y)
    if drawn.any(other => (other.x - at.x).abs() <= 11 and (other.y - at.y).abs() <= 15) {
      return true
    }

    drawn.push(at)
  }

  false
}

test "nobody is hidden when Thursday's children stop a few paces apart" {
  var evening = Puzzle(:autumn, :thursday, 1).dusk()
  for (lamp, ticks) in [(10, 170), (15, 60), (16, 115), (19, 105), (11, 130)] {
    _ = evening.tap(lamp)
    for _ in 0..ticks { evening.tick() }
    _ = evening.tap(lamp)
  }

  expect not is_anyone_hidden(evening.children, Frame { day: :thursday })
}

// Each child has stopped near one crossing, on the street that runs east or the one that runs
// south.
type Paces = Int where -12 <= it <= 12
type Stops = List<(Bool, Paces)> where it.size <= 8

test "however children stop around a crossing, each can be seen, near where they are" (
  stops: Stops,
  is_upright: Bool,
) {
  children = stops.map(((is_east, paces)) => Child {
    spot: if is_east { Spot { x: 40 + paces, y: 40 } } else { Spot { x: 40, y: 40 + paces } },
    door: Spot { x: 20, y: 0 },
    supper_ticks: 1,
  })

  frame = Frame { day: :sunday, is_upright }
  expect not is_anyone_hidden(children, frame)
  for place in spread_out(children, frame) { expect place.x.abs() <= 48 and place.y.abs() <= 20 }

  // An initial is 16 units square, and 11 above a child's spot. A fuse's shape is 29 across.
  places = spread_out(children, frame)
  badge = place_badge(Point { x: 160, y: 160 }, children, places, frame)
  var initials = List<Point>()
  for index, child in children {
    at = frame.point(child.spot).moved(places[index].x, places[index].y - 11)
    expect initials.all(other => max((other.x - at.x).abs(), (other.y - at.y).abs()) >= 16)
    expect max((badge.x - at.x).abs(), (badge.y - at.y).abs()) >= 23
    initials.push(at)
  }
}

test "a fuse's shape moves off the lantern only for the initial of a child who's up the street" {
  (paces_north, x) = each((-6, 160), (0, 160), (14, 188), (22, 160))
  spots = [Spot { x: 40, y: 40 }, Spot { x: 40, y: 40 - paces_north }]
  children = spots.map(spot => Child { spot, door: Spot { x: 20, y: 0 }, supper_ticks: 1 })
  frame = Frame { day: :sunday }
  expect place_badge(Point { x: 160, y: 160 }, children, spread_out(children, frame), frame)
    == Point { x, y: 94 }
}

test "a crowd of any size covers the ground where it stands, and nowhere a block away" {
  (spot, frame) = (Spot { x: 40, y: 40 }, Frame { day: :sunday })
  children = List.filled(each(1..=8), Child { spot, door: Spot { x: 20, y: 0 }, supper_ticks: 1 })
  for x in [0, 160, 320] {
    for y in [0, 160, 320] {
      is_covered = is_ground_covered(Point { x, y }, children, spread_out(children, frame), frame)
      expect is_covered == (x == 160 and y == 160)
    }
  }
}

// Where the mark of the lamp at 40, 40 goes, and where each child is drawn, from that lamp's base.
fn mark_among(spots: [Spot], frame: Frame) -> (Point, List<Point>) {
  children = spots.map(spot => Child { spot, door: Spot { x: 20, y: 0 }, supper_ticks: 1 })
  places = spread_out(children, frame)
  drawn = List.filled_by(
    spots.size,
    index => frame.point(spots[index]).moved(places[index].x - 160, places[index].y - 160),
  )

  (place_mark(Point { x: 160, y: 160 }, children, places, frame), drawn)
}

test "a mark leaves its lamp's post only for a child, and the street only if that's full" {
  (paces_north, x, y) = each(
    ([40, -40, -30], 0, -26),
    ([0, 0, 0], 0, -102),
    ([0, 20, 40], 0, 34),
    ([0, 20, -12], -40, -102),
  )

  (mark, _) =
    mark_among(paces_north.map(paces => Spot { x: 40, y: 40 - paces }), Frame { day: :sunday })
  expect mark == Point { x, y }
}

// These stops reach as far as the next crossing each way.
type BlockPaces = Int where -40 <= it <= 40
type BlockStops = List<(Bool, BlockPaces)> where it.size <= 8

test "however children stop around a lamp, nobody stands in front of its mark's word" (
  stops: BlockStops,
  is_upright: Bool,
) {
  spots = stops.map(((is_east, paces)) => {
    if is_east { Spot { x: 40 + paces, y: 40 } } else { Spot { x: 40, y: 40 + paces } }
  })

  // The word is 38 units by 18. A child is 24 wide, and reaches 43 above their place and 5 below.
  (mark, drawn) = mark_among(spots, Frame { day: :sunday, is_upright })
  for child in drawn {
    expect (child.x - mark.x).abs() >= 31 or child.y + 5 <= mark.y - 9 or child.y - 43 >= mark.y + 9
  }
}

test "a mark is clear even of a row of four children who are up the street" {
  spots = [40, 52, 20, 20, 20, 20].map(y => Spot { x: 40, y })
  (mark, _) = mark_among(spots, Frame { day: :sunday })
  expect mark == Point { x: -80, y: -102 }
}
