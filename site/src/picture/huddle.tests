import ../rules/streets { Spot }
import ../town/puzzle { Puzzle }

// Everyone lives at 20, 0.
pub fn children_at(spots: [Spot]) -> List<Child> {
  spots.map(spot => Child { spot, door: Spot { x: 20, y: 0 }, supper_ticks: 1 })
}

// The lamp at the crossing at 40, 40 has its base here in the picture.
pub const crossing = Point { x: 160, y: 160 }

// A spot near that crossing, on the street that runs east or the one that runs south.
pub fn stop_at(is_east: Bool, paces: Int) -> Spot {
  if is_east { Spot { x: 40 + paces, y: 40 } } else { Spot { x: 40, y: 40 + paces } }
}

// Where each child who's out is drawn. The tests work this out for themselves.
pub fn drawn_at(children: [Child], frame: Frame) -> List<Point> {
  var drawn = List<Point>()
  for index, place in spread_out(children, frame).places {
    child = children[index]
    if not child.is_home() {
      drawn.push(frame.point(child.spot).moved(place.shift.x, place.shift.y))
    }
  }

  drawn
}

fn shifts(xs: [Int]) -> List<Point> {
  crowd = spread_out(children_at(xs.map(x => Spot { x, y: 0 })), Frame { day: :sunday })
  crowd.places.map(place => place.shift)
}

test "a pair stand side by side, and nobody makes room for a child who has gone in" {
  expect shifts([0, 40, 0]).map(place => place.x) == [-11, 0, 11]
  expect shifts([20, 21])[1] == Point { x: 0, y: 0 }
}

test "no two of a crowd are drawn in the same place" {
  size = each(1..=8)
  expect Set.of(shifts(List.filled(size, 40))).size == size
}

test "in a crowd of any size, nobody's hat or coat reaches another's initial" {
  crowd = shifts(List.filled(each(1..=8), 40))
  for index, place in crowd {
    expect crowd[..index].all(
      other => (other.x - place.x).abs() >= 22 or (other.y - place.y).abs() >= 40
    )
  }
}

// A coat is 22 units wide, and a head 15 high. So this means that half of one child is covered.
fn is_anyone_hidden(children: [Child], frame: Frame) -> Bool {
  drawn = drawn_at(children, frame)
  for index, at in drawn {
    if drawn[..index].any(other => (other.x - at.x).abs() <= 11 and (other.y - at.y).abs() <= 15) {
      return true
    }
  }

  false
}

test "nobody is hidden when Thursday's children stop a few paces apart" {
  var evening = Puzzle(:autumn, :thursday, 1).dusk()
  for (lamp, ticks) in [(10, 170), (15, 60), (16, 115), (19, 105), (11, 130)] {
    _ = evening.tap(lamp)
    for _ in 0..ticks { evening.tick() }
    _ = evening.tap(lamp)
  }

  expect not is_anyone_hidden(evening.children, Frame { day: :thursday })
}

// Each child has stopped near the crossing.
pub type Paces = Int where -12 <= it <= 12
pub type Stops = List<(Bool, Paces)> where it.size <= 8

test "however children stop around a crossing, each can be seen, near where they are" (
  stops: Stops,
  is_upright: Bool,
) {
  children = children_at(stops.map(((is_east, paces)) => stop_at(is_east, paces)))
  frame = Frame { day: :sunday, is_upright }
  expect not is_anyone_hidden(children, frame)
  for place in spread_out(children, frame).places {
    expect place.shift.x.abs() <= 48 and place.shift.y.abs() <= 20
  }

  // An initial is 16 units square.
  drawn = drawn_at(children, frame)
  for index, at in drawn {
    expect drawn[..index].all(other => max((other.x - at.x).abs(), (other.y - at.y).abs()) >= 16)
  }
}
