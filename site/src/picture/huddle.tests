import ../rules/streets { Spot }

// Everyone lives at 20.
fn places(xs: [Int]) -> List<Point> {
  children =
    xs.map(x => Child { spot: Spot { x, y: 0 }, door: Spot { x: 20, y: 0 }, supper_ticks: 1 })
  List.filled_by(children.size, index => place_in_huddle(children, index))
}

test "a pair stand side by side, and nobody makes room for a child who has gone in" {
  expect places([0, 40, 0]).map(place => place.x) == [-11, 0, 11]
  expect places([20, 21])[1] == Point { x: 0, y: 0 }
}

test "no two of a crowd are drawn in the same place" {
  size = each(1..=8)
  expect Set.of(places(List.filled(size, 40))).size == size
}
