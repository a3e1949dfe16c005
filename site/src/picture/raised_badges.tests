import ../rules/streets { Spot }
import ./frame { Frame }
import ./huddle { Stops, children_at, crossing, drawn_at, spread_out, stop_at }

test "a crowd of any size covers the ground where it stands, and nowhere a block away" {
  children = children_at(List.filled(each(1..=8), Spot { x: 40, y: 40 }))
  crowd = spread_out(children, Frame { day: :sunday })
  for x in [0, 160, 320] {
    for y in [0, 160, 320] {
      expect is_base_covered(Point { x, y }, crowd) == (x == 160 and y == 160)
    }
  }
}

test "a fuse's shape moves off the lantern only for the initial of a child who's up the street" {
  (paces_north, x) = each((-6, 160), (0, 160), (14, 188), (22, 160))
  children = children_at([Spot { x: 40, y: 40 }, Spot { x: 40, y: 40 - paces_north }])
  expect place_badge(crossing, spread_out(children, Frame { day: :sunday })) == Point { x, y: 94 }
}

test "however children stop around a crossing, the fuse's shape hides nobody's initial" (
  stops: Stops,
  is_upright: Bool,
) {
  children = children_at(stops.map(((is_east, paces)) => stop_at(is_east, paces)))
  frame = Frame { day: :sunday, is_upright }
  badge = place_badge(crossing, spread_out(children, frame))

  // An initial is 16 units square, and 11 above a child's spot. A fuse's shape is 29 across.
  for at in drawn_at(children, frame) {
    expect max((badge.x - at.x).abs(), (badge.y - (at.y - 11)).abs()) >= 23
  }
}
