// Where a mark goes. ../marks.tests has marking itself.
import ../rules/streets { Spot }
import ./frame { Frame }
import ./huddle { children_at, crossing, drawn_at, spread_out, stop_at }

// Where the mark of the lamp at the crossing goes, and where each child is drawn, from its base.
fn mark_among(spots: [Spot], frame: Frame) -> (Point, List<Point>) {
  children = children_at(spots)
  drawn = drawn_at(children, frame).map(at => at.moved(-crossing.x, -crossing.y))
  (place_mark(crossing, spread_out(children, frame)), drawn)
}

test "a mark leaves its lamp's post only for a child, and the street only if that's full" {
  (paces_north, x, y) = each(
    ([40, -40, -30], 0, -26),
    ([0, 0, 0], 0, -102),
    ([0, 20, 40], 0, 34),
    ([0, 20, -12], -40, -102),
  )

  (mark, _) =
    mark_among(paces_north.map(paces => Spot { x: 40, y: 40 - paces }), Frame { day: :sunday })
  expect mark == Point { x, y }
}

// These stops reach as far as the next crossing each way.
type BlockPaces = Int where -40 <= it <= 40
type BlockStops = List<(Bool, BlockPaces)> where it.size <= 8

test "however children stop around a lamp, nobody stands in front of its mark's word" (
  stops: BlockStops,
  is_upright: Bool,
) {
  spots = stops.map(((is_east, paces)) => stop_at(is_east, paces))

  // The word is 38 units by 18. A child is 24 wide, and reaches 43 above their place and 5 below.
  (mark, drawn) = mark_among(spots, Frame { day: :sunday, is_upright })
  for child in drawn {
    expect (child.x - mark.x).abs() >= 31 or child.y + 5 <= mark.y - 9 or child.y - 43 >= mark.y + 9
  }
}

test "a mark is clear even of a row of four children who are up the street" {
  spots = [40, 52, 20, 20, 20, 20].map(y => Spot { x: 40, y })
  (mark, _) = mark_among(spots, Frame { day: :sunday })
  expect mark == Point { x: -80, y: -102 }
}
