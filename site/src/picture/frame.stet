// Where a town's spots go in the picture.
import ../rules/streets { Spot, Street, paces_per_block }
import ../town/week { Day }

const units_per_pace = 4
pub const block = paces_per_block * units_per_pace

pub data Point { x: Int, y: Int }

pub fn Point.moved(self, x: Int, y: Int) -> Point { Point { x: @x + x, y: @y + y } }

pub fn Point.transform(self) -> Text { "translate({@x} {@y})" }

// In an upright frame, which suits a phone, the town's rows are drawn as columns.
pub data Frame { day: Day, is_upright: Bool = false }

pub fn Frame.columns(self) -> Int {
  if @is_upright { @day.rows } else { @day.columns }
}

pub fn Frame.rows(self) -> Int {
  if @is_upright { @day.columns } else { @day.rows }
}

pub fn Frame.point(self, spot: Spot) -> Point {
  (x, y) = if @is_upright { (spot.y, spot.x) } else { (spot.x, spot.y) }
  Point { x: x * units_per_pace, y: y * units_per_pace }
}

// The margins leave room for the houses that stand north and west of the outermost streets.
pub fn Frame.view_box(self) -> Text {
  "-135 -165 {(@columns() - 1) * block + 205} {(@rows() - 1) * block + 215}"
}

pub fn Frame.path(self, streets: [Street]) -> Text {
  var path = ""
  for street in streets {
    (start, end) = (@point(street.start), @point(street.end))
    path.add("M{start.x} {start.y}L{end.x} {end.y}")
  }

  path
}
