// Places in a neighborhood, and what can be seen from them. Distances are in a child's paces.

// The largest town is 240 paces across. This far looser limit shows that no distance can overflow.
type Coordinate = Int where -1_000_000 <= it <= 1_000_000

pub data Spot { x: Coordinate, y: Coordinate }

pub fn Spot.distance_to(self, other: Spot) -> Int { (@x - other.x).abs() + (@y - other.y).abs() }

// The shorter way comes first, which takes a child to the middle of a street before going along it.
pub fn Spot.step_toward(self, goal: Spot) -> Spot {
  claim if self == goal { result == self } else { @distance_to(result) == 1 }
  claim if self != goal { result.distance_to(goal) == @distance_to(goal) - 1 }

  (east, south) = (goal.x - @x, goal.y - @y)
  if south == 0 or 0 < east.abs() < south.abs() {
    Spot { x: @x + east.clamp(-1, 1), y: @y }
  } else {
    Spot { x: @x, y: @y + south.clamp(-1, 1) }
  }
}

// A street reaches this far to each side of its middle. So a child who stops a pace short of a
// corner, and looks to be standing in the crossing, can see down both streets.
const half_width = 5

// A straight stretch of road, whose middle runs east or south from its start.
pub data Street { start: Spot, end: Spot }

// The two spots have to be in line with each other.
pub fn Street.between(a: Spot, b: Spot) -> Street {
  Street {
    start: Spot { x: min(a.x, b.x), y: min(a.y, b.y) },
    end: Spot { x: max(a.x, b.x), y: max(a.y, b.y) },
  }
}

pub fn Street.has(self, spot: Spot) -> Bool {
  @start.x - half_width <= spot.x <= @end.x + half_width
    and @start.y - half_width <= spot.y <= @end.y + half_width
}

pub fn Street.meets(self, other: Street) -> Bool {
  max(@start.x, other.start.x) <= min(@end.x, other.end.x)
    and max(@start.y, other.start.y) <= min(@end.y, other.end.y)
}

// A child can see to both ends of a street, but not round a corner or across a garden.
pub fn are_in_sight(streets: [Street], a: Spot, b: Spot) -> Bool {
  streets.any(street => street.has(a) and street.has(b))
}
