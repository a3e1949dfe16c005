// Places in a neighborhood, and what can be seen from them. Distances are in a child's paces.

// The largest town is 240 paces across. This far looser limit shows that no distance can overflow.
type Coordinate = Int where -1_000_000 <= it <= 1_000_000

pub data Spot { x: Coordinate, y: Coordinate }

pub fn Spot.distance_to(self, other: Spot) -> Int {
  // Every pace counts for one, whichever way it goes. The claims about walking rest on this.
  claim result == max(@x, other.x) - min(@x, other.x) + max(@y, other.y) - min(@y, other.y)

  (@x - other.x).abs() + (@y - other.y).abs()
}

pub const paces_per_block = 40

// Streets end and cross at the corners of a square grid, where the lamps stand.
pub fn Spot.is_corner(self) -> Bool { @x % paces_per_block == 0 and @y % paces_per_block == 0 }

// Doors are halfway between two corners.
pub fn Spot.is_mid_block(self) -> Bool {
  (east, south) = (@x.floor_mod(paces_per_block), @y.floor_mod(paces_per_block))
  (2 * east == paces_per_block and south == 0) or (east == 0 and 2 * south == paces_per_block)
}

// The shorter way comes first, which takes a child to the middle of a street before going along it.
pub fn Spot.step_toward(self, goal: Spot) -> Spot {
  claim if self == goal { result == self } else { @distance_to(result) == 1 }
  claim if self != goal { result.distance_to(goal) == @distance_to(goal) - 1 }

  (east, south) = (goal.x - @x, goal.y - @y)
  if south == 0 or 0 < east.abs() < south.abs() {
    Spot { x: @x + east.clamp(-1, 1), y: @y }
  } else {
    Spot { x: @x, y: @y + south.clamp(-1, 1) }
  }
}

// A street reaches this far to each side of its middle. So a child who stops a pace short of a
// corner, and looks to be standing in the crossing, can see down both streets.
const half_width = 5

// A straight stretch of road, whose middle runs east or south from its start.
pub data Street { start: Spot, end: Spot }

// The two spots have to be in line with each other.
pub fn Street.between(a: Spot, b: Spot) -> Street {
  Street {
    start: Spot { x: min(a.x, b.x), y: min(a.y, b.y) },
    end: Spot { x: max(a.x, b.x), y: max(a.y, b.y) },
  }
}

pub fn Street.runs_between_corners(self) -> Bool {
  runs_east = @start.y == @end.y and @start.x < @end.x
  runs_south = @start.x == @end.x and @start.y < @end.y
  @start.is_corner() and @end.is_corner() and (runs_east or runs_south)
}

pub fn Street.has(self, spot: Spot) -> Bool {
  // A street reaches five paces beyond its middle, on every side.
  spec paces_off =
    max(max(@start.x - spot.x, spot.x - @end.x), max(@start.y - spot.y, spot.y - @end.y))
  claim result == (paces_off <= 5)

  @start.x - half_width <= spot.x <= @end.x + half_width
    and @start.y - half_width <= spot.y <= @end.y + half_width
}

pub fn Street.meets(self, other: Street) -> Bool {
  max(@start.x, other.start.x) <= min(@end.x, other.end.x)
    and max(@start.y, other.start.y) <= min(@end.y, other.end.y)
}

// A child can see to both ends of a street, but not round a corner or across a garden.
pub fn are_in_sight(streets: [Street], a: Spot, b: Spot) -> Bool {
  claim result == any street in streets { street.has(a) and street.has(b) }

  streets.any(street => street.has(a) and street.has(b))
}

pub fn Street.has_in_middle(self, spot: Spot) -> Bool {
  @start.x <= spot.x <= @end.x and @start.y <= spot.y <= @end.y
}

pub fn is_mid_road(streets: [Street], spot: Spot) -> Bool {
  spot.is_corner() or streets.any(street => street.has_in_middle(spot))
}

// Whether both spots are in this street and equally far along it, on whichever side.
pub spec fn are_abreast(street: Street, a: Spot, b: Spot) -> Bool {
  street.has(a)
    and street.has(b)
    and (if street.start.y == street.end.y { a.x == b.x } else { a.y == b.y })
}

// A corner that's in sight is either straight ahead, or down a side street that's a few paces off.
pub proof fn step_keeps_to_middle(streets: [Street], spot: Spot, goal: Spot) {
  require are_in_sight(streets, spot, goal)

  spec is_on_grid = goal.is_corner() and every street in streets { street.runs_between_corners() }
  claim if is_on_grid and is_mid_road(streets, spot) {
    is_mid_road(streets, spot.step_toward(goal))
  }
}
