// Places in a neighborhood, and what can be seen from them. Distances are in a child's paces.

pub data Spot { x: Int, y: Int }

pub fn Spot.distance_to(self, other: Spot) -> Int { (@x - other.x).abs() + (@y - other.y).abs() }

pub fn Spot.step_toward(self, goal: Spot) -> Spot {
  claim if self == goal { result == self } else { @distance_to(result) == 1 }
  claim if self != goal { result.distance_to(goal) == @distance_to(goal) - 1 }

  if @x < goal.x { return Spot { x: @x + 1, y: @y } }
  if @x > goal.x { return Spot { x: @x - 1, y: @y } }
  if @y < goal.y { return Spot { x: @x, y: @y + 1 } }
  if @y > goal.y { return Spot { x: @x, y: @y - 1 } }
  self
}

// A straight stretch of road, which runs east or south from its start.
pub data Street { start: Spot, end: Spot }

// The two spots have to be in line with each other.
pub fn Street.between(a: Spot, b: Spot) -> Street {
  Street {
    start: Spot { x: min(a.x, b.x), y: min(a.y, b.y) },
    end: Spot { x: max(a.x, b.x), y: max(a.y, b.y) },
  }
}

pub fn Street.has(self, spot: Spot) -> Bool {
  @start.x <= spot.x <= @end.x and @start.y <= spot.y <= @end.y
}

pub fn Street.meets(self, other: Street) -> Bool {
  max(@start.x, other.start.x) <= min(@end.x, other.end.x)
    and max(@start.y, other.start.y) <= min(@end.y, other.end.y)
}

// A child can see to both ends of a street, but not round a corner or across a garden.
pub fn are_in_sight(streets: [Street], a: Spot, b: Spot) -> Bool {
  streets.any(street => street.has(a) and street.has(b))
}
