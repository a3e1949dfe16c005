// Plans an order in which to light lamps, one at a time, that brings every child home.
import random
import ../rules/children { Child }
import ../rules/streets { Spot, Street, are_in_sight }
import ./town { Town }

// Changing lamps takes about as long as this many paces.
const paces_per_change = 25
const orders_to_try = 40
const out_of_reach = 1_000_000

// How far it is to one door from each lamp, in paces.
pub type WayHome { door: Spot, distances: List<Int> }

pub fn WayHome.new(town: Town, door: Spot) -> WayHome {
  var way = WayHome { door, distances: List.filled(town.lamps.size, out_of_reach) }
  loop {
    shorter =
      town.lamps.map(lamp => way.distance_by(town, lamp.spot, way.next_lamp(town, lamp.spot)))
    if shorter == way.distances { return way }
    way.distances = shorter
  }
}

// A door that's behind the child isn't on the way, however near it is.
fn passes(from: Spot, goal: Spot, door: Spot) -> Bool {
  Street.between(from, goal).has_in_middle(door)
}

fn WayHome.distance_by(self, town: Town, from: Spot, lamp: Size) -> Int {
  goal = town.lamps[lamp].spot
  if goal == from or not are_in_sight(town.streets, from, goal) { return out_of_reach }
  if passes(from, goal, @door) { return from.distance_to(@door) }
  min(from.distance_to(goal) + paces_per_change + @distances[lamp], out_of_reach)
}

// The lamp to light for a child who's at this spot. Of two that are as good, it's the nearer.
pub fn WayHome.next_lamp(self, town: Town, from: Spot) -> Size {
  lamps: List<Size> = List.filled_by(town.lamps.size, index => index)
  best =
    lamps.min_by(lamp => (@distance_by(town, from, lamp), from.distance_to(town.lamps[lamp].spot)))
  best else panic("the town has no lamps")
}

// One lamp is lit, and each child who can see it walks until they reach it or their door.
pub data Move { lamp: Size, walks: List<Street> = [], ticks: Int = 0 }

fn beckon(town: Town, edit children: List<Child>, lamp: Size) -> Move {
  goal = town.lamps[lamp].spot
  var move = Move { lamp }
  for edit child in children {
    if child.is_home() or not are_in_sight(town.streets, child.spot, goal) { continue }
    stop = if passes(child.spot, goal, child.door) { child.door } else { goal }
    move.walks.push(Street.between(child.spot, stop))
    move.ticks = max(move.ticks, child.spot.distance_to(stop) * child.gait.ticks_per_pace)
    child.spot = stop
  }

  move
}

// Leads each child home in turn, from wherever the earlier lamps have drawn them to.
fn lead_in_order(town: Town, at_dusk: [Child], ways: [WayHome], order: [Int]) -> List<Move> {
  var children: List<Child> = at_dusk, moves = List<Move>()
  for index in order {
    while not children[index].is_home() {
      lamp = ways[index].next_lamp(town, children[index].spot)
      moves.push(beckon(town, edit children, lamp))
    }
  }

  moves
}

// The different plans that a few orders give, from the quickest to the slowest. The first is a good
// one, but a thoughtful player can match or beat it.
pub fn plans(town: Town, children: [Child]) -> List<List<Move>> {
  ways = children.map(child => WayHome(town, child.door))
  var rng = random.new(town.number), found = List<List<Move>>()
  var order: List<Int> = List.filled_by(ways.size, index => index)
  for _ in 0..orders_to_try {
    rng.shuffle(edit order)
    plan = lead_in_order(town, children, ways, order)
    if not found.has(plan) { found.push(plan) }
  }

  found.sorted_by(moves => moves.sum(move => move.ticks + 2 * paces_per_change))
}
