// Children who are at the same place spread out, so that every one of them can be seen.
import ../rules/children { Child }
import ./frame { Point }

const elbow_room = 4
const most_abreast = 4

// How far from their spot a child is drawn. One who's alone stands right on it.
pub fn place_in_huddle(children: [Child], index: Size) -> Point {
  spot = children[index].spot
  is_near = children.map(it => not it.is_home() and it.spot.distance_to(spot) <= elbow_room)
  rank = is_near[..index].count(it => it)
  size = rank + 1 + is_near[index + 1..].count(it => it)

  rows = size.ceil_div(most_abreast)
  abreast = size.ceil_div(rows)
  Point { x: (2 * (rank % abreast) + 1 - abreast) * 11, y: (2 * (rank / abreast) + 1 - rows) * 14 }
}
