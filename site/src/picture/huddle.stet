// Children who are at the same place spread out, so that every one of them can be seen.
import ../rules/children { Child }
import ./frame { Frame, Point }

// Children who are within this many paces of each other stand in rows, so many to a row.
const elbow_room = 4
const most_abreast = 4

// The other distances are in the picture's units.
const coat_width = 22
const initial_width = 16
const row_depth = 40

// A child's initial is this far above their feet.
pub const initial_height = 11

// Nobody is drawn farther than this from their spot.
pub const farthest_across = 48
const farthest_down = 20

// A search for a free place tries one every so many units.
pub const search_step = 4

// A child is drawn `shift` away from the point where the rules have them.
pub data Place { point: Point, shift: Point }

pub fn Place.feet(self) -> Point { @point.moved(@shift.x, @shift.y) }

// `places` has every child, and `feet` just those who are out.
pub type Crowd { pub readonly places: List<Place>, pub readonly feet: List<Point> }

// Children who stand a few paces apart can be spread onto each other, and then the later one takes
// the nearest place that's free.
pub fn spread_out(children: [Child], frame: Frame) -> Crowd {
  var places = List<Place>(), feet = List<Point>()
  for index, child in children {
    var place = Place { point: frame.point(child.spot), shift: shift_in_huddle(children, index) }
    if not child.is_home() {
      taken = feet.map(other => other.moved(-place.point.x, -place.point.y))
      place.shift = nearest_free(place.shift, taken)
      feet.push(place.feet())
    }

    places.push(place)
  }

  Crowd { places, feet }
}

// How far apart two things have to be, in one direction or the other.
pub data Room { across: Int, down: Int }

// Whether a point has this much room from the part of each child that's `height` above their feet.
pub fn Crowd.leaves_room(self, point: Point, room: Room, height: Int) -> Bool {
  is_free(point.moved(0, height), @feet, room)
}

fn is_free(point: Point, taken: [Point], room: Room) -> Bool {
  taken.all(
    other => (other.x - point.x).abs() >= room.across or (other.y - point.y).abs() >= room.down
  )
}

// With the first of these, nobody's hat reaches another's initial. With the last, the initials
// themselves are still apart, and they're drawn in front.
const rooms = [
  Room { across: coat_width, down: row_depth },
  Room { across: coat_width, down: row_depth / 2 },
  Room { across: initial_width, down: row_depth / 2 },
]

// With the least room, eight of these places are so far apart that nobody can stand in the way of
// two. A town has at most eight children, so there's always one left.
fn nearest_free(wanted: Point, taken: [Point]) -> Point {
  for room in rooms {
    if is_free(wanted, taken, room) { return wanted }
    var free = List<Point>()
    for y in -farthest_down..=farthest_down by search_step {
      for x in -farthest_across..=farthest_across by search_step {
        if is_free(Point { x, y }, taken, room) { free.push(Point { x, y }) }
      }
    }

    nearest = free.min_by(shift => (shift.x - wanted.x).abs() + (shift.y - wanted.y).abs())
    if nearest is some(shift) { return shift }
  }

  panic("there are too many children to draw")
}

// The rows are centered on the spot, so a child who's alone stands right on it.
fn shift_in_huddle(children: [Child], index: Size) -> Point {
  spot = children[index].spot
  is_near = children.map(it => not it.is_home() and it.spot.distance_to(spot) <= elbow_room)
  rank = is_near[..index].count(it => it)
  size = rank + 1 + is_near[index + 1..].count(it => it)

  rows = size.ceil_div(most_abreast)
  abreast = size.ceil_div(rows)
  Point {
    x: (2 * (rank % abreast) + 1 - abreast) * coat_width / 2,
    y: (2 * (rank / abreast) + 1 - rows) * row_depth / 2,
  }
}
