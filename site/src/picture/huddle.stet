// Children who are at the same place spread out, so that every one of them can be seen.
import ../rules/children { Child }
import ./frame { Frame, Point }

const elbow_room = 4
const most_abreast = 4

// How far from their spot each child is drawn. Children who stand a few paces apart can be spread
// onto each other, and then the later one takes the nearest place that's free.
pub fn spread_out(children: [Child], frame: Frame) -> List<Point> {
  var places = List<Point>(), taken = List<Point>()
  for index, child in children {
    var place = place_in_huddle(children, index)
    if not child.is_home() {
      at = frame.point(child.spot)
      place = nearest_free(place, taken.map(other => other.moved(-at.x, -at.y)))
      taken.push(at.moved(place.x, place.y))
    }

    places.push(place)
  }

  places
}

// Whether anyone who's out is drawn over a lamp's base at this point. A child is tall, and so can
// cover it from well to the south. `places` is from `spread_out`.
pub fn is_ground_covered(point: Point, children: [Child], places: [Point], frame: Frame) -> Bool {
  for index, child in children {
    at = frame.point(child.spot).moved(places[index].x, places[index].y)
    if not child.is_home() and (at.x - point.x).abs() < 32 and -20 < at.y - point.y < 64 {
      return true
    }
  }

  false
}

// The middle of the initial of each child who's out.
fn initials_of(children: [Child], places: [Point], frame: Frame) -> List<Point> {
  var initials = List<Point>()
  for index, child in children {
    at = frame.point(child.spot).moved(places[index].x, places[index].y - 11)
    if not child.is_home() { initials.push(at) }
  }

  initials
}

// Whether a question mark over this child would be clear of the initials of those behind them.
pub fn has_headroom(index: Size, children: [Child], places: [Point], frame: Frame) -> Bool {
  mark = frame.point(children[index].spot).moved(places[index].x + 10, places[index].y - 49)
  is_free(mark, initials_of(children, places, frame), Room { across: 18, down: 18 })
}

// Where to raise the fuse's shape of the lamp that stands at `base`. That's on its lantern, or else
// as far to one side as it takes to clear the initials of children who are up the street.
pub fn place_badge(base: Point, children: [Child], places: [Point], frame: Frame) -> Point {
  initials = initials_of(children, places, frame)

  // Nobody is drawn more than 48 from the middle of their street, so the last of these is clear.
  for shift in 0..=76 by 4 {
    for place in [base.moved(shift, -66), base.moved(-shift, -66)] {
      if is_free(place, initials, Room { across: 25, down: 25 }) { return place }
    }
  }

  panic("there's no room for a fuse's shape")
}

// A mark goes on its lamp's post, or else above the rays or below the base. Those are all in the
// street, where there are no signs. Failing that, it goes only as far aside as it has to.
const mark_places: List<Point> =
  [(0, -26), (0, -102), (0, 34), (-40, -102), (-60, -102)].map(((x, y)) => Point { x, y })

// Where the mark of the lamp that stands at `base` is clear of the children, measured from there.
pub fn place_mark(base: Point, children: [Child], places: [Point], frame: Frame) -> Point {
  // The middle of a child, counting a balloon or a question mark, is 16 above their initial.
  middles = initials_of(children, places, frame).map(it => it.moved(-base.x, -base.y - 16))
  free = mark_places.first_where(place => is_free(place, middles, Room { across: 40, down: 41 }))

  // Nobody is drawn more than 48 from the middle of their street, so no coat reaches this far.
  free else Point { x: -80, y: -102 }
}

// How far apart two things have to be, in one direction or the other.
data Room { across: Int, down: Int }

// With the first of these, nobody's hat reaches another's initial. With the last, the initials
// themselves are still apart, and they're drawn in front.
const rooms = [
  Room { across: 22, down: 40 },
  Room { across: 22, down: 20 },
  Room { across: 16, down: 20 },
]

fn is_free(place: Point, taken: [Point], room: Room) -> Bool {
  taken.all(
    other => (other.x - place.x).abs() >= room.across or (other.y - place.y).abs() >= room.down
  )
}

// With the least room, eight of these places are so far apart that nobody can stand in the way of
// two. A town has at most eight children, so there's always one left.
fn nearest_free(wanted: Point, taken: [Point]) -> Point {
  for room in rooms {
    if is_free(wanted, taken, room) { return wanted }
    var free = List<Point>()
    for y in -20..=20 by 4 {
      for x in -48..=48 by 4 {
        if is_free(Point { x, y }, taken, room) { free.push(Point { x, y }) }
      }
    }

    nearest = free.min_by(place => (place.x - wanted.x).abs() + (place.y - wanted.y).abs())
    if nearest is some(place) { return place }
  }

  panic("there are too many children to draw")
}

// A child who's alone stands right on their spot.
fn place_in_huddle(children: [Child], index: Size) -> Point {
  spot = children[index].spot
  is_near = children.map(it => not it.is_home() and it.spot.distance_to(spot) <= elbow_room)
  rank = is_near[..index].count(it => it)
  size = rank + 1 + is_near[index + 1..].count(it => it)

  rows = size.ceil_div(most_abreast)
  abreast = size.ceil_div(rows)
  Point { x: (2 * (rank % abreast) + 1 - abreast) * 11, y: (2 * (rank / abreast) + 1 - rows) * 20 }
}
