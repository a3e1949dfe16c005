// While children hide the fuse's shape at a lamp's base, it's shown again on the lantern.
import ../rules/power { Lamp }
import ./circuits { Badge }
import ./frame { Frame, Point }
import ./huddle { Crowd, Room, farthest_across, initial_height, search_step }

// A child hides some of a lamp's base if their feet are within this much of it. They're tall, and
// so can do that from well to the south.
const covers_across = 32
const covers_from_north = 20
const covers_from_south = 64

const lantern_height = 66
const room_from_initials = Room { across: 25, down: 25 }

// This far to one side of the street, the shape is clear of anyone.
const farthest_shift = farthest_across + room_from_initials.across + search_step

pub view RaisedBadges(lamps: [Lamp], crowd: Crowd, frame: Frame) {
  for index, lamp in lamps key index {
    (badge, base) = (Badge.all[lamp.circuit], frame.point(lamp.spot))
    if is_base_covered(base, crowd) {
      <path
        class="raised-badge {badge.name}"
        d={badge.outline}
        transform={place_badge(base, crowd).transform()}
      />
    }
  }
}

fn is_base_covered(base: Point, crowd: Crowd) -> Bool {
  crowd.feet.any(
    feet => (feet.x - base.x).abs() < covers_across
      and -covers_from_north < feet.y - base.y < covers_from_south
  )
}

// The shape goes on the lantern, or else as far to one side as it takes to clear the initials of
// children who are up the street.
fn place_badge(base: Point, crowd: Crowd) -> Point {
  for shift in 0..=farthest_shift by search_step {
    for point in [base.moved(shift, -lantern_height), base.moved(-shift, -lantern_height)] {
      if crowd.leaves_room(point, room_from_initials, initial_height) { return point }
    }
  }

  panic("there's no room for a fuse's shape")
}
