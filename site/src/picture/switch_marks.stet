// The "On" or "Off" that a lamp shows when it's marked in a pause.
import ./frame { Point }
import ./huddle { Crowd, Room }

// These are measured from the lamp's base. The first three are in the street, where there are no
// signs, and the others go only as far aside as they have to.
const on_the_post = Point { x: 0, y: -26 }
const above_the_rays = Point { x: 0, y: -102 }
const below_the_base = Point { x: 0, y: 34 }

const mark_places: List<Point> = [
  on_the_post,
  above_the_rays,
  below_the_base,
  above_the_rays.moved(-40, 0),
  above_the_rays.moved(-60, 0),
]

// No coat reaches this far, even from the edge of a huddle.
const out_of_reach = above_the_rays.moved(-80, 0)

// The middle of a child, counting a balloon or a question mark, is this far above their feet.
const middle_height = 27
const room_from_children = Room { across: 40, down: 41 }

// Where the mark of the lamp that stands at `base` is clear of the children, measured from there.
pub fn place_mark(base: Point, crowd: Crowd) -> Point {
  free = mark_places.first_where(
    place => crowd.leaves_room(base.moved(place.x, place.y), room_from_children, middle_height)
  )

  free else out_of_reach
}

pub fn mark_word(is_lit: Bool) -> Str {
  if is_lit { "Off" } else { "On" }
}

pub view SwitchMark(is_lit: Bool, at: Point) {
  <g class="switch-mark" class.off={is_lit} transform={at.transform()}>
    <rect x="-22" y="-12" width="44" height="24" rx="7"/>
    <text y="8">{mark_word(is_lit)}</text>
  </g>
}
