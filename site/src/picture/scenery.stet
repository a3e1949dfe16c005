// Fills the plots that the game doesn't need with trees, ponds and other people's cottages.
import random { Rng }
import ../rules/streets { Street }
import ../town/town { Town }
import ./frame { Frame, Point, block }

pub type Shape = oak | fir | cottage | terrace | pond

pub data Prop { shape: Shape, at: Point }

// A wide or tall window shows this many plots beyond the town.
const outskirts = 4

// The props come from back to front.
pub fn arrange(town: Town, frame: Frame) -> List<Prop> {
  doors = town.residents.map(resident => frame.point(resident.door))
  boxes = town.circuits.map(circuit => frame.point(circuit.box))
  var rng = random.new(town.number), props = List<Prop>()
  for row in 0..frame.rows() + 2 {
    for column in -outskirts..=frame.columns() + outskirts {
      // Each plot lies to the north-west of a corner.
      corner = Point { x: column * block, y: row * block }
      sides = [corner.moved(-block / 2, 0), corner.moved(0, -block / 2)]
      if not boxes.has(corner) and not sides.any(side => doors.has(side)) {
        is_in_town = 0 <= column <= frame.columns() and row < frame.rows()
        props.extend(fill_plot(corner.moved(-block / 2, -block / 2), is_in_town, edit rng))
      }

      // A tree stands wherever there's no road, to show that nobody can see across.
      for side in sides {
        if town.streets.any(street => crosses(frame, street, side)) { continue }
        props.push(tree(side.moved(0, 22), edit rng))
      }
    }
  }

  props.sorted_by(prop => prop.at.y)
}

fn crosses(frame: Frame, street: Street, point: Point) -> Bool {
  (start, end) = (frame.point(street.start), frame.point(street.end))
  start.x <= point.x <= end.x and start.y <= point.y <= end.y
}

fn fill_plot(middle: Point, is_in_town: Bool, edit rng: Rng) -> List<Prop> {
  match rng.below(if is_in_town { 8 } else { 24 }) {
    0..=1 => [Prop { shape: :terrace, at: middle.moved(0, 40) }]
    2..=3 => [
      Prop { shape: :cottage, at: middle.moved(-16, 40) },
      tree(middle.moved(26, 12), edit rng),
    ]
    4..=5 => [
      Prop { shape: :cottage, at: middle.moved(16, 40) },
      tree(middle.moved(-26, 12), edit rng),
    ]
    6 => [Prop { shape: :pond, at: middle.moved(0, 22) }, tree(middle.moved(-20, 2), edit rng)]
    else => [tree(middle.moved(-22, 10), edit rng), tree(middle.moved(20, 40), edit rng)]
  }
}

fn tree(near: Point, edit rng: Rng) -> Prop {
  shape = if rng.below(3) == 0 { Shape.fir } else { Shape.oak }
  Prop { shape, at: near.moved(rng.below(17) - 8, rng.below(13) - 6) }
}
