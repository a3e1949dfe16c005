// The children who are out in the streets.
import ../rules/children { Gait }
import ../rules/evening { Activity, Evening }
import ../town/families { Family }
import ./huddle { Crowd, Place, Room, initial_height }

// All that the picture shows of a child.
pub type Walker {
  family: Family,
  gait: Gait,
  activity: Activity,
  is_shivering: Bool,
  shows_question: Bool,
  place: Place,
}

pub fn walkers_in(evening: Evening, crowd: Crowd) -> List<Walker> {
  List.filled_by(evening.children.size, index => {
    (child, place) = (evening.children[index], crowd.places[index])
    activity = evening.activity_of(child)
    Walker {
      family: Family.all[index],
      gait: child.gait,
      activity,
      is_shivering: evening.is_cooling_fast(child),
      shows_question: activity == :torn and has_headroom(place, crowd),
      place,
    }
  })
}

// A question mark floats this far to the right of a child's feet, and this far above them.
const question_across = 10
const question_height = 49
const room_from_initials = Room { across: 18, down: 18 }

// Whether a question mark over this child would be clear of the initials of those behind them.
fn has_headroom(place: Place, crowd: Crowd) -> Bool {
  question = place.feet().moved(question_across, -question_height)
  crowd.leaves_room(question, room_from_initials, initial_height)
}

pub view Body(walker: Walker) {
  <Placed
    walker={walker}
    class="child"
    role="img"
    aria-label={walker.family.child}
    aria-hidden={walker.activity == :home}
  >
    <ellipse class="shadow" rx="11" ry="3.5"/>
    <Figure gait={walker.gait}/>
    // These lines show the shivering even when nothing moves.
    if walker.is_shivering {
      <path class="shivers" d="M-12 -42l-4 4l4 4l-4 4l4 4M12 -42l4 4l-4 4l4 4l-4 4"/>
    }
    if walker.shows_question {
      <circle class="thought" cx="9" cy="-49" r="9"/>
      <text x="9" y="-44">"?"</text>
    }
  </Placed>
}

// The letter on a child's coat. It's apart from the body so that it can be drawn in front of
// everyone.
pub view Initial(walker: Walker) {
  <Placed walker={walker} class="tag" aria-hidden="true">
    <text class="initial" class.on-foot={walker.gait != :scooting} y="-7">
      {walker.family.child[..1]}
    </text>
  </Placed>
}

// Carries a child's body or their initial, so that the two move as one.
view Placed(walker: Walker, children: view(), ...g) {
  live point = walker.place.point
  live shift = walker.place.shift

  <g
    class="{walker.family.name} {walker.activity.name}"
    class.shivering={walker.is_shivering}
    style.transform="translate({@point.x}px, {@point.y}px)"
    ...
  >
    <g
      class="place"
      class.toddler={walker.gait == :toddling}
      style.translate="{@shift.x}px {@shift.y + 5}px"
    >
      children()
    </g>
  </g>
}

view Figure(gait: Gait) {
  <g class="figure" class.on-foot={gait != :scooting}>
    if gait == :toddling {
      <path class="string" d="M-9 -16q-8 -12 -5 -28"/>
      <ellipse class="coat" cx="-14" cy="-52" rx="8" ry="9.5"/>
    }
    <path class="leg" d="M-4 -9v8"/>
    <path class="leg other" d="M4 -9v8"/>
    <path class="coat" d="M-11 -5q-1 -21 11 -21t11 21z"/>
    <circle class="face" cy="-30" r="7.5"/>
    <path class="coat" d="M-8 -32a8 8 0 0 1 16 0zM-2.5 -41a2.5 2.5 0 1 0 5 0a2.5 2.5 0 1 0 -5 0"/>
    <path class="eyes" d="M-3 -29h0M3 -29h0"/>
    if gait == :scooting {
      <path class="scooter" d="M-12 0h28l-3 -23h-4"/>
      <path class="wheels" d="M-12 2h0M16 2h0"/>
    }
  </g>
}
