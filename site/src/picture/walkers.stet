// The children who are out in the streets.
import ../rules/children { Child, Gait }
import ../rules/evening { Activity }
import ../town/families { Family }
import ./frame { Frame, Point }

// `place` is the child's place in their group.
pub view Walker(
  child: Child,
  family: Family,
  activity: Activity,
  is_shivering: Bool,
  place: Point,
  has_headroom: Bool,
  frame: Frame,
) {
  live at = frame.point(child.spot)

  <g
    class="child {family.name} {activity.name}"
    class.shivering={is_shivering}
    style.transform="translate({@at.x}px, {@at.y}px)"
    role="img"
    aria-label={family.child}
    aria-hidden={child.is_home()}
  >
    <g
      class="place"
      class.toddler={child.gait == :toddling}
      style.translate="{place.x}px {place.y + 5}px"
    >
      <ellipse class="shadow" rx="11" ry="3.5"/>
      <Figure gait={child.gait}/>
      // These marks show the shivering even when nothing moves.
      if is_shivering {
        <path class="shivers" d="M-12 -42l-4 4l4 4l-4 4l4 4M12 -42l4 4l-4 4l4 4l-4 4"/>
      }
      if activity == :torn and has_headroom {
        <circle class="thought" cx="9" cy="-49" r="9"/>
        <text x="9" y="-44">"?"</text>
      }
    </g>
  </g>
}

// The letter on a child's coat. It's apart from the child so that it can be drawn in front of
// everyone, and has to move just as they do.
pub view Initial(
  child: Child,
  family: Family,
  activity: Activity,
  is_shivering: Bool,
  place: Point,
  frame: Frame,
) {
  live at = frame.point(child.spot)

  <g
    class="tag {family.name} {activity.name}"
    class.shivering={is_shivering}
    style.transform="translate({@at.x}px, {@at.y}px)"
    aria-hidden="true"
  >
    <g
      class="place"
      class.small={child.gait == :toddling}
      style.translate="{place.x}px {place.y + 5}px"
    >
      <text class="initial" class.on-foot={child.gait != :scooting} y="-7">
        {family.child[..1]}
      </text>
    </g>
  </g>
}

view Figure(gait: Gait) {
  <g class="figure" class.on-foot={gait != :scooting}>
    if gait == :toddling {
      <path class="string" d="M-9 -16q-8 -12 -5 -28"/>
      <ellipse class="coat" cx="-14" cy="-52" rx="8" ry="9.5"/>
    }
    <path class="leg" d="M-4 -9v8"/>
    <path class="leg other" d="M4 -9v8"/>
    <path class="coat" d="M-11 -5q-1 -21 11 -21t11 21z"/>
    <circle class="face" cy="-30" r="7.5"/>
    <path class="coat" d="M-8 -32a8 8 0 0 1 16 0zM-2.5 -41a2.5 2.5 0 1 0 5 0a2.5 2.5 0 1 0 -5 0"/>
    <path class="eyes" d="M-3 -29h0M3 -29h0"/>
    if gait == :scooting {
      <path class="scooter" d="M-12 0h28l-3 -23h-4"/>
      <path class="wheels" d="M-12 2h0M16 2h0"/>
    }
  </g>
}
