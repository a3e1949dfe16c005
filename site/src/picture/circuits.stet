// The fuse boxes, and the cables that show which lamps share each one.
import ../rules/power { Fuse }
import ../rules/ticks { seconds_in }
import ../town/town { Circuit }
import ./frame { Frame }

// A circuit has a shape as well as a color, for people who can't tell the colors apart.
pub table Badge | outline: Str {
  round         | "M-9 0a9 9 0 1 0 18 0a9 9 0 1 0 -18 0"
  diamond       | "M0 -11l11 11l-11 11l-11 -11z"
  square        | "M-8 -8h16v16h-16z"
  triangle      | "M0 11l11 -18h-22z"
}

pub view Cables(circuit: Circuit, badge: Badge, is_blown: Bool, frame: Frame) {
  live box = frame.point(circuit.box)

  <path class="trench" d="M{@box.x - 14} {@box.y - 14}l-30 -30"/>
  <path
    class="cable {badge.name}"
    class.blown={is_blown}
    d="{frame.path(circuit.wires)}M{@box.x} {@box.y}l-44 -44"
  />
}

pub view FuseBox(circuit: Circuit, badge: Badge, fuse: Fuse, lit: Size, frame: Frame) {
  live state = if fuse.is_blown() { "blown" } else { "{lit} of {fuse.limit} lit" }

  <g
    class="fuse {badge.name}"
    class.full={lit == fuse.limit}
    class.blown={fuse.is_blown()}
    transform={frame.point(circuit.box).moved(-76, -70).transform()}
    role="img"
    aria-label="The {badge.name} fuse: {@state}"
  >
    <path class="legs" d="M-24 28v10M24 28v10"/>
    <rect class="cabinet" x="-37" y="-34" width="74" height="64" rx="9"/>
    <path class="fuse-shape" d={badge.outline} transform="translate(-15 -12) scale(1.15)"/>
    <path class="bolt" d="M-13 -20l-7 9h4l-1 7l7 -9h-4z"/>
    <text class="limit" x="15" y="-1">"{fuse.limit}"</text>
    if fuse.is_blown() {
      <text class="repair" y="21">"{seconds_in(fuse.ticks_to_repair)}s"</text>
      <path
        class="sparks"
        d="M0 -40v-16M30 -34l12 -12M-30 -34l-12 -12M44 -4h16M-44 -4h-16M36 28l10 10M-36 28l-10 10"
      />
    } else {
      for socket in 0..fuse.limit {
        <circle
          class="socket"
          class.used={socket < lit}
          cx={(2 * socket + 1 - fuse.limit) * 10}
          cy="16"
          r="6.5"
        />
      }
    }
  </g>
}
