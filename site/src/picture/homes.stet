// The children's houses, each with a parent on the doorstep until the family sits down.
import ../rules/children { Child }
import ../rules/seasons { Season }
import ../rules/ticks { seconds_in }
import ../town/families { Family }
import ./frame { Frame, block }

// A house's front door is at its origin. It stands north of its street, or else west of it. Its
// garden path has to cross the road at the very spot where the child goes in.
pub view Home(
  child: Child,
  family: Family,
  season: Season,
  is_cooling_fast: Bool,
  restarts: Int,
  frame: Frame,
) {
  live gate = frame.point(child.door)
  live is_north = @gate.y % block == 0
  live shift = if @is_north { 0 } else { -28 }

  <g
    class="house {family.name} {season.name}"
    class.cooling-fast={is_cooling_fast}
    class.warm={child.had_warm_supper()}
    class.cold={child.supper_ticks == 0}
    class.seated={child.is_home()}
    transform={@gate.transform()}
    role="img"
    aria-label="{family.child}'s house"
  >
    <path class="garden-path" d={if @is_north { "M0 -30V20" } else { "M-31 0H23" }}/>
    <g transform={if @is_north { "translate(4 -31)" } else { "translate(-48 9)" }}>
      <Building/>
      if season == :winter { <Snow/> }
      if is_cooling_fast { <OpenDoor/> }
      if child.is_home() { <Table is_warm={child.had_warm_supper()}/> } else { <Parent/> }
      <g transform="translate({if @is_north { "-2 -89" } else { "-30 29" }})">
        <Sign child={child} family={family}/>
      </g>
      if not child.is_home() {
        // A turn is timed from when its bubble is drawn, so each evening draws them all afresh.
        <Call key={restarts} family={family} shift={@shift}/>
      }
      if is_cooling_fast { <Chill shift={@shift}/> }
    </g>
  </g>
}

view Building() {
  <ellipse class="spill" cx="-22" cy="-18" rx="88" ry="66" fill="url(#glow)"/>
  <path class="wall" d="M-56 0v-42h72v42zM-44 -50v-24h9v24z"/>
  <path class="roof" d="M-62 -40l14 -27h56l14 27z"/>
  <path class="tiles" d="M-57 -49h74M-52 -58h64"/>
  <rect class="window" x="-51" y="-34" width="36" height="25" rx="3"/>
  <path class="door" d="M-9 0v-25a9 9 0 0 1 18 0v25z"/>
  <path class="doorstep" d="M-13 0h26v3h-26z"/>
}

// This leaves the eaves bare, since they have the family's color.
view Snow() {
  <path
    class="snow"
    d="M-56 -53l6 -14q1 -3 5 -3h50q4 0 5 3l6 14q-6 5 -12 0q-6 5 -12 0q-6 5 -12 0q-6 5 -12 0q-6 5 -12 0q-6 5 -12 0zM-46 -73q7 -7 13 0z"
  />
}

// The door is swung out, and the hall's light spills on the snow.
view OpenDoor() {
  <path class="hall-light" d="M-9 0h18l9 13h-36z"/>
  <path class="open-door" d="M9 0v-27l15 -6v40z"/>
}

// This stands on the roof beside the parent's bubble, and `shift` moves it in the same way.
view Chill(shift: Int) {
  <g class="chill" transform="translate({shift - 31} -56)">
    <rect x="-20" y="-14" width="40" height="28" rx="10"/>
    <text y="8">"×3"</text>
  </g>
}

view Parent() {
  <g class="parent">
    <path d="M-6 0q0 -20 6 -20t6 20z"/>
    <circle cy="-23" r="4.5"/>
    <path class="arm" d="M3 -16l9 -8"/>
  </g>
}

// The parents take turns to call. `shift` moves the bubble along its tail, to keep it off the road.
view Call(family: Family, shift: Int) {
  <g class="call" style.animation-delay="{Int(family) * 1100}ms">
    <rect x={shift - 9} y="-62" width="62" height="22" rx="11"/>
    <path d="M6 -41h9l-9 9z"/>
    <text x={shift + 22} y="-46">"{family.child}!"</text>
  </g>
}

view Table(is_warm: Bool) {
  <g class="diners">
    <path d="M-50 -9q0 -12 5 -12t5 12zM-25 -9q0 -9 4 -9t4 9zM-40 -13h15v2h-15zM-36 -17h8q0 4 -4 4t-4 -4z"/>
    <circle cx="-44.5" cy="-24.5" r="4"/>
    <circle cx="-21.5" cy="-21" r="3.5"/>
  </g>
  if is_warm {
    for puff in 0..3 {
      <circle class="smoke" cx="-40" cy="-77" r="5" style.animation-delay="{puff}s"/>
    }
  }
}

view Sign(child: Child, family: Family) {
  live seconds = seconds_in(child.supper_ticks)
  live note = if @seconds == 0 { "cold" } else if child.is_home() { "✓" } else { "{@seconds}" }

  <g class="sign" class.urgent={child.is_running_late()}>
    <rect x="-56" y="-14" width="112" height="28" rx="10"/>
    <text y="7.5">"{family.child} {@note}"</text>
  </g>
}
