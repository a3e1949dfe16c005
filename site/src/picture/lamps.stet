// The streetlamps, and the light that they throw.
import ../rules/power { Lamp }
import ../rules/streets { Street, paces_per_block }
import ./circuits { Badge }
import ./frame { Frame, Point }
import ./switch_marks { SwitchMark, mark_word }

// Lamps are named like the squares of a map, from A1 in the north-west.
pub fn name_of(lamp: Lamp) -> Text {
  column = lamp.spot.x / paces_per_block
  "Lamp {"ABCDEFG"[column..column + 1]}{lamp.spot.y / paces_per_block + 1}"
}

// The streets from which a lamp can be seen.
fn reach(lamp: Lamp, streets: [Street], frame: Frame) -> Text {
  frame.path(streets.filter(street => street.has(lamp.spot)))
}

pub view Lamplight(lamp: Lamp, streets: [Street], frame: Frame) {
  live level = lamp.brightness()

  <g class="lamplight" style.opacity={(F64(@level) / 5.0).sqrt()}>
    <path class="beam" d={reach(lamp, streets, frame)}/>
    <ellipse transform={frame.point(lamp.spot).transform()} rx="125" ry="105" fill="url(#glow)"/>
  </g>
}

// `mark` is where the lamp's mark goes, from its base, if it has one.
pub view Streetlamp(
  lamp: Lamp,
  has_power: Bool,
  is_hinted: Bool,
  mark: Point?,
  is_tab_stop: Bool,
  streets: [Street],
  frame: Frame,
  on.tap,
  ...g,
) {
  live badge = Badge.all[lamp.circuit]
  live level = lamp.brightness()
  live spoken_mark = if mark is none { "" } else { "Marked {mark_word(lamp.is_lit)}, " }

  <g
    class="lamp {@badge.name}"
    class.dead={not has_power}
    class.warming={lamp.is_lit and @level < lamp.kind.peak}
    transform={frame.point(lamp.spot).transform()}
    role="button"
    tabindex={if is_tab_stop { 0 } else { -1 }}
    aria-label={name_of(lamp)}
    aria-description="{@spoken_mark}{lamp.kind.name} lamp on the {@badge.name} fuse"
    aria-pressed={lamp.is_lit}
    on.click={on.tap()}
    on.keydown.enter={if not event.repeat { on.tap() }}
    on.keydown.space.prevent={if not event.repeat { on.tap() }}
    ...
  >
    <circle class="target" cy="-24" r="52"/>
    <path class="base" d={@badge.outline} transform="scale(1.5 1.2)"/>
    <circle class="halo" cy="-54" r={14 * @level} fill="url(#glow)"/>
    <path class="iron" d="M-6 2l3 -12h1v-34h4v34h1l3 12z"/>
    if lamp.kind == :grand {
      <path class="arms" d="M-20 -36q0 9 10 7t10 -3q0 1 10 3t10 -7"/>
      <g transform="translate(-20 -36) scale(0.7)"><Lantern/></g>
      <g transform="translate(20 -36) scale(0.7)"><Lantern/></g>
    }
    <g transform="translate(0 -44)"><Lantern/></g>
    // There's a ray for each level of brightness, so a tie can be counted.
    for ray in 0..@level {
      <path
        class="ray"
        d="M-1.5 -24a1.5 1.5 0 0 0 3 0v-8a1.5 1.5 0 0 0 -3 0z"
        transform="translate(0 -54) rotate({(2 * ray + 1 - @level) * 15})"
      />
    }
    if is_hinted {
      <Hint words={if lamp.is_lit { "Put me out" } else { "Light me" }}/>
    }
    if mark is some(at) { <SwitchMark is_lit={lamp.is_lit} at={at}/> }
  </g>
  <path class="reach" d={reach(lamp, streets, frame)}/>
}

view Lantern() {
  <path class="glass" d="M-6 0l-4 -19h20l-4 19z"/>
  <path class="cap" d="M-13 -18l10 -8l3 -5l3 5l10 8z"/>
}

view Hint(words: Str) {
  <g class="hint">
    <path d="M-34 -112h68a12 12 0 0 1 0 24h-28l-6 8l-6 -8h-28a12 12 0 0 1 0 -24z"/>
    <text y="-95">{words}</text>
  </g>
}
