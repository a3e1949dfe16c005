// The sky, the roads and the scenery. They hardly change, so they have a picture to themselves,
// which the browser needn't paint again whenever a child takes a step.
import random
import ../rules/seasons { Season }
import ../town/town { Town }
import ./frame { Frame, block }
import ./scenery { Shape }

const horizon = -140

// `darkness` runs from 0 at sunset to 100 at nightfall.
pub view Backdrop(town: Town, season: Season, frame: Frame, darkness: Int) {
  live props = scenery.arrange(town, frame)
  live roads = frame.path(town.streets)

  <svg class="backdrop {season.name}" viewBox={frame.view_box()} aria-hidden="true">
    <Shapes/>
    <Sky sun_x={(frame.columns() - 1) * block * 2 / 3} darkness={darkness}/>
    <rect class="ground" x="-3000" y={horizon} width="7000" height="3000"/>
    if season == :winter {
      <rect fill="url(#flakes)" x="-3000" y={horizon} width="7000" height="3000"/>
    }
    <path class="sidewalk" d={@roads}/>
    <path class="road" d={@roads}/>
    <path class="cobbles" d={@roads}/>
    <g class="props">
      for index, prop in @props key index {
        <use href="#prop-{prop.shape.name}" x={prop.at.x} y={prop.at.y}/>
        if season == :winter {
          <path class="snow" d={snow_on(prop.shape)} transform={prop.at.transform()}/>
        }
      }
    </g>
    <rect class="night" x="-3000" y="-1500" width="7000" height="4500" opacity="{darkness / 3}%"/>
  </svg>
}

view Sky(sun_x: Int, darkness: Int) {
  <rect class="heavens" x="-3000" y={horizon - 1500} width="7000" height="1502"/>
  <rect
    fill="url(#sunset)"
    x="-3000"
    y={horizon - 150}
    width="7000"
    height="152"
    opacity="{100 - darkness * 4 / 5}%"
  />
  <path class="stars" d={stars} opacity="{30 + darkness * 7 / 10}%"/>
  <circle class="sun" cx={sun_x} cy={horizon - 14 + darkness / 2} r="24"/>
  <path class="far-hills" d="M-3000 {horizon + 2}v-14{"q110 -22 220 0t200 0".repeat(17)}v14z"/>
  <path class="near-hills" d="M-3100 {horizon + 2}v-7{"q80 -16 160 0t130 0".repeat(25)}v7z"/>
}

const stars = scatter_stars()

fn scatter_stars() -> Text {
  var rng = random.new(1), path = ""
  for _ in 0..260 {
    path.add("M{rng.below(2600) - 800} {horizon - 45 - rng.below(380)}h0")
  }

  path
}

table snow_on(shape: Shape) -> Str {
  :oak     => "M-25 -28a13 13 0 0 1 9 -10a16 16 0 0 1 32 0a13 13 0 0 1 9 10q-7 3 -12 -3q-6 5 -13 -1q-7 6 -13 1q-5 6 -12 3z"
  :fir     => "M0 -57l10 17q-5 2 -10 -2q-5 4 -10 2zM-7 -35h14l7 10q-7 2 -14 -3q-7 5 -14 3zM-12 -20h24l5 8q-8 2 -17 -3q-9 5 -17 3z"
  :cottage => "M-28 -34l10 -20h36l10 20q-7 4 -14 0q-7 4 -14 0q-7 4 -14 0q-7 4 -14 0z"
  :terrace => "M-48 -48l27 -27l27 27l-5 3l-22 -20l-22 20zM-4 -40l25 -25l27 27l-5 3l-22 -20l-20 18z"
  :pond    => "M-44 0a44 22 0 0 1 88 0q-10 -15 -44 -15t-44 15z"
}

// Each shape stands on the origin.
view Shapes() {
  <defs>
    <linearGradient id="sunset" x2="0" y2="1">
      <stop offset="0" stop-color="#1d1b4b"/>
      <stop offset="0.45" stop-color="#4d2c6e"/>
      <stop offset="0.72" stop-color="#b04e78"/>
      <stop offset="0.92" stop-color="#f79d5f"/>
    </linearGradient>
    <pattern id="cobbles" width="26" height="20" patternUnits="userSpaceOnUse">
      <path
        d="M3 5h7M16 15h7"
        stroke="#fff"
        stroke-opacity="0.045"
        stroke-width="5"
        stroke-linecap="round"
      />
    </pattern>
    <pattern id="flakes" width="190" height="130" patternUnits="userSpaceOnUse">
      <path
        d="M12 30h0M58 8h0M83 52h0M131 21h0M170 63h0M36 84h0M112 99h0M66 121h0M158 117h0"
        stroke="#eef3ff"
        stroke-opacity="0.6"
        stroke-width="3.5"
        stroke-linecap="round"
      />
    </pattern>
    <g id="prop-oak">
      <ellipse rx="18" ry="5" fill="#14203a"/>
      <path d="M-3 0v-18h6v18z" fill="#2a2540"/>
      <path d="M-12 -13a13 13 0 0 1 -4 -25a16 16 0 0 1 32 0a13 13 0 0 1 -4 25z" fill="#224459"/>
      <path d="M-10 -39a10 10 0 0 1 19 -3a22 22 0 0 0 -19 3" fill="#35607a"/>
    </g>
    <g id="prop-fir">
      <ellipse rx="15" ry="4" fill="#14203a"/>
      <path d="M-2 0v-10h4v10z" fill="#2a2540"/>
      <path d="M0 -56l12 20h-5l10 15h-5l8 13h-40l8 -13h-5l10 -15h-5z" fill="#1d3d52"/>
      <path d="M0 -56l12 20h-5l10 15h-5l8 13h-20z" fill="#264d62"/>
    </g>
    <g id="prop-cottage">
      <ellipse rx="32" ry="5" fill="#14203a"/>
      <path d="M-24 0v-32h48v32zM10 -40v-18h7v18z" fill="#30365c"/>
      <path d="M-29 -30l12 -22h34l12 22z" fill="#3f3a68"/>
      <path d="M-17 -23h11v11h-11zM4 0v-22h12v22z" fill="#1c2342"/>
    </g>
    <g id="prop-terrace">
      <ellipse rx="50" ry="5" fill="#14203a"/>
      <path d="M-42 0v-50l21 -20l21 20v50z" fill="#2d3459"/>
      <path d="M0 0v-40l21 -20l21 20v40z" fill="#363862"/>
      <path
        d="M-45 -47l24 -23l24 23M-1 -39l22 -21l24 23"
        fill="none"
        stroke="#463f70"
        stroke-width="5"
      />
      <path
        d="M-26 -50h10v11h-10zM-36 -24h10v11h-10zM-18 0v-24h11v24zM7 0v-24h11v24zM26 -30h10v11h-10z"
        fill="#1c2342"
      />
    </g>
    <g id="prop-pond">
      <ellipse rx="42" ry="20" fill="#2f3d72" stroke="#224459" stroke-width="4"/>
      <path
        d="M-18 -4h20M-4 4h24M-22 9h10"
        stroke="#9a6390"
        stroke-width="2"
        stroke-linecap="round"
      />
    </g>
  </defs>
}
