// The whole picture, from back to front.
import ../game
import ../rules/evening { twilight_ticks }
import ../rules/power { count_lit }
import ../touch
import ../town/families { Family }
import ../town/hints
import ./arrow_keys { lamp_beside }
import ./backdrop { Backdrop }
import ./circuits { Badge, Cables, FuseBox }
import ./frame { Frame }
import ./homes { Home }
import ./huddle { spread_out }
import ./lamps { Lamplight, Streetlamp }
import ./raised_badges { RaisedBadges }
import ./switch_marks { place_mark }
import ./walkers { Body, Initial, walkers_in }

var is_upright = is_window_upright()

fn is_window_upright() -> Bool {
  (width, height) = Window.size()
  4 * height > 5 * width
}

task follow_window {
  loop {
    await Window.wait_for(["resize"])
    @is_upright = is_window_upright()
  }
}

live season = game.puzzle.season
live town = game.puzzle.town
live grid = game.evening.grid
live frame = Frame { day: @town.day, is_upright: @is_upright }
live crowd = spread_out(game.evening.children, @frame)
live latest_nightfall = game.puzzle.dusk().nightfall
live ticks_to_night = game.evening.nightfall - game.evening.clock

// If night is brought forward, the sky catches up in the twilight, without a jump.
live darkness = max(
  100 * game.evening.clock / @latest_nightfall,
  100 * (twilight_ticks - @ticks_to_night) / twilight_ticks,
)

// The lamps are one stop for the Tab key, which comes back to the one that last had the focus.
var last_focused: Size = 0
live current_lamp: Size = if @last_focused < @town.lamps.size { @last_focused } else { 0 }

pub fn follow_arrow(event: KeyEvent) {
  if event.alt or event.ctrl or event.meta { return }
  next = lamp_beside(@town.lamps, @current_lamp, event.key, @frame) else return
  event.prevent_default()
  Window.focus("lamp-{next}")
}

pub view Scene() {
  <div class="scene {@season.name}" class.still={game.phase != :playing}>
    <Backdrop town={@town} season={@season} frame={@frame} darkness={@darkness}/>
    <svg viewBox={@frame.view_box()} role="group" aria-label="The neighborhood">
      <defs>
        <radialGradient id="glow">
          <stop offset="0" stop-color="#ffe2a0" stop-opacity="0.9"/>
          <stop offset="0.4" stop-color="#ffc45c" stop-opacity="0.35"/>
          <stop offset="1" stop-color="#ffb347" stop-opacity="0"/>
        </radialGradient>
      </defs>
      for index, lamp in @grid.lamps key index {
        if lamp.is_lit {
          <Lamplight lamp={lamp} streets={@town.streets} frame={@frame}/>
        }
      }
      <Circuits/>
      for index, child in game.evening.children key index {
        <Home
          child={child}
          family={Family.all[index]}
          season={@season}
          is_cooling_fast={game.evening.is_cooling_fast(child)}
          restarts={game.restarts}
          frame={@frame}
        />
      }
      <Lamps/>
      <Walkers/>
    </svg>
  </div>
}

view Circuits() {
  for index, circuit in @town.circuits key index {
    (badge, fuse) = (Badge.all[index], @grid.fuses[index])
    <Cables circuit={circuit} badge={badge} is_blown={fuse.is_blown()} frame={@frame}/>
    <FuseBox
      circuit={circuit}
      badge={badge}
      fuse={fuse}
      lit={count_lit(@grid.lamps, index)}
      frame={@frame}
    />
  }
}

view Lamps() {
  live shows_hints = @season == :autumn
    and @town.day == :monday
    and game.phase is :planning | :playing
    and not game.is_watching
  live hinted = if @shows_hints { hints.lamp_to_tap(@town, game.evening) } else { none }

  for index, lamp in @grid.lamps key index {
    mark = if game.marks.has(index) {
      some(place_mark(@frame.point(lamp.spot), @crowd))
    } else {
      none
    }

    <Streetlamp
      lamp={lamp}
      is_hinted={@hinted == some(index)}
      mark={mark}
      has_power={not @grid.fuses[lamp.circuit].is_blown()}
      streets={@town.streets}
      frame={@frame}
      id="lamp-{index}"
      is_tab_stop={index == @current_lamp}
      on.focus={@last_focused = index}
      on.tap={game.tap(index)}
      on.touchstart={touch.land(event.handle, some(:lamp(index)))}
    />
  }
}

view Walkers() {
  live everyone = walkers_in(game.evening, @crowd)

  for index, walker in @everyone key index { <Body walker={walker}/> }

  // These come after the bodies, so that no child can hide one.
  <RaisedBadges lamps={@town.lamps} crowd={@crowd} frame={@frame}/>
  for index, walker in @everyone key index { <Initial walker={walker}/> }
}
