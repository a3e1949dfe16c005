// The whole picture, from back to front.
import ../game
import ../rules/evening { twilight_ticks }
import ../rules/power { count_lit }
import ../touch
import ../town/families { Family }
import ../town/hints
import ./arrow_keys { lamp_beside }
import ./backdrop { Backdrop }
import ./circuits { Badge, Cables, FuseBox }
import ./frame { Frame }
import ./homes { Home }
import ./huddle { has_headroom, is_ground_covered, place_badge, place_mark, spread_out }
import ./lamps { Lamplight, RaisedBadge, Streetlamp }
import ./walkers { Initial, Walker }

var is_upright = is_window_upright()

fn is_window_upright() -> Bool {
  (width, height) = Window.size()
  4 * height > 5 * width
}

task follow_window {
  loop {
    await Window.wait_for(["resize"])
    @is_upright = is_window_upright()
  }
}

live season = game.puzzle.season
live town = game.puzzle.town
live grid = game.evening.grid
live frame = Frame { day: @town.day, is_upright: @is_upright }
live places = spread_out(game.evening.children, @frame)
live latest_nightfall = game.puzzle.dusk().nightfall
live ticks_to_night = game.evening.nightfall - game.evening.clock

// If night is brought forward, the sky catches up in the twilight, without a jump.
live darkness = max(
  100 * game.evening.clock / @latest_nightfall,
  100 * (twilight_ticks - @ticks_to_night) / twilight_ticks,
)

// The lamps are one stop for the Tab key, which comes back to the one that last had the focus.
var last_focused: Size = 0
live current_lamp: Size = if @last_focused < @town.lamps.size { @last_focused } else { 0 }

pub fn follow_arrow(event: KeyEvent) {
  if event.alt or event.ctrl or event.meta { return }
  next = lamp_beside(@town.lamps, @current_lamp, event.key, @frame) else return
  event.prevent_default()
  Window.focus("lamp-{next}")
}

pub view Scene() {
  <div class="scene {@season.name}" class.still={game.phase != :playing}>
    <Backdrop town={@town} season={@season} frame={@frame} darkness={@darkness}/>
    <svg viewBox={@frame.view_box()} role="group" aria-label="The neighborhood">
      <defs>
        <radialGradient id="glow">
          <stop offset="0" stop-color="#ffe2a0" stop-opacity="0.9"/>
          <stop offset="0.4" stop-color="#ffc45c" stop-opacity="0.35"/>
          <stop offset="1" stop-color="#ffb347" stop-opacity="0"/>
        </radialGradient>
      </defs>
      for index, lamp in @grid.lamps key index {
        if lamp.is_lit {
          <Lamplight lamp={lamp} streets={@town.streets} frame={@frame}/>
        }
      }
      <Circuits/>
      for index, child in game.evening.children key index {
        <Home
          child={child}
          family={Family.all[index]}
          season={@season}
          is_cooling_fast={game.evening.is_cooling_fast(child)}
          restarts={game.restarts}
          frame={@frame}
        />
      }
      <Lamps/>
      <Walkers/>
    </svg>
  </div>
}

view Circuits() {
  for index, circuit in @town.circuits key index {
    (badge, fuse) = (Badge.all[index], @grid.fuses[index])
    <Cables circuit={circuit} badge={badge} is_blown={fuse.is_blown()} frame={@frame}/>
    <FuseBox
      circuit={circuit}
      badge={badge}
      fuse={fuse}
      lit={count_lit(@grid.lamps, index)}
      frame={@frame}
    />
  }
}

view Lamps() {
  live shows_hints = @season == :autumn
    and @town.day == :monday
    and game.phase is :planning | :playing
    and not game.is_watching
  live hinted = if @shows_hints { hints.lamp_to_tap(@town, game.evening) } else { none }

  for index, lamp in @grid.lamps key index {
    mark = if game.marks.has(index) {
      some(place_mark(@frame.point(lamp.spot), game.evening.children, @places, @frame))
    } else {
      none
    }

    <Streetlamp
      lamp={lamp}
      is_hinted={@hinted == some(index)}
      mark={mark}
      has_power={not @grid.fuses[lamp.circuit].is_blown()}
      streets={@town.streets}
      frame={@frame}
      id="lamp-{index}"
      is_tab_stop={index == @current_lamp}
      on.focus={@last_focused = index}
      on.tap={game.tap(index)}
      on.touchstart={touch.land(event.handle, some(:lamp(index)))}
    />
  }
}

view Walkers() {
  for index, child in game.evening.children key index {
    <Walker
      child={child}
      family={Family.all[index]}
      activity={game.evening.activity_of(child)}
      is_shivering={game.evening.is_cooling_fast(child)}
      place={@places[index]}
      has_headroom={has_headroom(index, game.evening.children, @places, @frame)}
      frame={@frame}
    />
  }

  // These come after the children, so that no child can hide one.
  for index, lamp in @town.lamps key index {
    base = @frame.point(lamp.spot)
    if is_ground_covered(base, game.evening.children, @places, @frame) {
      <RaisedBadge lamp={lamp} at={place_badge(base, game.evening.children, @places, @frame)}/>
    }
  }

  for index, child in game.evening.children key index {
    <Initial
      child={child}
      family={Family.all[index]}
      activity={game.evening.activity_of(child)}
      is_shivering={game.evening.is_cooling_fast(child)}
      place={@places[index]}
      frame={@frame}
    />
  }
}
