// The evening that's being played, and the clock that drives it.
import ./rules/ticks { ticks_per_second }
import ./town/lamplighter { Puzzle }

// The clock waits for the first tap, so that there's time to make a plan.
pub type Phase = planning | playing | paused | over

pub var puzzle = Puzzle(:monday, 1)
pub var evening = @puzzle.town.dusk()
pub var phase = Phase.planning

pub fn restart() {
  @evening = @puzzle.town.dusk()
  @phase = :planning
}

// A tap also ends a pause, so nobody can work the lamps while time stands still.
pub fn tap(lamp: Size) {
  if @phase == :over { return }
  @phase = :playing
  _ = @evening.grid.toggle(lamp)
}

pub fn pause() {
  if @phase == :playing { @phase = :paused }
}

pub fn toggle_pause() {
  if @phase == :paused { @phase = :playing } else { pause() }
}

const ms_per_tick = 1000.0 / F64(ticks_per_second)

// A hidden tab gets no frames, and the suppers shouldn't go cold in that gap.
const longest_frame_ms = 250.0

task keep_time {
  run while @phase == :playing

  var last_frame = await Window.next_frame(), owed_ms = 0.0
  while not @evening.is_over() {
    now = await Window.next_frame()
    owed_ms += min(now - last_frame, longest_frame_ms)
    last_frame = now
    while owed_ms >= ms_per_tick {
      owed_ms -= ms_per_tick
      @evening.tick()
    }
  }

  @phase = :over
}
