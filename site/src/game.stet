// The evening that's being played, and the clock that drives it.
import router
import ./progress
import ./rules/seasons { Season }
import ./rules/ticks { ticks_per_second }
import ./sound
import ./town/link { Link }

// The clock waits for the first tap, so that there's time to make a plan.
pub type Phase = planning | playing | paused | over

pub var puzzle = first_link().puzzle()
pub live link = Link { season: @puzzle.season, day: @puzzle.town.day, number: @puzzle.town.number }
pub var evening = @puzzle.dusk()
pub var phase = Phase.planning

// This changes whenever an evening begins, even if it's the same one again.
pub var restarts = 0

// While this is true, the lamplighter works the lamps and the player can only watch.
pub var is_watching = false

// The lamps that will switch when the pause ends.
pub var marks = Set<Size>()

tested claim @marks.is_empty() or (@phase == :paused and not @is_watching)

// The player's progress chooses the evening only if the address names none.
fn first_link() -> Link {
  if Link.read(name => router.query(name)) is some(named) { return named }
  (season, day) = progress.evening_to_play()
  Link.in_week(season, day)
}

pub fn visit(next: Link) {
  @puzzle = next.puzzle()
  restart()
  router.replace(next.query())
}

// Its number has five digits.
pub fn visit_new_town(season: Season) {
  visit(Link { season, day: @link.day, number: 10_000 + Random.below(90_000) })
}

pub fn restart() {
  @evening = @puzzle.dusk()
  @restarts += 1
  @phase = :planning
  @is_watching = false
  @marks.clear()
}

pub fn watch_lamplighter() {
  restart()
  @is_watching = true
  @phase = :playing
}

// In the player's own pause, a tap only marks a lamp. In the lamplighter's, it ends the pause.
pub fn tap(lamp: Size) {
  spec is_marking = old @phase == :paused and not old @is_watching

  // Whatever is marked, the evening stands still.
  claim if is_marking { @phase == :paused and identical(@evening, old @evening) }
  claim if is_marking {
    every other: Size {
      @marks.has(other) == ((old @marks).has(other) != (other == lamp))
    }
  }

  if @phase == :over { return }
  if @phase == :paused and not @is_watching {
    if @marks.has(lamp) { @marks.swap_remove(lamp) } else { @marks.add(lamp) }
    return
  }

  @phase = :playing
  if not @is_watching { flip_switch(lamp) }
}

fn flip_switch(lamp: Size) { sound.play_switch(lamp, @evening.tap(lamp)) }

pub fn pause() {
  if @phase == :playing { @phase = :paused }
}

pub fn toggle_pause() {
  if @phase == :paused { resume() } else { pause() }
}

fn resume() {
  @phase = :playing
  before = @evening.grid
  @evening.tap_together(@marks)
  sound.play_switches(@marks, before, @evening.grid)
  @marks.clear()
}

const ms_per_tick = 1000.0 / F64(ticks_per_second)

// A hidden tab gets no frames, and the suppers shouldn't go cold in that gap.
const longest_frame_ms = 250.0

task keep_time {
  run while @phase == :playing

  var last_frame = await Window.next_frame(), owed_ms = 0.0
  while not @evening.is_over() {
    now = await Window.next_frame()
    owed_ms += min(now - last_frame, longest_frame_ms)
    last_frame = now
    while owed_ms >= ms_per_tick {
      owed_ms -= ms_per_tick
      tick()
    }
  }

  @phase = :over
}

fn tick() {
  clock = @evening.clock
  if @is_watching and @puzzle.solution.first_where(it => it.clock == clock) is some(due) {
    flip_switch(due.lamp)
  }

  was_home = @evening.children.map(child => child.is_home())
  was_settled = @evening.is_settled()
  @evening.tick()
  if @evening.is_settled() and not was_settled { record_score() }
  for index, child in @evening.children {
    if child.is_home() and not was_home[index] { sound.play_homecoming(child.had_warm_supper()) }
  }
}

fn record_score() {
  if @link.is_in_week() and not @is_watching {
    progress.record(@link.season, @link.day, @evening.score())
  }
}
