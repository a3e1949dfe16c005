// One evening's play, from the first tap until everyone is in or night has fallen.
import ./children { Child, look, outshines_all, sees_glowing_lamp }
import ./power { Grid, Outcome, is_one_tick_later }
import ./seasons { Season }
import ./streets { Street, are_abreast, is_mid_road, paces_per_block }
import ./ticks { ticks_per_second }

// After the last supper has gone cold, there's this long to bring in the stragglers.
pub const twilight_ticks = 10 * ticks_per_second

// Only taps and ticks can change an evening. `clock` and `nightfall` are in ticks. In winter,
// night is brought forward when the score is settled.
pub type Evening {
  pub readonly season: Season,
  pub readonly streets: List<Street>,
  pub readonly grid: Grid,
  pub readonly children: List<Child>,
  pub readonly nightfall: Size,
  pub readonly clock: Size = 0,
}
  claim every street in @streets { street.runs_between_corners() }
  claim every lamp in @grid.lamps { lamp.spot.is_corner() }
  // Children keep to the middle of the road, where the doors are.
  claim every child in @children {
    is_mid_road(@streets, child.spot) and child.door.is_mid_block()
  }
  // Any supper that can still be saved goes cold before night falls.
  claim every child in @children {
    child.is_home() or child.supper_ticks == 0 or @clock + child.supper_ticks < @nightfall
  }

pub fn Evening.new(
  streets: [Street],
  take grid: Grid,
  children: [Child],
  season: Season,
) -> Evening {
  proved require every street in streets { street.runs_between_corners() }
  proved require every lamp in grid.lamps { lamp.spot.is_corner() }
  proved require every child in children {
    is_mid_road(streets, child.spot) and child.door.is_mid_block()
  }

  claim result.streets == streets and result.grid == grid and result.children == children
  claim result.clock == 0 and result.season == season

  // Night falls ten seconds after the longest supper's time is up, if not before.
  spec longest_supper = result.nightfall - 10 * ticks_per_second
  claim every child in children { child.supper_ticks <= longest_supper }
  claim children.is_empty() or any child in children { child.supper_ticks == longest_supper }

  last_supper = children.map(child => child.supper_ticks).max() else 0
  Evening { season, streets, grid, children, nightfall: last_supper + twilight_ticks }
}

pub fn Evening.score(self) -> Size {
  claim result == @children.count(child => child.spot == child.door and child.supper_ticks > 0)

  @children.count(child => child.had_warm_supper())
}

// Whether there's no supper left to save.
pub fn Evening.is_settled(self) -> Bool {
  claim result == every child in @children { child.spot == child.door or child.supper_ticks == 0 }

  // No evening ends unsettled, so a score that's recorded once it's settled is never missed.
  claim if @is_over() { result }

  @children.all(child => child.is_home() or child.supper_ticks == 0)
}

pub fn Evening.is_everyone_home(self) -> Bool { @children.all(child => child.is_home()) }

pub fn Evening.is_over(self) -> Bool {
  claim result == (@clock >= @nightfall or every child in @children { child.spot == child.door })

  @clock >= @nightfall or @is_everyone_home()
}

pub type Activity = in_the_dark | walking | under_a_lamp | torn | home

// Whether the brightest lamp that this child can see is somewhere other than overhead.
spec fn Evening.has_lamp_to_walk_to(self, child: Child) -> Bool {
  any index, lamp in @grid.lamps {
    lamp.spot != child.spot and outshines_all(@streets, @grid.lamps, index, child.spot)
  }
}

pub fn Evening.activity_of(self, child: Child) -> Activity {
  // A child is shown walking just when there's a lamp for them to walk to.
  claim (result == :walking) == (@has_lamp_to_walk_to(child) and not child.is_home())
  claim (result == :home) == child.is_home()

  // They're shown torn just when they can see lamps shining, and none is the brightest.
  spec has_favorite = any index in 0..@grid.lamps.size {
    outshines_all(@streets, @grid.lamps, index, child.spot)
  }

  claim (result == :torn)
    == (sees_glowing_lamp(@streets, @grid.lamps, child.spot)
      and not has_favorite
      and not child.is_home())

  if child.is_home() { return :home }
  match look(@streets, @grid.lamps, child.spot) {
    :darkness => :in_the_dark
    :tie => :torn
    :brightest(index) if @grid.lamps[index].spot == child.spot => :under_a_lamp
    :brightest(_) => :walking
  }
}

// Whether this child's supper is losing three seconds each second.
pub fn Evening.is_cooling_fast(self, child: Child) -> Bool {
  spec is_in_the_dark =
    not child.is_home() and not sees_glowing_lamp(@streets, @grid.lamps, child.spot)
  claim result == (@season == :winter and child.supper_ticks > 0 and is_in_the_dark)

  @season == :winter and child.supper_ticks > 0 and @activity_of(child) == :in_the_dark
}

// Whether a child has stopped so near their door that they may look as if they're there.
pub fn Evening.is_nearly_home(self, child: Child) -> Bool {
  claim result
    == (1 <= child.spot.distance_to(child.door) <= 12 and not @has_lamp_to_walk_to(child))

  child.spot.distance_to(child.door) <= 12 and @activity_of(child) is not :walking | :home
}

spec fn toggled(grid: Grid, lamp: Size) -> (Grid, Outcome) {
  require lamp < grid.lamps.size and grid.lamps[lamp].circuit < grid.fuses.size

  var after = grid
  outcome = after.toggle(lamp)
  (after, outcome)
}

// A tap flips one switch, by the grid's rules. It takes no time, and moves nobody.
pub fn Evening.tap(edit self, lamp: Size) -> Outcome {
  require lamp < @grid.lamps.size and @grid.lamps[lamp].circuit < @grid.fuses.size
  claim (@grid, result) == toggled(old @grid, lamp)
  claim @streets == old @streets and @children == old @children
  claim @clock == old @clock and @nightfall == old @nightfall and @season == old @season

  @grid.toggle(lamp)
}

spec fn toggled_together(grid: Grid, marks: Set<Size>) -> Grid {
  require grid.lamps.all(lamp => lamp.circuit < grid.fuses.size)

  var after = grid
  after.toggle_together(marks)
  after
}

// The taps that were saved up in a pause all land at once. They take no time, and move nobody.
pub fn Evening.tap_together(edit self, marks: Set<Size>) {
  require @grid.lamps.all(lamp => lamp.circuit < @grid.fuses.size)
  claim @grid == toggled_together(old @grid, marks)
  claim @streets == old @streets and @children == old @children
  claim @clock == old @clock and @nightfall == old @nightfall and @season == old @season

  @grid.toggle_together(marks)
}

// What a player should know about their marks before they resume.
pub type Forecast =
  | will_blow(circuit: Size)
  | being_mended(circuit: Size)
  | will_switch(lamps: Size)

pub fn Evening.forecast(self, marks: Set<Size>) -> Forecast {
  require @grid.lamps.all(lamp => lamp.circuit < @grid.fuses.size)
  spec after = toggled_together(@grid, marks)

  // There's a warning exactly when a fuse would blow, and it names the first that would.
  claim (result is :will_blow(_))
    == any circuit in 0..@grid.fuses.size { blows_between(@grid, after, circuit) }

  claim if result is :will_blow(named) {
    blows_between(@grid, after, named)
      and every circuit in 0..named { not blows_between(@grid, after, circuit) }
  }

  // Failing that, it names the first blown fuse that has a marked lamp, if there is one.
  claim if result is :being_mended(named) {
    @grid.fuses[named].is_blown()
      and any index, lamp in @grid.lamps { marks.has(index) and lamp.circuit == named }
  }

  claim every index, lamp in @grid.lamps {
    if marks.has(index) and @grid.fuses[lamp.circuit].is_blown() {
      result is :will_blow(_) or (result is :being_mended(named) and named <= lamp.circuit)
    }
  }

  // A count is a promise: that many lamps switch, and they're the marked ones.
  claim if result is :will_switch(count) {
    count == range_list(0, @grid.lamps.size)
      .count(index => after.lamps[index].is_lit != @grid.lamps[index].is_lit)
  }

  claim if result is :will_switch(_) {
    every index, lamp in @grid.lamps {
      (after.lamps[index].is_lit != lamp.is_lit) == marks.has(index)
    }
  }

  var resumed = copy @grid
  resumed.toggle_together(marks)
  for circuit, fuse in @grid.fuses {
    if resumed.fuses[circuit].is_blown() and not fuse.is_blown() { return :will_blow(circuit) }
  }

  indexes = List.filled_by(@grid.lamps.size, index => index)
  for circuit, fuse in @grid.fuses {
    is_marked = indexes.any(index => marks.has(index) and @grid.lamps[index].circuit == circuit)
    if is_marked and fuse.is_blown() { return :being_mended(circuit) }
  }

  :will_switch(indexes.count(index => resumed.lamps[index].is_lit != @grid.lamps[index].is_lit))
}

spec fn blows_between(before: Grid, after: Grid, circuit: Size) -> Bool {
  after.fuses[circuit].is_blown() and not before.fuses[circuit].is_blown()
}

pub fn Evening.tick(edit self) {
  claim @streets == old @streets and @season == old @season
  claim old @is_over() or (@clock == old @clock + 1 and is_one_tick_later(old @grid, @grid))

  // Every child keeps the same rules, by the light that there is now.
  claim if old @is_over() {
    identical(self, old self)
  } else {
    @children
      == (old @children).map(child => child.after_tick(@streets, @grid.lamps, @clock, @season))
  }

  // A warm supper is never taken back.
  claim @score() >= old @score()

  // A settled score is final.
  claim if old @is_settled() { @is_settled() and @score() == old @score() }

  // In winter, night falls ten seconds after the score is settled. Nothing else moves it.
  claim if @season == :winter and @is_settled() and not old @is_settled() {
    @nightfall == @clock + 10 * ticks_per_second
  } else {
    @nightfall == old @nightfall
  }

  if @is_over() { return }
  was_settled = @is_settled()
  @clock += 1
  @grid.tick()
  @children = @children.map(child => child.after_tick(@streets, @grid.lamps, @clock, @season))
  if @season == :winter and @is_settled() and not was_settled {
    @nightfall = @clock + twilight_ticks
  }
}

// In any evening at all, nobody can walk past their door to one side of it.
pub proof fn nobody_misses_their_door(evening: Evening, child: Child, street: Street) {
  require evening.children.has(child) and evening.streets.has(street)
  claim if are_abreast(street, child.spot, child.door) { child.is_home() }

  // The child is on one of the grid's lines, and only the door's own line comes abreast of it.
  prove child.spot.x % paces_per_block == 0 or child.spot.y % paces_per_block == 0
}
