// One evening's play, from the first tap until everyone is in or night has fallen.
import ./children { Child, look }
import ./power { Grid }
import ./streets { Street }
import ./ticks { ticks_per_second }

// After the last supper has gone cold, there's this long to bring in the stragglers.
const twilight_ticks = 10 * ticks_per_second

// `clock` and `nightfall` are in ticks.
pub data Evening {
  streets: List<Street>,
  grid: Grid,
  children: List<Child>,
  nightfall: Size,
  clock: Size = 0,
}

pub fn Evening.new(streets: [Street], take grid: Grid, children: [Child]) -> Evening {
  last_supper = children.map(child => child.supper_ticks).max() else 0
  Evening { streets, grid, children, nightfall: last_supper + twilight_ticks }
}

pub fn Evening.score(self) -> Size {
  claim result == @children.count(child => child.spot == child.door and child.supper_ticks > 0)

  @children.count(child => child.had_warm_supper())
}

pub fn Evening.is_everyone_home(self) -> Bool { @children.all(child => child.is_home()) }

pub fn Evening.is_over(self) -> Bool { @clock >= @nightfall or @is_everyone_home() }

pub type Activity = in_the_dark | walking | under_a_lamp | torn | home

pub fn Evening.activity_of(self, child: Child) -> Activity {
  if child.is_home() { return :home }
  match look(@streets, @grid.lamps, child.spot) {
    :darkness => :in_the_dark
    :tie => :torn
    :brightest(index) if @grid.lamps[index].spot == child.spot => :under_a_lamp
    :brightest(_) => :walking
  }
}

pub fn Evening.tick(edit self) {
  // Every child keeps the same rules, by the light that there is now.
  claim if old @is_over() {
    identical(self, old self)
  } else {
    @children == (old @children).map(child => child.after_tick(@streets, @grid.lamps, @clock))
  }

  // A warm supper is never taken back.
  claim @score() >= old @score()

  if @is_over() { return }
  @clock += 1
  @grid.tick()
  @children = @children.map(child => child.after_tick(@streets, @grid.lamps, @clock))
}
