// The lamplighter plays each town before the player does. Suppers are timed from his round, so
// every one of them can be had warm.
import ../rules/evening { Evening }
import ../rules/seasons { Season }
import ../rules/ticks { ticks_per_second }
import ./lamplighter { Tap, warmest_round }
import ./supper_times { time_allowed }
import ./town { Town, generate }
import ./week { Day }

const longest_round = 600 * ticks_per_second

// A town in one season, how long each child's supper keeps, and the taps that save them all.
pub type Puzzle {
  pub readonly season: Season,
  pub readonly town: Town,
  pub readonly supper_ticks: List<Size>,
  pub readonly solution: List<Tap>,
}
  claim @supper_ticks.size == @town.residents.size

pub fn Puzzle.new(season: Season, day: Day, number: Int) -> Puzzle {
  claim result.season == season and result.town.day == day and result.town.number == number

  // His own suppers can't go cold, so what each one loses can be measured.
  town = generate(day, number)
  ample_ticks = longest_round * season.cooling_in_the_dark
  (evening, solution) =
    warmest_round(town, town.dusk(season, List.filled(day.children, ample_ticks)))
  if evening.score() != day.children { panic("the lamplighter couldn't bring everyone home") }

  supper_ticks = List.filled_by(
    day.children,
    index => time_allowed(season, day, ample_ticks - evening.children[index].supper_ticks),
  )

  Puzzle { season, town, supper_ticks, solution }
}

pub fn Puzzle.dusk(self) -> Evening {
  claim identical(result, @town.dusk(@season, @supper_ticks))

  @town.dusk(@season, @supper_ticks)
}
