// The lamplighter plays each town before the player does. Suppers are timed from his round, so
// every one of them can be had warm.
import ../rules/seasons { Season }
import ../rules/ticks { ticks_per_second }
import ./lamplighter { Tap, warmest_round }
import ./supper_times { time_allowed }
import ./town { Town, generate }
import ./week { Day }

const longest_round = 600 * ticks_per_second

// A town whose suppers are timed, and the taps that bring everyone home to a warm one.
pub data Puzzle { town: Town, solution: List<Tap> }

pub fn Puzzle.new(day: Day, number: Int, season: Season = :autumn) -> Puzzle {
  claim result.town.day == day and result.town.number == number and result.town.season == season

  var town = generate(day, number).in_season(season)
  ample_ticks = longest_round * season.cooling_in_the_dark
  for index in 0..town.children.size { town.time_supper(index, ample_ticks) }
  (evening, solution) = warmest_round(town)
  if evening.score() != day.children { panic("the lamplighter couldn't bring everyone home") }

  for index, child in evening.children {
    town.time_supper(index, time_allowed(season, day, ample_ticks - child.supper_ticks))
  }

  Puzzle { town, solution }
}
