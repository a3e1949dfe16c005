// The lamplighter plays each town before the player does, by the same rules and at a person's
// speed. Suppers are timed from his round, so every one of them can be had warm.
import ../rules/evening { Evening }
import ../rules/streets { are_in_sight }
import ../rules/ticks { seconds_in, ticks_per_second }
import ./routes { Move }
import ./town { Town, generate }
import ./week { Day }

const ticks_between_taps = 30
const spare_seconds = 8
const longest_round = 600 * ticks_per_second

pub data Tap { clock: Size, lamp: Size }

// A town whose suppers are timed, and the taps that bring everyone home to a warm one.
pub data Puzzle { town: Town, solution: List<Tap> }

pub fn Puzzle.new(day: Day, number: Int) -> Puzzle {
  claim result.town.day == day and result.town.number == number

  var town = generate(day, number)
  for index in 0..town.children.size { town.time_supper(index, longest_round) }
  var evening = town.dusk()
  solution = walk_round(edit evening, routes.plan(town))
  if evening.score() != day.children { panic("the lamplighter couldn't bring everyone home") }

  for index, child in evening.children {
    town.time_supper(index, time_allowed(day, longest_round - child.supper_ticks))
  }

  Puzzle { town, solution }
}

// How long a supper stays warm, if the lamplighter took this many ticks to bring its child home.
fn time_allowed(day: Day, ticks_taken: Size) -> Size {
  // It's the day's share of his time and eight seconds more, rounded up to a whole second.
  spec spare_ticks = result - ticks_taken * day.patience / 100
  claim 8 * ticks_per_second <= spare_ticks < 9 * ticks_per_second
  claim result % ticks_per_second == 0

  // So no supper goes cold before he has brought its child home.
  claim result > ticks_taken

  (seconds_in(ticks_taken * day.patience / 100) + spare_seconds) * ticks_per_second
}

// Plays the moves, several at a time where they don't get in each other's way.
fn walk_round(edit evening: Evening, take moves: List<Move>) -> List<Tap> {
  var burning = List<Move>(), taps = List<Tap>()
  while not evening.is_over() {
    if choose_lamp(evening, edit burning, edit moves) is some(lamp) {
      _ = evening.tap(lamp)
      taps.push(Tap { clock: evening.clock, lamp })
    }

    for _ in 0..ticks_between_taps { evening.tick() }
  }

  taps
}

// He puts out a lamp that has done its job before he lights another.
fn choose_lamp(evening: Evening, edit burning: List<Move>, edit waiting: List<Move>) -> Size? {
  if burning.find_where(move => is_finished(evening, move)) is some(index) {
    return burning.remove(index).lamp
  }

  move = waiting.remove(try first_ready(evening, burning, waiting))
  burning.push(move)
  move.lamp
}

// A move can jump the queue if it has nothing to do with those that it passes.
fn first_ready(evening: Evening, burning: [Move], waiting: [Move]) -> Size? {
  for index, move in waiting {
    is_clear = keeps_clear(evening, move, burning) and keeps_clear(evening, move, waiting[..index])
    if is_clear and evening.grid.has_room_for(move.lamp) { return index }
  }

  none
}

fn is_finished(evening: Evening, move: Move) -> Bool {
  goal = evening.grid.lamps[move.lamp].spot
  evening.children.all(
    child => child.is_home()
      or child.spot == goal
      or not are_in_sight(evening.streets, child.spot, goal)
  )
}

fn keeps_clear(evening: Evening, move: Move, others: [Move]) -> Bool {
  not others.any(other => distracts(evening, move, other) or distracts(evening, other, move))
}

// Whether one move's lamp can be seen from anywhere on the walks of another.
fn distracts(evening: Evening, move: Move, other: Move) -> Bool {
  spot = evening.grid.lamps[move.lamp].spot
  evening.streets.any(street => street.has(spot) and other.walks.any(walk => street.meets(walk)))
}
