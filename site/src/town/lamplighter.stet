// The lamplighter plays each town before the player does, by the same rules and at a person's
// speed. Suppers are timed from his round, so every one of them can be had warm.
import ../rules/evening { Evening }
import ../rules/seasons { Season }
import ../rules/streets { are_in_sight }
import ../rules/ticks { seconds_in, ticks_per_second }
import ./routes { Move }
import ./town { Town, generate }
import ./week { Day, winter_patience }

const spare_seconds = 8
const shortest_winter_seconds = 20
const longest_round = 600 * ticks_per_second

// In winter he hurries, and tries more than one plan, since the quickest may not be the warmest.
table ticks_between_taps(season: Season) -> Size {
  :autumn => 30
  :winter => 27
}

table plans_to_try(season: Season) -> Size {
  :autumn => 1
  :winter => 6
}

pub data Tap { clock: Size, lamp: Size }

// A town whose suppers are timed, and the taps that bring everyone home to a warm one.
pub data Puzzle { town: Town, solution: List<Tap> }

pub fn Puzzle.new(day: Day, number: Int, season: Season = :autumn) -> Puzzle {
  claim result.town.day == day and result.town.number == number and result.town.season == season

  var town = generate(day, number).in_season(season)
  ample_ticks = longest_round * season.cooling_in_the_dark
  for index in 0..town.children.size { town.time_supper(index, ample_ticks) }
  (evening, solution) = warmest_round(town)
  if evening.score() != day.children { panic("the lamplighter couldn't bring everyone home") }

  for index, child in evening.children {
    ticks_lost = ample_ticks - child.supper_ticks
    town.time_supper(index, match season {
      :autumn => time_allowed(day, ticks_lost)
      :winter => winter_time_allowed(day, ticks_lost)
    })
  }

  Puzzle { town, solution }
}

// How long an autumn supper stays warm, if the lamplighter took this many ticks to bring its child
// home.
fn time_allowed(day: Day, ticks_taken: Size) -> Size {
  // It's the day's share of his time and eight seconds more, rounded up to a whole second.
  spec spare_ticks = result - ticks_taken * day.patience / 100
  claim 8 * ticks_per_second <= spare_ticks < 9 * ticks_per_second
  claim result % ticks_per_second == 0

  // So no supper goes cold before he has brought its child home.
  claim result > ticks_taken

  (seconds_in(ticks_taken * day.patience / 100) + spare_seconds) * ticks_per_second
}

// How long a winter supper stays warm, if it lost this many ticks before he brought its child home.
fn winter_time_allowed(day: Day, ticks_lost: Size) -> Size {
  // He has eight seconds left, and a fifth of the supper's time. None starts under twenty seconds.
  claim result - ticks_lost >= 8 * ticks_per_second and 5 * (result - ticks_lost) >= result
  claim result >= 20 * ticks_per_second and result % ticks_per_second == 0

  // From Thursday on, a second less would break one of those rules.
  spec less = result - ticks_per_second
  claim if Int(day) >= Int(Day.thursday) {
    less - ticks_lost < 8 * ticks_per_second
      or 5 * (less - ticks_lost) < less
      or less < 20 * ticks_per_second
  }

  share = seconds_in((ticks_lost * winter_patience(day)).ceil_div(100))
  max(max(share, seconds_in(ticks_lost) + spare_seconds), shortest_winter_seconds)
    * ticks_per_second
}

fn warmest_round(town: Town) -> (Evening, List<Tap>) {
  plans = routes.plans(town)
  rounds = plans[..min(plans.size, plans_to_try(town.season))].map(moves => walk_round(town, moves))
  rounds.max_by(((evening, _)) => evening.children.sum(child => child.supper_ticks))
    else panic("no plan was tried")
}

// Plays the moves, several at a time where they don't get in each other's way. Returns how the
// evening ended, and his taps.
fn walk_round(town: Town, take moves: List<Move>) -> (Evening, List<Tap>) {
  var evening = town.dusk(), burning = List<Move>(), taps = List<Tap>()
  while not evening.is_over() {
    choice = match town.season {
      :autumn => choose_lamp(evening, edit burning, edit moves)
      :winter => choose_winter_lamp(evening, edit burning, edit moves)
    }

    if choice is some(lamp) {
      _ = evening.tap(lamp)
      taps.push(Tap { clock: evening.clock, lamp })
    }

    for _ in 0..ticks_between_taps(town.season) { evening.tick() }
  }

  (evening, taps)
}

// In autumn, he puts out a lamp that has done its job before he lights another.
fn choose_lamp(evening: Evening, edit burning: List<Move>, edit waiting: List<Move>) -> Size? {
  if burning.find_where(move => is_finished(evening, move.lamp)) is some(index) {
    return burning.remove(index).lamp
  }

  move = waiting.remove(try first_ready(evening, burning, waiting))
  burning.push(move)
  move.lamp
}

// In winter, a lamp that has done its job stays lit as a shelter for the children under it. Where
// the fuse allows, he lights their next lamp first, so that they're never in the dark.
fn choose_winter_lamp(
  evening: Evening,
  edit burning: List<Move>,
  edit waiting: List<Move>,
) -> Size? {
  burning.retain(move => not is_finished(evening, move.lamp))
  lamps = evening.grid.lamps
  indexes: List<Size> = List.filled_by(lamps.size, index => index)

  // Those that shelter the fewest come first, and so are the first to be put out.
  shelters = indexes
    .filter(lamp => lamps[lamp].is_lit and not burning.any(move => move.lamp == lamp))
    .sorted_by(lamp => count_under(evening, lamp))
  for lamp in shelters {
    if burning.any(move => distracts(evening, lamp, move)) { return lamp }
  }

  for index, move in waiting {
    if not is_clear_to_go(evening, burning, waiting, index) { continue }
    in_the_way = shelters.filter(lamp => distracts(evening, lamp, move))
    if not evening.grid.has_room_for(move.lamp) {
      rivals = shelters.filter(lamp => lamps[lamp].circuit == lamps[move.lamp].circuit)
      rival = rivals.min_by(lamp => not in_the_way.has(lamp)) else continue
      return rival
    }

    // His next tap can put out one more, before anyone has walked far enough to be led astray.
    if in_the_way.size > 1 { return in_the_way[0] }
    burning.push(move)
    return waiting.remove(index).lamp
  }

  // With a moment to spare, he puts out an empty shelter, or lights the one that helps the most.
  if shelters.first() is some(lamp) and count_under(evening, lamp) == 0 { return lamp }
  indexes
    .filter(lamp => can_shelter(evening, lamp, burning))
    .max_by(lamp => count_under(evening, lamp))
}

fn count_under(evening: Evening, lamp: Size) -> Size {
  evening.children.count(child => child.spot == evening.grid.lamps[lamp].spot)
}

// Whether lighting this lamp would shelter someone, and move nobody.
fn can_shelter(evening: Evening, lamp: Size, burning: [Move]) -> Bool {
  not evening.grid.lamps[lamp].is_lit
    and count_under(evening, lamp) > 0
    and evening.grid.has_room_for(lamp)
    and is_finished(evening, lamp)
    and not burning.any(move => distracts(evening, lamp, move))
}

fn first_ready(evening: Evening, burning: [Move], waiting: [Move]) -> Size? {
  for index, move in waiting {
    is_clear = is_clear_to_go(evening, burning, waiting, index)
    if is_clear and evening.grid.has_room_for(move.lamp) { return index }
  }

  none
}

// A move can jump the queue if it has nothing to do with those that it passes.
fn is_clear_to_go(evening: Evening, burning: [Move], waiting: [Move], index: Size) -> Bool {
  move = waiting[index]
  keeps_clear(evening, move, burning) and keeps_clear(evening, move, waiting[..index])
}

// Whether everyone who can see this lamp has reached it.
fn is_finished(evening: Evening, lamp: Size) -> Bool {
  goal = evening.grid.lamps[lamp].spot
  evening.children.all(
    child => child.is_home()
      or child.spot == goal
      or not are_in_sight(evening.streets, child.spot, goal)
  )
}

fn keeps_clear(evening: Evening, move: Move, others: [Move]) -> Bool {
  not others.any(
    other => distracts(evening, move.lamp, other) or distracts(evening, other.lamp, move)
  )
}

// Whether a lamp can be seen from anywhere on a move's walks.
fn distracts(evening: Evening, lamp: Size, move: Move) -> Bool {
  spot = evening.grid.lamps[lamp].spot
  evening.streets.any(street => street.has(spot) and move.walks.any(walk => street.meets(walk)))
}
