// A plain player burns one lamp at a time, leaves half a second between lamps, and always leads the
// child whose supper is nearest to cold by the shortest way. Winter is meant to be too hard for
// them. They find their own way, so that a slip in the lamplighter's routes can't slow them too.
import ../rules/children { Child }
import ../rules/streets { Spot, Street, are_in_sight }
import ./puzzle { Puzzle }
import ./town { Town }
import ./week { Day, home_town }

const too_far = 1_000_000_000

// A pace counts for 100 and a lamp for 1, so of two ways that are as short, this prefers fewer
// lamps.
fn length_by(town: Town, lengths: [Int], from: Spot, lamp: Size, door: Spot) -> Int {
  goal = town.lamps[lamp].spot
  if goal == from or not are_in_sight(town.streets, from, goal) { return too_far }
  if Street.between(from, goal).has_in_middle(door) { return 100 * from.distance_to(door) }
  100 * from.distance_to(goal) + 1 + lengths[lamp]
}

fn first_lamp_home(town: Town, child: Child) -> Size {
  lamps: List<Size> = List.filled_by(town.lamps.size, index => index)
  var lengths: List<Int> = List.filled(lamps.size, too_far), is_done = false
  while not is_done {
    is_done = true
    for from in lamps {
      for lamp in lamps {
        length = length_by(town, lengths, town.lamps[from].spot, lamp, child.door)
        if length >= lengths[from] { continue }
        lengths[from] = length
        is_done = false
      }
    }
  }

  lamps.min_by(lamp => length_by(town, lengths, child.spot, lamp, child.door))
    else panic("there are no lamps")
}

// "Always" can be read in two ways, and both are tried.
pub type Habit = chooses_at_each_lamp | sees_each_child_home

pub fn saves_every_supper(puzzle: Puzzle, habit: Habit) -> Bool {
  town = puzzle.town
  var evening = puzzle.dusk(), led: Size = 0
  indexes: List<Size> = List.filled_by(town.residents.size, index => index)
  while evening.children.all(child => child.supper_ticks > 0) {
    still_out = indexes.filter(index => not evening.children[index].is_home())
    most_urgent = still_out.min_by(index => evening.children[index].supper_ticks) else return true
    if habit == :chooses_at_each_lamp or evening.clock == 0 or not still_out.has(led) {
      led = most_urgent
    }

    lamp = first_lamp_home(town, evening.children[led])
    stops = [town.lamps[lamp].spot, town.residents[led].door]
    _ = evening.tap(lamp)
    while not evening.is_over() and not stops.has(evening.children[led].spot) { evening.tick() }
    _ = evening.tap(lamp)
    for _ in 0..25 { evening.tick() }
  }

  false
}

// Whether the player wins by either habit.
fn can_win(day: Day, number: Int) -> Bool {
  puzzle = Puzzle(:winter, day, number)
  Habit.all.any(habit => saves_every_supper(puzzle, habit))
}

test "a plain player saves every supper on the winter week's Monday" {
  puzzle = Puzzle(:winter, :monday, home_town)
  expect Habit.all.all(habit => saves_every_supper(puzzle, habit))
}

test "from Thursday on, they lose a supper in the week's town, and in nine of ten new ones" {
  set_time_limit(120s)
  day = Day.all[each(3..7)]
  expect not can_win(day, home_town)
  numbers = List.filled_by(50, index => 10_000 + 1800 * index)
  expect numbers.count(number => can_win(day, number)) <= 5
}
