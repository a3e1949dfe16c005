import ../rules/ticks { seconds_in }
import ./week { patience }

// How the evening ends if his taps are made again, with the suppers as they've been timed.
fn replay(puzzle: Puzzle) -> Evening {
  var evening = puzzle.dusk(), last_tap = -100
  for tap in puzzle.solution {
    // He makes fewer than two taps a second, which a person can match.
    expect tap.clock - last_tap > 25
    last_tap = tap.clock
    for _ in evening.clock..tap.clock { evening.tick() }
    expect evening.tap(tap.lamp) is :lit | :put_out
  }

  while not evening.is_over() { evening.tick() }
  evening
}

test "the solution has every supper warm, and blows no fuse" (day: Day, number: Int) {
  set_time_limit(120s)
  puzzle = Puzzle(:autumn, day, number)
  evening = replay(puzzle)
  expect evening.score() == day.children

  // A supper lasts for the day's share of his time and eight seconds more, in whole seconds.
  for index, child in puzzle.dusk().children {
    ticks_taken = child.supper_ticks - evening.children[index].supper_ticks
    spare_ticks = child.supper_ticks - ticks_taken * patience(:autumn, day) / 100
    expect 400 <= spare_ticks < 450 and child.supper_ticks % 50 == 0
  }
}

test "in winter he has eight seconds and a fifth of each supper left, and blows no fuse" (
  day: Day,
  number: Int,
) {
  set_time_limit(120s)
  puzzle = Puzzle(:winter, day, number)
  evening = replay(puzzle)
  expect evening.season == :winter and evening.score() == day.children
  for index, child in puzzle.dusk().children {
    left = evening.children[index].supper_ticks
    expect left >= 400 and 5 * left >= child.supper_ticks and child.supper_ticks >= 1000
  }
}

test "a winter town is the autumn town, but for its suppers" {
  set_time_limit(120s)
  (day, number) = (Day.all[each(0..7)], each(1, 48_213))
  expect Puzzle(:winter, day, number).town == Puzzle(:autumn, day, number).town
}

test "no supper is warm if no lamp is lit" {
  var evening = Puzzle(:autumn, each(Day.monday, Day.sunday), 1).dusk()
  while not evening.is_over() { evening.tick() }
  expect evening.score() == 0
}

// For each day of the week, how many seconds its suppers keep in all.
fn supper_seconds(season: Season, number: Int) -> List<Int> {
  evenings = Day.all.map(day => Puzzle(season, day, number).dusk())
  evenings.map(evening => evening.children.sum(child => seconds_in(child.supper_ticks)))
}

// These are the towns that town.tests has fingerprints of. Best scores were earned against these
// times, and shared links promise them, so if this fails, mend the lamplighter.
test supper_seconds {
  :autumn, 1               => [65, 98, 215, 230, 269, 459, 345]
  :autumn, 2               => [89, 114, 156, 242, 212, 381, 260]
  :autumn, 10_000          => [84, 132, 189, 217, 223, 398, 484]
  :autumn, 48_213          => [69, 130, 150, 273, 257, 294, 547]
  :autumn, 70_001          => [99, 113, 236, 239, 347, 426, 338]
  :autumn, 99_999          => [76, 167, 140, 246, 249, 470, 473]
  :autumn, 0               => [78, 139, 159, 224, 278, 411, 519]
  :autumn, -7              => [69, 127, 197, 245, 299, 476, 439]
  :autumn, Int.max_value() => [74, 153, 172, 248, 365, 344, 526]
  :winter, 1               => [55, 85, 153, 194, 280, 577, 413]
  :winter, 48_213          => [51, 100, 131, 222, 280, 274, 779]
  :winter, 70_001          => [76, 103, 149, 190, 283, 382, 488]
  :winter, -7              => [51, 112, 166, 182, 261, 595, 617]
  :winter, Int.max_value() => [57, 123, 178, 224, 277, 433, 625]
}
