test "the solution has every supper warm, and blows no fuse" (day: Day, number: Int) {
  set_time_limit(120s)
  puzzle = Puzzle(day, number)
  var evening = puzzle.town.dusk(), last_tap = -100
  for tap in puzzle.solution {
    // He makes fewer than two taps a second, which a person can match.
    expect tap.clock - last_tap > 25
    last_tap = tap.clock
    for _ in evening.clock..tap.clock { evening.tick() }
    expect evening.tap(tap.lamp) is :lit | :put_out
  }

  while not evening.is_over() { evening.tick() }
  expect evening.score() == day.children

  // A supper lasts for the day's share of his time and eight seconds more, in whole seconds.
  for index, child in puzzle.town.children {
    ticks_taken = child.supper_ticks - evening.children[index].supper_ticks
    spare_ticks = child.supper_ticks - ticks_taken * day.patience / 100
    expect 400 <= spare_ticks < 450 and child.supper_ticks % 50 == 0
  }
}

test "no supper is warm if no lamp is lit" {
  var evening = Puzzle(each(Day.monday, Day.sunday), 1).town.dusk()
  while not evening.is_over() { evening.tick() }
  expect evening.score() == 0
}

// For each day of the week, how many seconds its suppers keep in all.
fn supper_seconds(number: Int) -> List<Int> {
  Day.all.map(day => Puzzle(day, number).town.children.sum(child => seconds_in(child.supper_ticks)))
}

// These are the towns that town.tests has fingerprints of. Best scores were earned against these
// times, and shared links promise them, so if this fails, mend the lamplighter.
test supper_seconds {
  1               => [65, 98, 215, 230, 269, 459, 345]
  2               => [89, 114, 156, 242, 212, 381, 260]
  10_000          => [84, 132, 189, 217, 223, 398, 484]
  48_213          => [69, 130, 150, 273, 257, 294, 547]
  70_001          => [99, 113, 236, 239, 347, 426, 338]
  99_999          => [76, 167, 140, 246, 249, 470, 473]
  0               => [78, 139, 159, 224, 278, 411, 519]
  -7              => [69, 127, 197, 245, 299, 476, 439]
  Int.max_value() => [74, 153, 172, 248, 365, 344, 526]
}
