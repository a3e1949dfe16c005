test "the solution has every supper warm, and blows no fuse" (day: Day, number: u32) {
  set_time_limit(120s)
  puzzle = Puzzle(day, number)
  var evening = puzzle.town.dusk(), last_tap = -100
  for tap in puzzle.solution {
    // He makes fewer than two taps a second, which a person can match.
    expect tap.clock - last_tap > 25
    last_tap = tap.clock
    for _ in evening.clock..tap.clock { evening.tick() }
    expect evening.tap(tap.lamp) is :lit | :put_out
  }

  while not evening.is_over() { evening.tick() }
  expect evening.score() == day.children

  // A supper lasts for the day's share of his time and eight seconds more, in whole seconds.
  for index, child in puzzle.town.children {
    ticks_taken = child.supper_ticks - evening.children[index].supper_ticks
    spare_ticks = child.supper_ticks - ticks_taken * day.patience / 100
    expect 400 <= spare_ticks < 450 and child.supper_ticks % 50 == 0
  }
}

test "no supper is warm if no lamp is lit" {
  var evening = Puzzle(each(Day.monday, Day.sunday), 1).town.dusk()
  while not evening.is_over() { evening.tick() }
  expect evening.score() == 0
}
