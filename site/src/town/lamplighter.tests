test "the solution has every supper warm, and blows no fuse" (day: Day, number: u32) {
  set_time_limit(120s)
  puzzle = Puzzle(day, number)
  var evening = puzzle.town.dusk(), last_tap = -100
  for tap in puzzle.solution {
    // A person can tap twice a second.
    expect tap.clock - last_tap >= 25
    last_tap = tap.clock
    for _ in evening.clock..tap.clock { evening.tick() }
    expect evening.tap(tap.lamp) is :lit | :put_out
  }

  while not evening.is_over() { evening.tick() }
  expect evening.score() == day.children
}

test "no supper is warm if no lamp is lit" {
  var evening = Puzzle(each(Day.monday, Day.sunday), 1).town.dusk()
  while not evening.is_over() { evening.tick() }
  expect evening.score() == 0
}
