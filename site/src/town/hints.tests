import ./town { generate }

test "the hints get everyone home from any muddle, and blow no fuse" (
  number: u16,
  muddle: List<(u8, u8)>,
) {
  var town = generate(:monday, number)
  for index in 0..town.children.size { town.time_supper(index, 1_000_000) }
  var evening = town.dusk()
  for (lamp, ticks) in muddle {
    _ = evening.tap(lamp % 9)
    for _ in 0..ticks { evening.tick() }
  }

  for _ in 0..200 {
    if lamp_to_tap(town, evening) is some(lamp) { expect evening.tap(lamp) is :lit | :put_out }

    for _ in 0..25 { evening.tick() }
  }

  expect evening.is_everyone_home()
}
