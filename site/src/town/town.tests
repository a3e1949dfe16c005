test "every corner has a lamp, and can be reached from every other" (day: Day, number: u32) {
  town = generate(day, number)
  expect Set.of(town.lamps.map(lamp => lamp.spot)).size == day.columns * day.rows

  var reached: List<Spot> = [town.lamps[0].spot]
  for _ in town.streets {
    reached = town.lamps
      .map(lamp => lamp.spot)
      .filter(spot => reached.any(other => are_in_sight(town.streets, spot, other)))
  }

  expect reached.size == town.lamps.size
}

test "a street that looks straight is one street" (day: Day, number: u32) {
  streets = generate(day, number).streets
  for a in streets {
    expect (a.start.x == a.end.x) != (a.start.y == a.end.y)
    for b in streets {
      if a.end == b.start { expect a.start.x != b.end.x and a.start.y != b.end.y }
    }
  }
}

test "each child has a door of their own on a street, and starts out of sight of it" (
  day: Day,
  number: u32,
) {
  town = generate(day, number)
  expect Set.of(town.children.map(child => child.door)).size == day.children
  for child in town.children {
    expect town.streets.count(street => street.has(child.door)) == 1
    expect town.lamps.any(lamp => lamp.spot == child.spot)
    expect not are_in_sight(town.streets, child.spot, child.door)
  }
}

test "the wires join just the lamps that share a fuse" (day: Day, number: u32) {
  town = generate(day, number)
  for index, circuit in town.circuits {
    for lamp in town.lamps { expect circuit.reaches(lamp.spot) == (lamp.circuit == index) }
  }
}

test "a number always gives the same town, and the next gives another" {
  expect generate(:friday, 7) == generate(:friday, 7)
  expect generate(:friday, 7).streets != generate(:friday, 8).streets
}

test "whatever is tapped, children keep to the middle of the road, where the doors are" (
  day: Day,
  number: u16,
  taps: List<(u8, u8)>,
) {
  var town = generate(day, number)
  for index in 0..town.children.size { town.time_supper(index, 1_000_000) }
  var evening = town.dusk()
  for (lamp, ticks) in taps {
    _ = evening.tap(Int(lamp) % town.lamps.size)
    for _ in 0..ticks {
      evening.tick()
      expect evening.children.all(child => child.spot.x % 40 == 0 or child.spot.y % 40 == 0)
    }
  }
}
