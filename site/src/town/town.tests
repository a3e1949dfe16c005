import codec
import sha256

// An autumn evening on which no supper goes cold for hours.
pub fn unhurried_dusk(town: Town) -> Evening {
  town.dusk(:autumn, List.filled(town.residents.size, 1_000_000))
}

test "every corner has a lamp, and can be reached from every other" (day: Day, number: u32) {
  town = generate(day, number)
  expect Set.of(town.lamps.map(lamp => lamp.spot)).size == day.columns * day.rows

  var reached: List<Spot> = [town.lamps[0].spot]
  for _ in town.streets {
    reached = town.lamps
      .map(lamp => lamp.spot)
      .filter(spot => reached.any(other => are_in_sight(town.streets, spot, other)))
  }

  expect reached.size == town.lamps.size
}

test "a street that looks straight is one street" (day: Day, number: u32) {
  streets = generate(day, number).streets
  for a in streets {
    expect (a.start.x == a.end.x) != (a.start.y == a.end.y)
    for b in streets {
      if a.end == b.start { expect a.start.x != b.end.x and a.start.y != b.end.y }
    }
  }
}

test "each child has a door of their own on a street, and starts out of sight of it" (
  day: Day,
  number: u32,
) {
  town = generate(day, number)
  expect Set.of(town.residents.map(child => child.door)).size == day.children
  for child in town.residents {
    expect town.streets.count(street => street.has(child.door)) == 1
    expect town.lamps.any(lamp => lamp.spot == child.playground)
    expect not are_in_sight(town.streets, child.playground, child.door)
  }
}

test "the wires join just the lamps that share a fuse" (day: Day, number: u32) {
  town = generate(day, number)
  for index, circuit in town.circuits {
    for lamp in town.lamps { expect circuit.reaches(lamp.spot) == (lamp.circuit == index) }
  }
}

test "a number always gives the same town, and the next gives another" {
  expect generate(:friday, 7) == generate(:friday, 7)
  expect generate(:friday, 7).streets != generate(:friday, 8).streets
}

test "whatever is tapped, children keep to the middle of the road, where the doors are" (
  day: Day,
  number: u16,
  taps: List<(u8, u8)>,
) {
  town = generate(day, number)
  var evening = unhurried_dusk(town)
  for (lamp, ticks) in taps {
    _ = evening.tap(Int(lamp) % town.lamps.size)
    for _ in 0..ticks {
      evening.tick()
      expect evening.children.all(child => child.spot.x % 40 == 0 or child.spot.y % 40 == 0)
    }
  }
}

fn describe_spot(spot: Spot) -> Text { "{spot.x},{spot.y}" }

// All that makes a town what it is, apart from how long its suppers keep.
fn describe(town: Town) -> List<Text> {
  streets = town.streets.map(it => "{describe_spot(it.start)}-{describe_spot(it.end)}")
  fuses = town.circuits.map(it => "{it.limit} at {describe_spot(it.box)}")
  lamps = town.lamps.map(it => "{it.kind.name} on {it.circuit} at {describe_spot(it.spot)}")
  children = town.residents.map(
    it => "{it.gait.name} {describe_spot(it.playground)} to {describe_spot(it.door)}"
  )
  streets + fuses + lamps + children
}

fn fingerprint(day: Day, number: Int) -> Text {
  codec.hex(sha256.sha256(describe(generate(day, number)).join("\n"))[..4])
}

fn fingerprint_week(number: Int) -> Text { Day.all.map(day => fingerprint(day, number)).join(" ") }

// These towns were recorded from the first version of the game. If this fails, links that people
// have shared would open other towns, so mend the generator and leave these as they are.
test fingerprint_week {
  1               => "f6c91d99 ec1b6ba1 a0e1928d 004a550b 10c2ea47 69d80e0e 414453f4"
  2               => "d118ce3a 461e0928 7b944922 2786168b 564a1c91 8eb5b757 e609a431"
  10_000          => "dd9fd62f 1ba3df1e ade05422 da7285cd 49beb39b e72ed66b 472e7a05"
  48_213          => "86e1fc50 bc8a9467 d7b16d66 daee694c 0cd63042 639642c9 087f85e8"
  70_001          => "c02985f4 c3377620 76156192 92ed9ebf f1c28281 823d0ce9 3bf49b87"
  99_999          => "12c58e48 5df9c230 da6deb22 35098273 ef087c3e 33ca0b58 6938c650"
  0               => "f01ff0a4 90da15a4 7692ee57 14383cbf d4998d37 1b30a5f7 c0d8b86e"
  -7              => "83743453 8d17afd3 d9731e0b 8f610e08 5d223246 f5183285 ee739377"
  Int.max_value() => "e7b35729 9fdeab11 fdd336c6 482daac4 91391852 c233f2b7 b5afd019"
}
