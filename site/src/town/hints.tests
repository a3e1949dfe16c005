import ../rules/children { Child }
import ../rules/streets { Spot }
import ./town { generate, unhurried_dusk }

test "the hints get everyone home from any muddle, and blow no fuse" (
  number: u16,
  muddle: List<(u8, u8)>,
) {
  town = generate(:monday, number)
  var evening = unhurried_dusk(town)
  for (lamp, ticks) in muddle {
    _ = evening.tap(lamp % 9)
    for _ in 0..ticks { evening.tick() }
  }

  for _ in 0..200 {
    if lamp_to_tap(town, evening) is some(lamp) { expect evening.tap(lamp) is :lit | :put_out }

    for _ in 0..25 { evening.tick() }
  }

  expect evening.is_everyone_home()
}

test "the hints see first to the supper that's nearest to going cold, and last to one that has" {
  // Ada's way home starts at lamp 1, which is B1, and Ben's at lamp 5, which is C2.
  (ada_ticks, ben_ticks, lamp) = each((100, 200, 1), (200, 100, 5), (0, 200, 5), (200, 0, 1))
  town = generate(:monday, 1)
  expect lamp_to_tap(town, town.dusk(:autumn, [ada_ticks, ben_ticks])) == some(lamp)
}

test "a child who has stopped just short of his door is led on to it, and not back" {
  // Ben comes by C2, which is lamp 5, and lives halfway from there to B2, which is lamp 4.
  town = generate(:monday, 1)
  var evening = town.dusk(:autumn, [0, 1000])
  for (lamp, ticks) in [(5, 150), (4, 60)] {
    _ = evening.tap(lamp)
    for _ in 0..ticks { evening.tick() }
    _ = evening.tap(lamp)
  }

  ben = evening.children[1]
  expect ben.spot.distance_to(ben.door) == 2
  expect lamp_to_tap(town, evening) == some(4)
}

// Whether this lamp alone would bring the child in, by the paces that they'd really take.
fn brings_home(town: Town, child: Child, lamp: Size) -> Bool {
  goal = town.lamps[lamp].spot
  var spot = child.spot
  while spot != goal and spot != child.door and are_in_sight(town.streets, spot, goal) {
    spot = spot.step_toward(goal)
  }

  spot == child.door
}

fn every_pace(town: Town) -> List<Spot> {
  var spots = List<Spot>()
  for street in town.streets {
    for x in street.start.x..=street.end.x {
      for y in street.start.y..=street.end.y { spots.push(Spot { x, y }) }
    }
  }

  spots
}

test "wherever a child stops, if one lamp would bring them in, so does the hinted one" (
  number: u16,
) {
  town = generate(:monday, number)
  dusk = unhurried_dusk(town)
  for spot in every_pace(town) {
    child = Child { ..dusk.children[0], spot, supper_ticks: 1 }
    if child.is_home() { continue }
    evening = Evening(town.streets, dusk.grid, [child], :autumn)
    hinted = lamp_to_tap(town, evening) else panic("there's no hint")
    for lamp in 0..town.lamps.size {
      if brings_home(town, child, lamp) { expect brings_home(town, child, hinted) }
    }
  }
}
