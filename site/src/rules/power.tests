// Lamps 0 to 2 share a fuse marked 2. Lamps 3 and 4 share one marked 1, and lamp 4 is grand.
fn two_circuits() -> Grid {
  lamps = List.filled_by(5, i => Lamp {
    spot: Spot { x: i * 40, y: 0 },
    circuit: i / 3,
    kind: if i == 4 { :grand } else { :plain },
  })

  Grid(lamps, [2, 1])
}

fn Grid.run(edit self, ticks: Int) {
  for _ in 0..ticks { @tick() }
}

test "a lamp gains a level each half second, and a grand one goes on for longer" {
  var grid = two_circuits(), levels = List<(Int, Int)>()
  expect grid.toggle(0) == :lit
  expect grid.toggle(4) == :lit
  grid.run(24)
  for _ in 0..7 {
    levels.push((grid.lamps[0].brightness(), grid.lamps[4].brightness()))
    grid.run(25)
  }

  expect levels == [(0, 0), (1, 1), (2, 2), (3, 3), (3, 4), (3, 5), (3, 5)]
}

test "one lamp too many darkens its own circuit, and no other" {
  var grid = two_circuits()
  for index in [0, 1, 3] { expect grid.toggle(index) == :lit }
  expect grid.toggle(2) == :blew_fuse
  expect grid.lamps.map(lamp => lamp.is_lit) == [false, false, false, true, false]
  expect grid.fuses.map(fuse => fuse.is_blown()) == [true, false]
}

test "putting a lamp out makes room for another at once" {
  var grid = two_circuits()
  expect grid.toggle(3) == :lit
  expect grid.toggle(3) == :put_out
  expect grid.toggle(4) == :lit
}

test "a fuse takes five seconds to mend, however often its lamps are tapped" {
  var grid = two_circuits()
  expect grid.toggle(3) == :lit
  expect grid.toggle(4) == :blew_fuse
  grid.run(249)
  expect grid.toggle(3) == :no_power
  grid.run(1)
  expect grid.toggle(3) == :lit
}

test "two fuses that are blown at once are each mended in their own five seconds" {
  var grid = two_circuits(), blown = List<List<Bool>>()
  for index in [3, 4] { _ = grid.toggle(index) }
  grid.run(100)
  for index in [0, 1, 2] { _ = grid.toggle(index) }
  for ticks in [149, 1, 99, 1] {
    grid.run(ticks)
    blown.push(grid.fuses.map(fuse => fuse.is_blown()))
  }

  expect blown == [[true, true], [true, false], [true, false], [false, false]]
}

test "a grand lamp is as bright as ever once its fuse is mended" {
  var grid = two_circuits()
  expect grid.toggle(4) == :lit
  expect grid.toggle(3) == :blew_fuse
  grid.run(250)
  expect grid.toggle(4) == :lit
  grid.run(125)
  expect grid.lamps[4].brightness() == 5
}
