// Lamps 0 to 2 share a fuse marked 2. Lamps 3 and 4 share one marked 1, and lamp 4 is grand.
fn two_circuits() -> Grid {
  lamps = List.filled_by(5, i => Lamp {
    spot: Spot { x: i * 40, y: 0 },
    circuit: i / 3,
    kind: if i == 4 { :grand } else { :plain },
  })

  Grid(lamps, [2, 1])
}

fn Grid.run(edit self, ticks: Int) {
  for _ in 0..ticks { @tick() }
}

test "a lamp gains a level each half second, and a grand one goes on for longer" {
  var grid = two_circuits(), levels = List<(Int, Int)>()
  expect grid.toggle(0) == :lit
  expect grid.toggle(4) == :lit
  grid.run(24)
  for _ in 0..7 {
    levels.push((grid.lamps[0].brightness(), grid.lamps[4].brightness()))
    grid.run(25)
  }

  expect levels == [(0, 0), (1, 1), (2, 2), (3, 3), (3, 4), (3, 5), (3, 5)]
}

test "one lamp too many darkens its own circuit, and no other" {
  var grid = two_circuits()
  for index in [0, 1, 3] { expect grid.toggle(index) == :lit }
  expect grid.toggle(2) == :blew_fuse
  expect grid.lamps.map(lamp => lamp.is_lit) == [false, false, false, true, false]
  expect grid.fuses.map(fuse => fuse.is_blown()) == [true, false]
}

test "putting a lamp out makes room for another at once" {
  var grid = two_circuits()
  expect grid.toggle(3) == :lit
  expect grid.toggle(3) == :put_out
  expect grid.toggle(4) == :lit
}

test "a fuse takes five seconds to mend, however often its lamps are tapped" {
  var grid = two_circuits()
  expect grid.toggle(3) == :lit
  expect grid.toggle(4) == :blew_fuse
  grid.run(249)
  expect grid.toggle(3) == :no_power
  grid.run(1)
  expect grid.toggle(3) == :lit
}

test "two fuses that are blown at once are each mended in their own five seconds" {
  var grid = two_circuits(), blown = List<List<Bool>>()
  for index in [3, 4] { _ = grid.toggle(index) }
  grid.run(100)
  for index in [0, 1, 2] { _ = grid.toggle(index) }
  for ticks in [149, 1, 99, 1] {
    grid.run(ticks)
    blown.push(grid.fuses.map(fuse => fuse.is_blown()))
  }

  expect blown == [[true, true], [true, false], [true, false], [false, false]]
}

test "a grand lamp is as bright as ever once its fuse is mended" {
  var grid = two_circuits()
  expect grid.toggle(4) == :lit
  expect grid.toggle(3) == :blew_fuse
  grid.run(250)
  expect grid.toggle(4) == :lit
  grid.run(125)
  expect grid.lamps[4].brightness() == 5
}

fn Grid.lit(self) -> List<Bool> { @lamps.map(lamp => lamp.is_lit) }

test "swapping one lamp for another on a full circuit blows nothing, whichever is marked first" {
  (from, to) = each((3, 4), (4, 3))
  var grid = two_circuits()
  expect grid.toggle(from) == :lit
  grid.run(100)
  grid.toggle_together(Set.of(each([from, to], [to, from])))
  expect grid.lamps[to].is_lit and grid.lamps[to].warmth == 0 and not grid.lamps[from].is_lit
  expect not grid.fuses[1].is_blown()
}

test "too many marks darken their own circuit, while the other's lamps switch or stay warm" {
  var grid = two_circuits()
  for index in [0, 1] { expect grid.toggle(index) == :lit }
  grid.run(100)
  grid.toggle_together(Set.of([2, 3, 4, 1]))
  expect grid.lit() == [true, false, true, false, false]
  expect grid.lamps.map(lamp => lamp.brightness()) == [3, 0, 0, 0, 0]
  expect grid.fuses.map(fuse => fuse.ticks_to_repair) == [0, 250]
}

test "marks on a blown circuit light nothing, and don't put off its mending" {
  var grid = two_circuits()
  for index in [3, 4] { _ = grid.toggle(index) }
  grid.run(100)
  grid.toggle_together(Set.of([0, 3, 4]))
  expect grid.lit() == [true, false, false, false, false] and grid.fuses[1].ticks_to_repair == 150
}

test "marks do just what quick hands could, by putting lamps out before lighting any" (
  pauses: List<(List<u8>, u8)>,
) {
  var grid = two_circuits(), by_hand = two_circuits()
  for (taps, ticks) in pauses {
    marks: Set<Size> = Set.of(taps.map(tap => Int(tap % 5)))
    lit_before = by_hand.lit()
    grid.toggle_together(marks)
    for was_lit in [true, false] {
      for index in marks {
        if lit_before[index] == was_lit { _ = by_hand.toggle(index) }
      }
    }

    expect grid == by_hand
    grid.run(ticks)
    by_hand.run(ticks)
  }
}
