import ../rules/children { Gait }
import ./town { generate, unhurried_dusk }

test "scooters and toddlers come on Thursday, and stay for the rest of the week" (number: u32) {
  gaits = Day.all.map(day => generate(day, number).residents.map(child => child.gait))
  expect gaits.map(all => all.size) == [2, 3, 4, 5, 6, 7, 8]
  expect gaits.map(all => all.count(gait => gait == Gait.scooting)) == [0, 0, 0, 1, 1, 2, 2]
  expect gaits.map(all => all.count(gait => gait == Gait.toddling)) == [0, 0, 0, 1, 1, 1, 1]
}

test "each evening has the grand lamps and the fuses that its briefing promises" (number: u32) {
  grids = Day.all.map(day => unhurried_dusk(generate(day, number)).grid)
  expect grids.map(grid => grid.lamps.count(lamp => lamp.kind == :grand)) == [0, 0, 0, 0, 4, 4, 5]
  expect grids.map(grid => grid.fuses.map(fuse => "{fuse.limit}").join("+"))
    == ["3", "2+2", "1+2", "1+2+1", "2+1+2", "1+2+1+1", "1+1+1"]
}
