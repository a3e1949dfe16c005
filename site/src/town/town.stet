// Generates a neighborhood: its streets, its wiring, and who lives where.
import random { Rng }
import ../rules/children { Child, Gait }
import ../rules/evening { Evening }
import ../rules/power { Grid, Lamp, is_same_lamp }
import ../rules/seasons { Season }
import ../rules/streets { Spot, Street, are_in_sight, paces_per_block }
import ./layout
import ./week { Day }

// Each circuit's fuse box stands by one of its lamps.
pub data Circuit { limit: Size, box: Spot, wires: List<Street> = [] }

fn Circuit.reaches(self, corner: Spot) -> Bool {
  @box == corner or @wires.any(wire => wire.has(corner))
}

// A child who lives in the town, and the corner where they're playing when dusk falls.
pub data Resident { playground: Spot, door: Spot, gait: Gait }

// A town is the same in both seasons. There's a lamp at every corner, and `number` is the seed that
// it all came from.
pub type Town {
  pub readonly day: Day,
  pub readonly number: Int,
  pub readonly streets: List<Street>,
  pub readonly circuits: List<Circuit>,
  pub readonly lamps: List<Lamp>,
  pub readonly residents: List<Resident>,
}
  // A perfect score is the day's number of children, so a town can't have fewer.
  claim @residents.size == @day.children
  // The rules rely on this layout to keep a child from missing their door.
  claim every street in @streets { street.runs_between_corners() }
  claim every lamp in @lamps { lamp.spot.is_corner() and lamp.circuit < @circuits.size }
  claim every child in @residents { child.playground.is_corner() and child.door.is_mid_block() }
  claim every child in @residents {
    any street in @streets { street.has_in_middle(child.door) }
  }

// The start of an evening here, on which each resident's supper keeps for this many ticks.
pub fn Town.dusk(self, season: Season, supper_ticks: [Size]) -> Evening {
  require supper_ticks.size == @residents.size

  // The evening that's played is in the town that's drawn.
  claim result.streets == @streets and result.season == season and result.clock == 0
  claim result.children.size == @residents.size
  claim every index, child in result.children {
    Resident { playground: child.spot, door: child.door, gait: child.gait } == @residents[index]
      and child.supper_ticks == supper_ticks[index]
  }

  claim result.grid.lamps.size == @lamps.size and result.grid.fuses.size == @circuits.size
  claim every index, lamp in result.grid.lamps {
    is_same_lamp(lamp, @lamps[index]) and not lamp.is_lit
  }

  claim every index, fuse in result.grid.fuses {
    fuse.limit == @circuits[index].limit and not fuse.is_blown()
  }

  children = List.filled_by(@residents.size, index => {
    resident = @residents[index]
    Child {
      spot: resident.playground,
      door: resident.door,
      gait: resident.gait,
      supper_ticks: supper_ticks[index],
    }
  })

  Evening(@streets, Grid(@lamps, @circuits.map(circuit => circuit.limit)), children, season)
}

pub fn generate(day: Day, number: Int) -> Town {
  claim result.day == day and result.number == number

  var rng = random.stream(number, Int(day))
  corners = layout.grid_corners(day.columns, day.rows)
  blocks = layout.open_blocks(corners, edit rng)
  streets = layout.join_blocks(blocks)
  circuits = wire_circuits(day, blocks, edit rng)
  lamps = put_up_lamps(day, corners, circuits, edit rng)

  var residents = List<Resident>()
  for index, door in choose_doors(day, blocks, circuits, edit rng) {
    gait = if day.has_mixed_gaits() { mixed_gaits[index % mixed_gaits.size] } else { Gait.walking }
    playground = choose_playground(door, corners, streets, edit rng)
    residents.push(Resident { playground, door, gait })
  }

  Town { day, number, streets, circuits, lamps, residents }
}

const mixed_gaits: List<Gait> = [:walking, :scooting, :walking, :toddling, :walking]

// The fuse boxes are spread from west to east, and take turns to reach one more corner.
fn wire_circuits(day: Day, blocks: [Street], edit rng: Rng) -> List<Circuit> {
  limits = day.fuse_limits()
  var circuits = List<Circuit>()
  for index, limit in limits {
    column = (2 * index + 1) * day.columns / (2 * limits.size)
    box = Spot { x: column * paces_per_block, y: rng.below(day.rows) * paces_per_block }
    circuits.push(Circuit { limit, box })
  }

  var wired = circuits.map(circuit => circuit.box)
  while wired.size < day.columns * day.rows {
    for edit circuit in circuits {
      frontier = blocks.filter(
        block => (circuit.reaches(block.start) and not wired.has(block.end))
          or (circuit.reaches(block.end) and not wired.has(block.start))
      )

      wire = rng.choice(frontier) else continue
      wired.push(if wired.has(wire.start) { wire.end } else { wire.start })
      circuit.wires.push(wire)
    }
  }

  circuits
}

fn put_up_lamps(day: Day, corners: [Spot], circuits: [Circuit], edit rng: Rng) -> List<Lamp> {
  claim every lamp in result { corners.has(lamp.spot) and lamp.circuit < circuits.size }

  grand_corners = rng.sample(corners, day.grand_lamps)
  corners.map(spot => Lamp {
    spot,
    circuit: circuits.find_where(circuit => circuit.reaches(spot))
      else panic("a corner has no wire"),
    kind: if grand_corners.has(spot) { :grand } else { :plain },
  })
}

// A door is halfway along a block. Its house takes the plot to the north-west of the block's end,
// which it can't share with another house or a fuse box.
fn choose_doors(day: Day, blocks: [Street], circuits: [Circuit], edit rng: Rng) -> List<Spot> {
  proved require every block in blocks { layout.is_block(block) }
  claim result.size == day.children
  claim every door in result { door.is_mid_block() }
  claim every door in result {
    any block in blocks { block.has_in_middle(door) }
  }

  var doors = List<Spot>(), taken = circuits.map(circuit => circuit.box)
  for block in rng.sample(blocks, blocks.size) {
    if doors.size == day.children or taken.has(block.end) { continue }
    taken.push(block.end)
    doors.push(Spot { x: (block.start.x + block.end.x) / 2, y: (block.start.y + block.end.y) / 2 })
  }

  if doors.size != day.children { panic("the town has too few plots") }
  doors
}

// A child starts at least a block and a half from home, and out of sight of it.
fn choose_playground(door: Spot, corners: [Spot], streets: [Street], edit rng: Rng) -> Spot {
  far_corners = corners.filter(
    corner => corner.distance_to(door) > paces_per_block and not are_in_sight(streets, corner, door)
  )

  rng.choice(far_corners) else panic("the town is too small")
}
