// Lays out a neighborhood's streets, by closing some of the blocks in a square grid.
import random { Rng }
import ../rules/streets { Spot, Street, paces_per_block }

// The corners, in reading order.
pub fn grid_corners(columns: Size, rows: Size) -> List<Spot> {
  claim every corner in result { corner.is_corner() }

  List.filled_by(columns * rows, i => Spot {
    x: i % columns * paces_per_block,
    y: i / columns * paces_per_block,
  })
}

// A block is the stretch of street between two neighboring corners.
pub spec fn is_block(street: Street) -> Bool {
  street.runs_between_corners() and street.start.distance_to(street.end) == paces_per_block
}

// About one block in four is closed, which cuts the sight lines short, but every corner can still
// be reached.
pub fn open_blocks(corners: [Spot], edit rng: Rng) -> List<Street> {
  proved require every corner in corners { corner.is_corner() }
  claim every block in result { is_block(block) }

  var blocks = corners.flat_map(corner => blocks_ending_at(corner))
  wanted = blocks.size - blocks.size / 4
  for closed in rng.sample(blocks, blocks.size) {
    if blocks.size == wanted { break }
    rest = blocks.filter(block => block != closed)
    if count_reachable(rest, closed.start) == corners.size { blocks = rest }
  }

  blocks
}

fn blocks_ending_at(end: Spot) -> List<Street> {
  claim if end.is_corner() {
    every block in result { is_block(block) }
  }

  starts = [Spot { ..end, x: end.x - paces_per_block }, Spot { ..end, y: end.y - paces_per_block }]
  starts.filter(start => start.x >= 0 and start.y >= 0).map(start => Street { start, end })
}

fn count_reachable(blocks: [Street], from: Spot) -> Size {
  var reached: List<Spot> = [from], next = 0
  while next < reached.size {
    for block in blocks {
      beyond = other_end(block, reached[next]) else continue
      if not reached.has(beyond) { reached.push(beyond) }
    }

    next += 1
  }

  reached.size
}

fn other_end(block: Street, corner: Spot) -> Spot? {
  if block.start == corner { block.end } else if block.end == corner { block.start } else { none }
}

// Joins the blocks that run on in a straight line. They have to be in reading order.
pub fn join_blocks(blocks: [Street]) -> List<Street> {
  proved require every block in blocks { is_block(block) }
  claim every street in result { street.runs_between_corners() }

  // No block is left out, so a door that's on one is on a street.
  claim every block in blocks {
    any street in result {
      street.has_in_middle(block.start) and street.has_in_middle(block.end)
    }
  }

  var joined = List<Street>()
  for block in blocks {
    if joined.find_where(street => runs_into(street, block)) is some(index) {
      joined[index].end = block.end
    } else {
      joined.push(block)
    }
  }

  joined
}

fn runs_into(street: Street, block: Street) -> Bool {
  street.end == block.start and (street.start.x == block.end.x or street.start.y == block.end.y)
}
