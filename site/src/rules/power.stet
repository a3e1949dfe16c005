// The lamps, and the fuses that they share.
import ./streets { Spot }
import ./ticks { ticks_per_second }

// A lamp gains one level of brightness each half second, until it reaches its peak.
const ticks_per_level = ticks_per_second / 2
pub const repair_ticks = 5 * ticks_per_second

pub table Kind | peak: Size {
  plain        | 3
  grand        | 5
}

// `circuit` is the position of the lamp's fuse, and `warmth` is in ticks.
pub data Lamp {
  spot: Spot,
  circuit: Size,
  kind: Kind = :plain,
  is_lit: Bool = false,
  warmth: Size = 0,
}

pub fn Lamp.brightness(self) -> Size {
  claim (result > 0) == (@is_lit and 2 * @warmth >= ticks_per_second)
  claim result <= @kind.peak

  // It's one level for each half second, up to 3, or 5 for a grand lamp.
  spec half_seconds = 2 * @warmth / ticks_per_second
  claim if @is_lit {
    result == min(half_seconds, if @kind == :grand { 5 } else { 3 })
  }

  if @is_lit { min(@warmth / ticks_per_level, @kind.peak) } else { 0 }
}

// Whether these are one and the same lamp, however it's switched and however warm it is.
pub spec fn is_same_lamp(a: Lamp, b: Lamp) -> Bool {
  a.spot == b.spot and a.kind == b.kind and a.circuit == b.circuit
}

fn Lamp.put_out(self) -> Lamp { Lamp { ..self, is_lit: false, warmth: 0 } }

fn Lamp.warmed(self) -> Lamp {
  if @is_lit and @brightness() < @kind.peak { Lamp { ..self, warmth: @warmth + 1 } } else { self }
}

// `limit` is the number that's printed on the fuse.
pub data Fuse { limit: Size, ticks_to_repair: Size = 0 }

pub fn Fuse.is_blown(self) -> Bool {
  claim result == (@ticks_to_repair != 0)

  @ticks_to_repair > 0
}

pub fn count_lit(lamps: [Lamp], circuit: Int) -> Size {
  claim result == lamps.count(lamp => lamp.circuit == circuit and lamp.is_lit)

  lamps.count(lamp => lamp.is_lit and lamp.circuit == circuit)
}

pub type Grid { pub readonly lamps: List<Lamp>, pub readonly fuses: List<Fuse> }
  // No circuit ever carries more than its fuse allows, and a blown one carries nothing.
  claim every circuit, fuse in @fuses { count_lit(@lamps, circuit) <= fuse.limit }
  claim every circuit, fuse in @fuses {
    if fuse.is_blown() { count_lit(@lamps, circuit) == 0 }
  }
  // A lamp goes cold as soon as it's put out.
  claim every lamp in @lamps { lamp.is_lit or lamp.warmth == 0 }

// Every lamp starts dark.
pub fn Grid.new(lamps: [Lamp], limits: [Size]) -> Grid {
  claim result.lamps.size == lamps.size and result.fuses.size == limits.size
  claim every index, lamp in result.lamps { is_same_lamp(lamp, lamps[index]) and not lamp.is_lit }
  claim every circuit, fuse in result.fuses {
    fuse.limit == limits[circuit] and not fuse.is_blown()
  }

  Grid { lamps: lamps.map(lamp => lamp.put_out()), fuses: limits.map(limit => Fuse { limit }) }
}

// Whether this lamp's circuit can carry one more.
pub fn Grid.has_room_for(self, lamp: Size) -> Bool {
  claim result
    == (count_lit(@lamps, @lamps[lamp].circuit) + 1 <= @fuses[@lamps[lamp].circuit].limit)

  circuit = @lamps[lamp].circuit
  count_lit(@lamps, circuit) < @fuses[circuit].limit
}

pub type Outcome = lit | put_out | blew_fuse | no_power

// Flips one lamp's switch.
pub fn Grid.toggle(edit self, index: Size) -> Outcome {
  require index < @lamps.size and @lamps[index].circuit < @fuses.size
  spec tapped = old @lamps[index]
  spec had_power = not (old @fuses[tapped.circuit]).is_blown()
  spec demand = count_lit(old @lamps, tapped.circuit) + (if tapped.is_lit { -1 } else { 1 })
  claim @lamps.size == old @lamps.size and @fuses.size == old @fuses.size

  // A fuse blows exactly when its circuit would have more lamps lit than its number allows.
  claim (result == :blew_fuse) == (had_power and demand > old @fuses[tapped.circuit].limit)
  claim every circuit, fuse in old @fuses {
    if result == :blew_fuse and circuit == tapped.circuit {
      @fuses[circuit].is_blown() and @fuses[circuit].limit == fuse.limit
    } else {
      @fuses[circuit] == fuse
    }
  }

  // It then takes five seconds to mend.
  claim if result == :blew_fuse {
    @fuses[tapped.circuit].ticks_to_repair == 5 * ticks_per_second
  }

  // The lamp obeys its switch if it has power, and has to warm up from cold.
  claim @lamps[index].is_lit == (had_power and not tapped.is_lit and result != :blew_fuse)
  claim @lamps[index].brightness() == 0 and @lamps[index].warmth == 0
  claim (result == :lit) == @lamps[index].is_lit and (result == :put_out) == tapped.is_lit

  // No other lamp is touched, unless it shares a fuse that has just blown.
  claim every other, lamp in old @lamps {
    other == index
      or @lamps[other] == lamp
      or (result == :blew_fuse and lamp.circuit == tapped.circuit)
  }

  // Even then, every lamp keeps its place, its kind and its circuit.
  claim every other, lamp in old @lamps { is_same_lamp(@lamps[other], lamp) }

  circuit = @lamps[index].circuit
  if @lamps[index].is_lit {
    @lamps[index] = @lamps[index].put_out()
    return :put_out
  }

  if @fuses[circuit].is_blown() { return :no_power }
  if count_lit(@lamps, circuit) >= @fuses[circuit].limit {
    @lamps = @lamps.map(lamp => if lamp.circuit == circuit { lamp.put_out() } else { lamp })
    @fuses[circuit].ticks_to_repair = repair_ticks
    return :blew_fuse
  }

  @lamps[index] = Lamp { ..@lamps[index], is_lit: true, warmth: 0 }
  :lit
}

// The lamp as it would be with its switch flipped, if it had all the power that it needs.
fn Lamp.flipped(self) -> Lamp { Lamp { ..self, is_lit: not @is_lit, warmth: 0 } }

// How many of a circuit's lamps are lit and not marked, or marked and not lit.
spec fn count_wanted(lamps: [Lamp], marks: Set<Size>, circuit: Int) -> Int {
  range_list(0, lamps.size)
    .count(index => lamps[index].circuit == circuit and lamps[index].is_lit != marks.has(index))
}

// Flips the switches of all the marked lamps at the same instant, so none comes before another.
pub fn Grid.toggle_together(edit self, marks: Set<Size>) {
  require @lamps.all(lamp => lamp.circuit < @fuses.size)
  claim @lamps.size == old @lamps.size and @fuses.size == old @fuses.size
  claim every index, lamp in old @lamps { is_same_lamp(@lamps[index], lamp) }

  // A fuse blows exactly when it has power, and more lamps are wanted than its number allows.
  claim every circuit, fuse in old @fuses {
    if not fuse.is_blown() and count_wanted(old @lamps, marks, circuit) > fuse.limit {
      @fuses[circuit].ticks_to_repair == 5 * ticks_per_second
        and @fuses[circuit].limit == fuse.limit
    } else {
      @fuses[circuit] == fuse
    }
  }

  // Where there's power, each marked lamp switches and is cold, and no other is touched.
  claim every index, lamp in old @lamps {
    if @fuses[lamp.circuit].is_blown() {
      not @lamps[index].is_lit
    } else if marks.has(index) {
      @lamps[index].is_lit != lamp.is_lit and @lamps[index].warmth == 0
    } else {
      @lamps[index] == lamp
    }
  }

  // A pause with nothing marked costs nothing.
  claim if marks.is_empty() { self == old self }

  wanted = List.filled_by(@lamps.size, index => if marks.has(index) {
    @lamps[index].flipped()
  } else {
    @lamps[index]
  })

  fuses = List.filled_by(@fuses.size, circuit => {
    fuse = @fuses[circuit]
    blows = not fuse.is_blown() and count_lit(wanted, circuit) > fuse.limit
    if blows { Fuse { ..fuse, ticks_to_repair: repair_ticks } } else { fuse }
  })

  @lamps = wanted.map(lamp => if fuses[lamp.circuit].is_blown() { lamp.put_out() } else { lamp })
  @fuses = fuses
}

// All that one tick does: each lit lamp gets warmer until it's at its peak, and each blown fuse
// gets nearer to being mended, whatever the others are doing.
pub spec fn is_one_tick_later(before: Grid, after: Grid) -> Bool {
  after.lamps.size == before.lamps.size
    and after.fuses.size == before.fuses.size
    and (every index, lamp in before.lamps {
      is_warming = lamp.is_lit and lamp.brightness() < lamp.kind.peak
      is_same_lamp(after.lamps[index], lamp)
        and after.lamps[index].is_lit == lamp.is_lit
        and after.lamps[index].warmth == lamp.warmth + (if is_warming { 1 } else { 0 })
    })
    and every circuit, fuse in before.fuses {
      after.fuses[circuit].limit == fuse.limit
        and after.fuses[circuit].ticks_to_repair
          == fuse.ticks_to_repair - (if fuse.is_blown() { 1 } else { 0 })
    }
}

// Time alone never blows a fuse, switches a lamp or dims one.
pub proof fn time_does_no_harm(before: Grid, after: Grid) {
  require is_one_tick_later(before, after)
  claim every circuit, fuse in before.fuses {
    fuse.is_blown() or not after.fuses[circuit].is_blown()
  }

  claim every index, lamp in before.lamps {
    after.lamps[index].is_lit == lamp.is_lit
      and lamp.brightness() <= after.lamps[index].brightness() <= lamp.brightness() + 1
  }
}

pub fn Grid.tick(edit self) {
  claim is_one_tick_later(old self, self)

  @lamps = @lamps.map(lamp => lamp.warmed())
  @fuses = @fuses.map(fuse => Fuse { ..fuse, ticks_to_repair: max(fuse.ticks_to_repair - 1, 0) })
}
