// What a child sees, and where that makes them walk.
import ./power { Lamp }
import ./seasons { Season }
import ./streets { Spot, Street, are_in_sight, is_mid_road, step_keeps_to_middle }
import ./ticks { ticks_per_second }

pub type Sight = darkness | tie | brightest(lamp: Size)

// How bright a lamp looks from a spot. Distance makes no difference, as long as it's in sight.
fn glow(streets: [Street], lamp: Lamp, spot: Spot) -> Size {
  spec shares_street = any street in streets { street.has(spot) and street.has(lamp.spot) }
  claim result == (if shares_street { lamp.brightness() } else { 0 })

  if lamp.is_lit and are_in_sight(streets, spot, lamp.spot) { lamp.brightness() } else { 0 }
}

// Whether this lamp can be seen shining from the spot, and is brighter than every other that can.
pub spec fn outshines_all(streets: [Street], lamps: [Lamp], index: Int, spot: Spot) -> Bool {
  0 <= index < lamps.size
    and glow(streets, lamps[index], spot) > 0
    and every other in 0..lamps.size {
      other == index or glow(streets, lamps[other], spot) < glow(streets, lamps[index], spot)
    }
}

// Whether a lamp that shares a street with this spot has been alight for half a second.
pub spec fn sees_glowing_lamp(streets: [Street], lamps: [Lamp], spot: Spot) -> Bool {
  any lamp in lamps {
    lamp.is_lit and 2 * lamp.warmth >= ticks_per_second and are_in_sight(streets, spot, lamp.spot)
  }
}

pub fn look(streets: [Street], lamps: [Lamp], spot: Spot) -> Sight {
  claim match result {
    :brightest(index) => outshines_all(streets, lamps, index, spot)
    else => every index in 0..lamps.size { not outshines_all(streets, lamps, index, spot) }
  }

  claim (result == :darkness) == every lamp in lamps { glow(streets, lamp, spot) == 0 }
  claim (result == :darkness) == not sees_glowing_lamp(streets, lamps, spot)

  // `leader` is the first lamp to glow at the best level so far, and `rival` is the last.
  var best = 0, leader: Size = 0, rival: Size = 0
  for index, lamp in lamps {
    invariant best >= 0 and (best == 0 or leader <= rival < index)
    invariant best == 0 or glow(streets, lamps[leader], spot) == best
    invariant best == 0 or glow(streets, lamps[rival], spot) == best
    invariant every seen in 0..index { glow(streets, lamps[seen], spot) <= best }

    // This is why a leader who is also the rival outshines all the others.
    invariant every seen in 0..index {
      best == 0 or leader <= seen <= rival or glow(streets, lamps[seen], spot) < best
    }

    level = glow(streets, lamp, spot)
    if level > best {
      best = level
      leader = index
    }

    if level == best { rival = index }
  }

  if best == 0 { :darkness } else if leader == rival { :brightest(leader) } else { :tie }
}

pub table Gait | ticks_per_pace: Int {
  toddling     | 3
  walking      | 2
  scooting     | 1
}

// `supper_ticks` is how much longer supper stays warm in the light. It stops counting once the
// child is in.
pub data Child { spot: Spot, door: Spot, gait: Gait = :walking, supper_ticks: Size }

pub fn Child.is_home(self) -> Bool {
  claim result == (@spot.distance_to(@door) == 0)

  @spot == @door
}

pub fn Child.had_warm_supper(self) -> Bool { @is_home() and @supper_ticks > 0 }

pub fn Child.is_running_late(self) -> Bool {
  not @is_home() and 0 < @supper_ticks <= 10 * ticks_per_second
}

// The child as they are one tick later.
pub fn Child.after_tick(
  self,
  streets: [Street],
  lamps: [Lamp],
  clock: Size,
  season: Season,
) -> Child {
  spec can_step = not @is_home() and clock % @gait.ticks_per_pace == 0
  claim result.door == @door and result.gait == @gait

  // A child heads for the brightest visible lamp, and stays put in a tie or in the dark.
  claim every index, lamp in lamps {
    if can_step and outshines_all(streets, lamps, index, @spot) {
      result.spot == @spot.step_toward(lamp.spot)
    }
  }

  claim result.spot == @spot
    or (can_step and any index in 0..lamps.size { outshines_all(streets, lamps, index, @spot) })

  // No lamp lures a child out again, and nobody strides over their door or leaves the road.
  claim if @is_home() { result == self }
  claim @spot.distance_to(result.spot) <= 1
  claim result.spot == @spot or are_in_sight(streets, @spot, result.spot)

  // A supper cools three times as fast just when it's winter and its child is out in the dark.
  spec is_chilled = season == :winter and not sees_glowing_lamp(streets, lamps, @spot)
  claim @is_home()
    or result.supper_ticks == max(@supper_ticks - (if is_chilled { 3 } else { 1 }), 0)

  // So the cold never costs anything extra to a child who's on their way.
  claim if result.spot != @spot { result.supper_ticks >= @supper_ticks - 1 }

  // In a town that's laid out on the grid, a child keeps to the middle of the road.
  spec is_on_grid = (every street in streets { street.runs_between_corners() })
    and every lamp in lamps { lamp.spot.is_corner() }
  claim if is_on_grid and is_mid_road(streets, @spot) { is_mid_road(streets, result.spot) }

  if @is_home() { return self }
  sight = look(streets, lamps, @spot)
  var spot = @spot
  if clock % @gait.ticks_per_pace == 0 and sight is :brightest(index) {
    proof step_keeps_to_middle(streets, spot, lamps[index].spot)
    spot = spot.step_toward(lamps[index].spot)
  }

  cooling = if sight == :darkness { season.cooling_in_the_dark } else { 1 }
  Child { ..self, spot, supper_ticks: max(@supper_ticks - cooling, 0) }
}
