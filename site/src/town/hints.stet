// Which lamp a beginner should tap next, whatever they've done so far.
import ../rules/evening { Evening }
import ../rules/streets { are_in_sight }
import ./routes { WayHome }
import ./town { Town }

// This attends to the child whose supper goes cold first. It's none when it's best to wait.
pub fn lamp_to_tap(town: Town, evening: Evening) -> Size? {
  still_out = evening.children.filter(it => not it.is_home())
  child = try still_out.min_by(it => (it.supper_ticks == 0, it.supper_ticks))
  if evening.activity_of(child) == :walking { return none }

  lamps = evening.grid.lamps
  wanted = WayHome(town, child.door).next_lamp(town, child.spot)
  for index, lamp in lamps {
    if index != wanted and lamp.is_lit and are_in_sight(town.streets, child.spot, lamp.spot) {
      return index
    }
  }

  circuit = lamps[wanted].circuit
  if lamps[wanted].is_lit or evening.grid.fuses[circuit].is_blown() { return none }
  if evening.grid.has_room_for(wanted) { return wanted }
  lamps.find_where(lamp => lamp.is_lit and lamp.circuit == circuit)
}
