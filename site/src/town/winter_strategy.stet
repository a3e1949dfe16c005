// In winter, a lamp that has done its job stays lit as a shelter for the children under it. Where
// the fuse allows, the lamplighter lights their next lamp first, so that they're never in the dark.
import ../rules/evening { Evening }
import ./agenda { Agenda, distracts, is_finished }

// The lamp that he taps next, or none if he has to wait.
pub fn choose_lamp(evening: Evening, edit agenda: Agenda) -> Size? {
  agenda.burning.retain(move => not is_finished(evening, move.lamp))
  shelters = find_shelters(evening, agenda)

  // A shelter that would lead someone astray goes out before anything else is done.
  for lamp in shelters {
    if agenda.is_disturbed_by(evening, lamp) { return lamp }
  }

  if advance_plan(evening, edit agenda, shelters) is some(lamp) { return lamp }
  improve_shelters(evening, agenda, shelters)
}

// Those that shelter the fewest come first, and so are the first to be put out.
fn find_shelters(evening: Evening, agenda: Agenda) -> List<Size> {
  every_lamp(evening)
    .filter(lamp => evening.grid.lamps[lamp].is_lit)
    .filter(lamp => not agenda.burning.any(move => move.lamp == lamp))
    .sorted_by(lamp => count_under(evening, lamp))
}

// Begins the first move that can go ahead, or else puts out a shelter that's holding it up.
fn advance_plan(evening: Evening, edit agenda: Agenda, shelters: [Size]) -> Size? {
  lamps = evening.grid.lamps
  for index, move in agenda.waiting {
    if not agenda.is_clear_to_go(evening, index) { continue }
    in_the_way = shelters.filter(lamp => distracts(evening, lamp, move))
    if not evening.grid.has_room_for(move.lamp) {
      rivals = shelters.filter(lamp => lamps[lamp].circuit == lamps[move.lamp].circuit)
      rival = rivals.min_by(lamp => not in_the_way.has(lamp)) else continue
      return rival
    }

    // His next tap can put out one more, before anyone has walked far enough to be led astray.
    if in_the_way.size > 1 { return in_the_way[0] }
    return agenda.begin(index)
  }

  none
}

// With a moment to spare, he puts out an empty shelter, or lights the one that helps the most.
fn improve_shelters(evening: Evening, agenda: Agenda, shelters: [Size]) -> Size? {
  if shelters.first() is some(lamp) and count_under(evening, lamp) == 0 { return lamp }
  every_lamp(evening)
    .filter(lamp => can_shelter(evening, agenda, lamp))
    .max_by(lamp => count_under(evening, lamp))
}

// Whether lighting this lamp would shelter someone, and move nobody.
fn can_shelter(evening: Evening, agenda: Agenda, lamp: Size) -> Bool {
  not evening.grid.lamps[lamp].is_lit
    and count_under(evening, lamp) > 0
    and evening.grid.has_room_for(lamp)
    and is_finished(evening, lamp)
    and not agenda.is_disturbed_by(evening, lamp)
}

fn count_under(evening: Evening, lamp: Size) -> Size {
  evening.children.count(child => child.spot == evening.grid.lamps[lamp].spot)
}

fn every_lamp(evening: Evening) -> List<Size> {
  List.filled_by(evening.grid.lamps.size, index => index)
}
