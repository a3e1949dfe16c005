// In autumn, the lamplighter puts out a lamp that has done its job before he lights another.
import ../rules/evening { Evening }
import ./agenda { Agenda, is_finished }

// The lamp that he taps next, or none if he has to wait.
pub fn choose_lamp(evening: Evening, edit agenda: Agenda) -> Size? {
  if agenda.burning.find_where(move => is_finished(evening, move.lamp)) is some(index) {
    return agenda.burning.remove(index).lamp
  }

  agenda.begin(try first_ready(evening, agenda))
}

fn first_ready(evening: Evening, agenda: Agenda) -> Size? {
  for index, move in agenda.waiting {
    is_clear = agenda.is_clear_to_go(evening, index)
    if is_clear and evening.grid.has_room_for(move.lamp) { return index }
  }

  none
}
