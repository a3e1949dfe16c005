// The moves that the lamplighter has in hand, and which of them would get in each other's way.
import ../rules/evening { Evening }
import ../rules/streets { are_in_sight }
import ./routes { Move }

// `burning` has the moves whose lamps he has lit, and `waiting` the rest of his plan, in order.
pub data Agenda { burning: List<Move> = [], waiting: List<Move> }

// Returns the lamp that he has to light.
pub fn Agenda.begin(edit self, index: Size) -> Size {
  move = @waiting.remove(index)
  @burning.push(move)
  move.lamp
}

// A waiting move can jump the queue if it has nothing to do with those that it passes.
pub fn Agenda.is_clear_to_go(self, evening: Evening, index: Size) -> Bool {
  move = @waiting[index]
  keeps_clear(evening, move, @burning) and keeps_clear(evening, move, @waiting[..index])
}

// Whether a lamp can be seen from any walk that's under way.
pub fn Agenda.is_disturbed_by(self, evening: Evening, lamp: Size) -> Bool {
  @burning.any(move => distracts(evening, lamp, move))
}

// Whether everyone who can see this lamp has reached it.
pub fn is_finished(evening: Evening, lamp: Size) -> Bool {
  goal = evening.grid.lamps[lamp].spot
  evening.children.all(
    child => child.is_home()
      or child.spot == goal
      or not are_in_sight(evening.streets, child.spot, goal)
  )
}

fn keeps_clear(evening: Evening, move: Move, others: [Move]) -> Bool {
  not others.any(
    other => distracts(evening, move.lamp, other) or distracts(evening, other.lamp, move)
  )
}

// Whether a lamp can be seen from anywhere on a move's walks.
pub fn distracts(evening: Evening, lamp: Size, move: Move) -> Bool {
  spot = evening.grid.lamps[lamp].spot
  evening.streets.any(street => street.has(spot) and move.walks.any(walk => street.meets(walk)))
}
